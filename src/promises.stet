// What's true of all the saved rows at once. None of this runs. rule_list.stet proves that every
// change keeps it true, and shown_book.stet that the book which people are sent agrees with it.
part of state

// The brief's promise, for the whole book. share/pair.stet shows that pairs which fit never
// collide.
pub spec fn State.is_safe(self) -> Bool {
  every id: Int {
    if @commands.row(id) is some(one) {
      one.id == id and every other_id: Int {
        if other_id != id and @commands.row(other_id) is some(other) { one.fits_beside(other) }
      }
    }
  }
}

// Once a command is sent in a slot, no other is sent in it, or has it as a main slot.
pub spec fn State.slots_carry_one_command(self) -> Bool {
  every id: Int {
    if @commands.row(id) is some(one) and one.stage is :sent(slot) {
      every other_id: Int {
        if other_id != id and @commands.row(other_id) is some(other) {
          not standing.was_sent_in(other, slot.id)
            and if other.stage is :reserved(pair) { pair.main != slot }
        }
      }
    }
  }
}

pub spec fn State.has_carried(self, slot_id: Str) -> Bool {
  any id: Int {
    @commands.row(id) is some(command) and standing.was_sent_in(command, slot_id)
  }
}

// A slot names its station by id, and that's how a book finds its outages.
pub spec fn State.stations_match_keys(self) -> Bool {
  every id: Text {
    if @stations.row(id) is some(station) { station.id == id }
  }
}

// Who may read a note goes by its owner, so that has to be its command's operator.
pub spec fn State.notes_match_commands(self) -> Bool {
  every id: Int {
    if @notes.row(id) is some(note) { @commands.row(id)?.operator_id == note.owner }
  }
}

pub proof fn an_empty_book_is_safe() {
  claim State {}.is_safe() and State {}.slots_carry_one_command()
  claim State {}.stations_match_keys() and State {}.notes_match_commands()
}

// ## What a book has to show

// It has only saved rows. It leaves out only slots that are over, and commands that were sent in
// those and are in nobody's backup.
pub spec fn State.is_shown_by(self, book: Book) -> Bool {
  @is_shown_by_stations(book.stations)
    and @is_shown_by_slots(book.slots, book.now)
    and @is_shown_by_commands(book.commands, book.now)
}

spec fn State.is_shown_by_stations(self, shown: [Station]) -> Bool {
  (every station in shown {
    any id: Text { @stations.row(id) == station }
  })
    and every id: Text {
      if @stations.row(id) is some(station) { shown.has(station) }
    }
}

spec fn State.is_shown_by_slots(self, shown: [Slot], now: Moment) -> Bool {
  (every slot in shown {
    any id: Text { @slots.row(id) == slot }
  })
    and every id: Text {
      if @slots.row(id) is some(slot) and now < slot.ends { shown.has(slot) }
    }
}

spec fn State.is_shown_by_commands(self, shown: [Command], now: Moment) -> Bool {
  (every command in shown {
    any id: Int { @commands.row(id) == command }
  })
    and every id: Int {
      if @commands.row(id) is some(command) {
        shown.has(command)
          or (command.stage is :sent(slot) and slot.ends <= now and not @is_a_backup(slot.id))
      }
    }
}

spec fn State.is_a_backup(self, slot_id: Str) -> Bool {
  any id: Int {
    @commands.row(id)?.stage is some(:reserved(pair)) and pair.backup.id == slot_id
  }
}

// ## Reserving for several commands at once

// Each command that has changed has a pair that it may reserve, in the book after all the changes.
pub spec fn State.only_reserves_since(self, earlier: State, book: Book) -> Bool {
  @is_shown_by_commands(book.commands, book.now) and every id: Int {
    @commands.row(id) == earlier.commands.row(id)
      or (@commands.row(id) is some(command)
        and command.id == id
        and command.stage is :reserved(pair)
        and planner.may_reserve(book, command, pair))
  }
}

pub proof fn reserving_together_is_safe(earlier: State, db: State, book: Book) {
  claim if earlier.is_safe() and db.only_reserves_since(earlier, book) { db.is_safe() }
  claim if earlier.is_safe()
      and earlier.slots_carry_one_command()
      and db.only_reserves_since(earlier, book) {
    db.slots_carry_one_command()
  }
}

pub proof fn reserving_together_takes_no_contact(
  earlier: State,
  db: State,
  before: Book,
  after: Book,
) {
  spec applies = earlier.is_safe()
    and earlier.is_shown_by(before)
    and before.is_safe()
    and db.only_reserves_since(earlier, after)
    and after.now == before.now
    and after.stations == before.stations
  claim if applies {
    every id: Int {
      if earlier.commands.row(id) is some(command) and db.commands.row(id) == command {
        standing.keeps_contact(before, after, command)
      }
    }
  }

  if not applies { return }
  prove every id: Int {
    if earlier.commands.row(id) is some(command) and db.commands.row(id) == command {
      standing.keeps_contact(before, after, command)
    }
  } by {
    if earlier.commands.row(id) is some(kept) and kept.stage is :reserved(_) {
      standing.no_new_rival_keeps_a_contact(before, after, kept)
    }
  }
}

// ## Losing a station

pub spec fn State.has_lost(self, slot: Slot, now: Moment) -> Bool {
  @stations.row(slot.station_id) is some(station) and station.lost_at(slot, now) is not none
}

// The brief's promise, from the saved rows to the book that people are sent. If a command and those
// that share its backup have lost slots at only one station, it has its main slot, or its backup if
// that was lost. It makes no difference whose main slots have gone by unreported.
pub proof fn losing_one_station_leaves_a_contact(
  db: State,
  now: Moment,
  station_id: Text,
  command: Command,
  pair: Pair,
) {
  require db.is_safe() and db.stations_match_keys()
  require db.commands.row(command.id) == command and command.stage == :reserved(pair)
  require every id: Int {
    if db.commands.row(id) is some(other) {
      match other.stage {
        :waiting => true
        :sent(slot) => slot.id != pair.backup.id
        :reserved(theirs) => if theirs.backup.id == pair.backup.id {
          every slot in [theirs.main, theirs.backup] {
            if db.has_lost(slot, now) { slot.station_id == station_id }
          }
        }
      }
    }
  }

  spec expected = if db.has_lost(pair.main, now) { pair.backup } else { pair.main }
  claim if now < expected.ends and db.book(now) returns book {
    if standing.contact(book, command) returns slot { slot == expected }
  }
}
