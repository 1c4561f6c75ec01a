// Reserving a command's slots, and giving them back.
import calls { CallError, Seen }
import server/backend { Tx, User }
import ../share/book { Book }
import ../share/command { Command, Version }
import ../share/maybe_sent
import ../share/notice { Change }
import ../share/pair { Pair }
import ../share/planner { Obstacle }
import ../share/slot { Slot }
import ./access
import ./notices
import ./state { State }

// The slots that were on the operator's screen. They get those or a refusal, and never some others.
pub data Choice { main_id: Text, backup_id: Text }

// `asked_about` has the ids of the slots that the page's question named. An earlier release's page
// sends none.
export mutation reserve(
  user: User,
  edit db: State,
  edit tx: Tx,
  seen: Seen<Version>,
  choice: Choice,
  asked_about: List<Text> = [],
) {
  claim if succeeds { was_asked(old db, tx.now, seen.value.id, asked_about) }

  command = access.command_to_decide(db, user, seen)
  check_was_asked(db.book(tx.now), command, asked_about)
  _ = reserve_for(edit db, notices.new_change(edit tx), command, choice)
}

export mutation release(
  user: User,
  edit db: State,
  edit tx: Tx,
  seen: Seen<Version>,
  asked_about: List<Text> = [],
) {
  claim if succeeds { was_asked(old db, tx.now, seen.value.id, asked_about) }

  command = access.command_to_decide(db, user, seen)
  check_was_asked(db.book(tx.now), command, asked_about)
  db.commands.put(command.id, command.with_slots(none, notices.new_change(edit tx)))
}

pub fn check_was_asked(book: Book, command: Command, asked_about: [Text]) {
  begun = maybe_sent.slots(book, command)
  if begun.any(slot => not asked_about.has(slot.id)) {
    fail calls.invalid(
      "Nothing was changed. {maybe_sent.warning(book, command, begun)} Otherwise, reload and try again."
    )
  }
}

// The question named every slot in which the saved command may have gone up.
pub spec fn was_asked(db: State, now: Moment, id: Int, asked_about: [Text]) -> Bool {
  db.commands.row(id) is some(saved)
    and if db.book(now) returns book and maybe_sent.slots(book, saved) returns at_stake {
      every slot in at_stake { asked_about.has(slot.id) }
    }
}

// Saves the command with the chosen slots, in place of any that it had.
pub fn reserve_for(edit db: State, change: Change, command: Command, choice: Choice) -> Pair {
  claim if (old db).is_safe() { db.is_safe() }
  claim if (old db).slots_carry_one_command() { db.slots_carry_one_command() }
  claim if succeeds {
    (old db).slots.row(choice.main_id) == result.main
      and (old db).slots.row(choice.backup_id) == result.backup
      and db.commands.row(command.id) is some(saved)
      and saved.stage == :reserved(result)
  }

  // The server accepts just the pairs that the page would offer.
  claim if (old db).book(change.at) returns book and planner.is_unsent(book, command) {
    succeeds == any pair: Pair {
      (old db).slots.row(choice.main_id) == pair.main
        and (old db).slots.row(choice.backup_id) == pair.backup
        and planner.may_reserve(book, command, pair)
    }
  }

  // Whatever those rules say, nobody is left holding a backup that some command already needs.
  claim if succeeds
      and (old db).is_safe()
      and db.stations_match_keys()
      and (old db).commands.row(command.id)?.stage is not some(:sent(_)) {
    every id: Int {
      if db.commands.row(id) is some(holder)
          and holder.stage is :reserved(held)
          and held.backup.id == result.backup.id {
        change.at < held.main.ends and not db.has_lost(held.main, change.at)
      }
    }
  }

  pair = Pair.of(access.slot(db, choice.main_id), access.slot(db, choice.backup_id))
    else fail calls.invalid("A backup has to be later than its main slot, and at another station.")

  book = db.book(change.at)
  if planner.main_obstacle(book, command, pair.main) is some(obstacle) {
    fail refusal(book, pair.main, obstacle)
  }

  if planner.backup_obstacle(book, command, pair) is some(obstacle) {
    fail refusal(book, pair.backup, obstacle)
  }

  prove if db.is_safe() {
    every id: Int {
      if id != command.id and db.commands.row(id)?.stage is some(:reserved(theirs)) {
        pair.fits_beside(theirs) and theirs.fits_beside(pair)
      }
    }
  }

  db.commands.put(command.id, command.with_slots(pair, change))
  pair
}

fn refusal(book: Book, slot: Slot, obstacle: Obstacle) -> CallError {
  calls.invalid("Nothing was reserved. {book.describe(slot)} {obstacle.phrase()}.")
}
