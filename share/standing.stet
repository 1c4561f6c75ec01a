// Which slot each command should use now. None of this is saved. It follows from the reservations,
// the outages and the time, so a command returns to its main slot if its station is back in time.
import ./book { Book }
import ./command { Command }
import ./pair { Pair }
import ./slot { Slot }

// These are in order of how urgently someone should look at the command.
pub table Standing | label: Str        | tone: Literal {
  stranded         | "Stranded"        | "danger"
  needs_slots      | "Needs slots"     | "danger"
  overdue          | "Deadline passed" | "danger"
  on_backup        | "On backup"       | "warning"
  no_backup        | "No backup"       | "warning"
  covered          | "Covered"         | "success"
  sent             | "Sent"            | "muted"
}

pub fn of(book: Book, command: Command) -> Standing {
  // The badge names the same slot as `contact`, or else there's none.
  claim match result {
    :covered | :no_backup =>
      command.stage is :reserved(pair) and contact(book, command) == pair.main
    :on_backup => command.stage is :reserved(pair) and contact(book, command) == pair.backup
    :stranded => command.stage is :reserved(_) and contact(book, command) is none
    :needs_slots => command.stage is :waiting and contact(book, command) is none
    :overdue | :sent => contact(book, command) is none
  }

  claim (result is :sent) == (command.stage is :sent(_))
  claim (result is :overdue)
    == (command.stage is not :sent(_) and command.request.deadline <= book.now)
  claim (result is :covered) == (command.stage is :reserved(pair) and is_covered(book, pair))
  claim if result is :covered and command.stage is :reserved(pair) {
    not book.shows_as_down(pair.main) and not book.shows_as_down(pair.backup)
  }

  if command.stage is :sent(_) { return :sent }
  if command.request.deadline <= book.now { return :overdue }
  pair = command.pair() else return :needs_slots
  if contact(book, command) is none { return :stranded }
  if needs_backup(book, pair) { return :on_backup }
  if book.is_lost(pair.backup) or user_of(book, pair.backup.id) is not none {
    :no_backup
  } else {
    :covered
  }
}

// The commands whose standing differs between two books, with those in most trouble first.
pub fn changed(before: Book, after: Book) -> List<Command> {
  after.commands
    .filter(command => of(before, command) != of(after, command))
    .sorted_by(command => Int(of(after, command)))
}

// The slot in which the command should be sent, if it still has one.
pub fn contact(book: Book, command: Command) -> Slot? {
  claim if result is some(slot) {
    book.now < slot.ends <= command.request.deadline and not book.is_lost(slot)
  }

  claim if result is some(slot) { not book.shows_as_down(slot) }
  claim if command.stage is :reserved(pair)
      and not book.is_lost(pair.main)
      and book.now < pair.main.ends {
    result == pair.main
  }

  pair = try command.pair()
  if not needs_backup(book, pair) { return pair.main }
  if book.is_lost(pair.backup) or pair.backup.ends <= book.now { return none }
  if user_of(book, pair.backup.id)?.id == command.id { pair.backup } else { none }
}

// Until someone marks a command as sent, a main slot that has gone by counts as missed.
pub fn needs_backup(book: Book, pair: Pair) -> Bool {
  book.is_lost(pair.main) or pair.main.ends <= book.now
}

// The command that has used this backup, or is to use it.
pub fn user_of(book: Book, backup_id: Str) -> Command? {
  claim (result is none) == every other in book.commands {
    not was_sent_in(other, backup_id) and not is_in_line(book, other, backup_id)
  }

  claim if result is some(user) {
    book.commands.has(user)
      and (was_sent_in(user, backup_id)
        or (is_in_line(book, user, backup_id) and every other in book.commands {
          not was_sent_in(other, backup_id)
            and if is_in_line(book, other, backup_id) { not has_better_claim(book, other, user) }
        }))
  }

  claim if book.commands.first_where(it => was_sent_in(it, backup_id)) is some(sent) {
    result == sent
  }

  for command in book.commands {
    if command.stage is :sent(slot) and slot.id == backup_id { return command }
  }

  in_need = book.commands.filter(it => {
    it.stage is :reserved(pair) and pair.backup.id == backup_id and needs_backup(book, pair)
  })

  in_need.min_by(command => place_in_line(book, command))
}

// It takes two failures to put two commands in line. A backup is promised against an outage, so
// that beats a missed slot, which may only be unreported. Otherwise the first in need keeps it.
fn place_in_line(book: Book, command: Command) -> (Int, Moment, Int) {
  pair = command.pair() else panic("only a reserved command is in line")
  match book.lost_at(pair.main) {
    some(moment) => (0, moment, command.id)
    none => (1, pair.main.ends, command.id)
  }
}

pub spec fn was_sent_in(command: Command, slot_id: Str) -> Bool {
  command.stage is :sent(slot) and slot.id == slot_id
}

// Whether this is the command's backup, and its main slot is lost or has gone by.
pub spec fn is_in_line(book: Book, command: Command, backup_id: Str) -> Bool {
  command.stage is :reserved(pair)
    and pair.backup.id == backup_id
    and (book.is_lost(pair.main) or pair.main.ends <= book.now)
}

// Both slots can still be used, and no command has a claim on the backup.
pub spec fn is_covered(book: Book, pair: Pair) -> Bool {
  book.now < pair.main.ends
    and not book.is_lost(pair.main)
    and not book.is_lost(pair.backup)
    and every other in book.commands {
      not was_sent_in(other, pair.backup.id) and not is_in_line(book, other, pair.backup.id)
    }
}

// An outage comes before a missed slot, and otherwise the earlier need does. The lower number wins
// a tie.
spec fn has_better_claim(book: Book, one: Command, other: Command) -> Bool {
  (:reserved(mine), :reserved(theirs)) = (one.stage, other.stage) else return false
  match (book.lost_at(mine.main), book.lost_at(theirs.main)) {
    (some(_), none) => true
    (none, some(_)) => false
    (some(my_loss), some(their_loss)) => (my_loss, one.id) < (their_loss, other.id)
    (none, none) => (mine.main.ends, one.id) < (theirs.main.ends, other.id)
  }
}

// Who has a backup depends on no outage but those at its commands' main slots.
pub proof fn same_losses_give_the_same_user(before: Book, after: Book, backup_id: Text) {
  claim if after.commands == before.commands
      and after.now == before.now
      and (every command in before.commands {
        if command.stage is :reserved(pair) and pair.backup.id == backup_id {
          after.lost_at(pair.main) == before.lost_at(pair.main)
        }
      })
      and user_of(before, backup_id) returns was
      and user_of(after, backup_id) returns now {
    now?.id == was?.id
  }
}

// A command keeps its contact when others move, as long as none of them joins the line for its
// backup.
pub proof fn no_new_rival_keeps_a_contact(before: Book, after: Book, command: Command) {
  require before.is_safe() and before.commands.has(command) and after.commands.has(command)
  require after.now == before.now and after.stations == before.stations
  require every other in after.commands {
    if command.stage is :reserved(pair)
        and (was_sent_in(other, pair.backup.id) or is_in_line(after, other, pair.backup.id)) {
      before.commands.has(other)
    }
  }

  claim keeps_contact(before, after, command)
}

pub spec fn keeps_contact(before: Book, after: Book, command: Command) -> Bool {
  if contact(before, command) returns was and contact(after, command) returns now {
    was is none or now == was
  }
}

// However many stations are down, two commands are never told to use the same slot.
pub proof fn contacts_never_collide(book: Book, one: Command, other: Command) {
  require one.id != other.id and one.fits_beside(other)
  claim if contact(book, one) is some(mine) and contact(book, other) is some(theirs) {
    mine.id != theirs.id
  }
}

// If the only main slots that have failed are at this command's own station, nobody else has a
// claim on its backup. So it gets that, as long as the slot itself is still there to be used.
pub proof fn one_loss_leaves_a_contact(book: Book, command: Command, pair: Pair) {
  require command.stage == :reserved(pair) and book.commands.has(command)
  require not book.is_lost(pair.backup) and book.now < pair.backup.ends
  require every other in book.commands {
    match other.stage {
      :waiting => true
      :sent(slot) => slot.id != pair.backup.id
      :reserved(theirs) => other.id == command.id
        or (pair.fits_beside(theirs)
          and if needs_backup(book, theirs) { theirs.main.station_id == pair.main.station_id })
    }
  }

  claim if contact(book, command) returns slot { slot is not none }
}

// The brief's promise. If those that share a backup have lost main slots at only one station, the
// command that was there is given it, even if the others have let theirs go by unreported.
pub proof fn an_outage_gets_the_backup(book: Book, command: Command, pair: Pair) {
  require book.is_safe() and book.commands.has(command) and command.stage == :reserved(pair)
  require book.is_lost(pair.main) and not book.is_lost(pair.backup) and book.now < pair.backup.ends
  require every other in book.commands {
    not was_sent_in(other, pair.backup.id)
      and if other.stage is :reserved(theirs)
          and theirs.backup.id == pair.backup.id
          and book.is_lost(theirs.main) {
            theirs.main.station_id == pair.main.station_id
          }
  }

  claim if contact(book, command) returns slot { slot == pair.backup }
}

// What the badge "Covered" promises. Whichever station fails next, the command still has a contact,
// whatever has already happened to other stations and other commands.
pub proof fn covered_survives_any_one_loss(
  book: Book,
  after: Book,
  station_id: Text,
  command: Command,
) {
  require book.is_safe() and book.commands.has(command) and of(book, command) is :covered
  require after.differs_only_at(book, station_id)

  claim if contact(after, command) returns slot { slot is not none }
}
