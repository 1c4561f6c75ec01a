// Which slots a command may reserve, and which pair to propose. The page runs this as the operator
// ticks, and the server asks again, of its own book, before it saves a reservation.
import ./book { Book }
import ./command { Command }
import ./pair { Pair }
import ./slot { Slot }
import ./standing

// Why a command can't have a slot. A text is the title of the command that's in the way.
pub type Obstacle =
  | begun
  | after_deadline
  | station_down
  | in_use_by(Text)
  | needed_by(Text)
  | main_of(Text)
  | backup_of(Text)
  | same_main_station_as(Text)
  | out_of_view

// This finishes a sentence that starts with the slot.
pub fn Obstacle.phrase(self) -> Text {
  match self {
    :begun => "has already begun"
    :after_deadline => "ends after the deadline"
    :station_down => "is at a station that's down"
    :in_use_by(title) => "is in use by {title}"
    :needed_by(title) => "is needed by {title}, whose main slot has failed too"
    :main_of(title) => "is the main slot of {title}"
    :backup_of(title) => "is the backup of {title}, so it can't be a main slot"
    :same_main_station_as(title) =>
      "is the backup of {title}, whose main slot is at the same station as yours"
    :out_of_view => "isn't ticked as in view"
  }
}

// What rules a slot out as a main slot and as a backup alike.
pub fn obstacle(book: Book, command: Command, slot: Slot) -> Obstacle? {
  claim if result is none { not book.shows_as_down(slot) }

  if slot.starts <= book.now { return :begun }
  if command.request.deadline < slot.ends { return :after_deadline }
  if book.is_lost(slot) { return :station_down }
  if rival(book, command, pair => pair.main.id == slot.id) is some(title) { return :main_of(title) }
  if not command.request.in_view.has(slot.id) { return :out_of_view }
  none
}

pub fn main_obstacle(book: Book, command: Command, slot: Slot) -> Obstacle? {
  claim (result is none) == may_be_main(book, command, slot)

  if obstacle(book, command, slot) is some(found) { return found }
  if rival(book, command, pair => pair.backup.id == slot.id) is some(title) {
    return :backup_of(title)
  }

  // A slot that has carried a command has begun, unless the clock has been set back.
  carried = try book.commands.first_where(it => it.stage is :sent(used) and used.id == slot.id)
  :in_use_by(carried.title())
}

pub fn backup_obstacle(book: Book, command: Command, wanted: Pair) -> Obstacle? {
  claim if is_unsent(book, command) { (result is none) == may_be_backup(book, command, wanted) }

  if obstacle(book, command, wanted.backup) is some(found) { return found }
  if standing.user_of(book, wanted.backup.id) is some(user) {
    if user.id != command.id { return :in_use_by(user.title()) }

    // With a new main slot, this command would hand the backup to the next in line.
    next = rival(book, command, pair => {
      pair.backup.id == wanted.backup.id and standing.needs_backup(book, pair)
    })

    if next is some(title) { return :needed_by(title) }
  }

  title = try rival(book, command, pair => {
    pair.backup.id == wanted.backup.id and pair.main.station_id == wanted.main.station_id
  })

  :same_main_station_as(title)
}

// Returns the title of another command whose reserved pair passes the test.
fn rival(book: Book, command: Command, test_pair: pure fn(Pair) -> Bool) -> Text? {
  other = try book.commands.first_where(it => {
    it.id != command.id and it.stage is :reserved(pair) and test_pair(pair)
  })

  other.title()
}

// Every pair that the command may reserve, with the one to propose first.
pub fn pairs(book: Book, command: Command) -> List<Pair> {
  claim if is_unsent(book, command) { are_all_the_options(book, command, result) }
  claim every i, earlier in result {
    every later in result[i..] { not is_better(book, command, later, earlier) }
  }

  options(book, command).sorted_by(pair => rank(book, command, pair))
}

fn options(book: Book, command: Command) -> List<Pair> {
  claim if is_unsent(book, command) { are_all_the_options(book, command, result) }

  ticked = book.slots.filter(slot => command.request.in_view.has(slot.id))
  mains = ticked.filter(main => main_obstacle(book, command, main) is none)
  pairs_among(mains, ticked).filter(pair => backup_obstacle(book, command, pair) is none)
}

fn pairs_among(mains: [Slot], backups: [Slot]) -> List<Pair> {
  claim every pair: Pair {
    result.has(pair) == (mains.has(pair.main) and backups.has(pair.backup))
  }

  mains.flat_map(main => backups.filter_map(backup => Pair.of(main, backup)))
}

// A command that only needs a new backup keeps its contact. After that, sharing a backup comes
// first, since it leaves a slot free for the next emergency, and then the earliest slots.
fn rank(book: Book, command: Command, pair: Pair) -> (Bool, Bool, Moment, Moment) {
  claim result.0 == not has_contact_as_main(book, command, pair)
  claim result.1 == not is_shared(book, command, pair.backup)
  claim result.2 == pair.main.starts and result.3 == pair.backup.starts

  keeps_contact = standing.contact(book, command)?.id == pair.main.id
  shares_backup = not book.sharers(command, pair.backup).is_empty()
  (not keeps_contact, not shares_backup, pair.main.starts, pair.backup.starts)
}

// ## The rules, as NOTES.md gives them

pub spec fn may_reserve(book: Book, command: Command, pair: Pair) -> Bool {
  may_be_main(book, command, pair.main) and may_be_backup(book, command, pair)
}

spec fn is_usable(book: Book, command: Command, slot: Slot) -> Bool {
  command.request.in_view.has(slot.id)
    and book.now < slot.starts
    and slot.ends <= command.request.deadline
    and not book.is_lost(slot)
}

pub spec fn may_be_main(book: Book, command: Command, slot: Slot) -> Bool {
  is_usable(book, command, slot) and every other in book.commands {
    not standing.was_sent_in(other, slot.id)
      and if other.id != command.id and other.stage is :reserved(theirs) {
        slot.id != theirs.main.id and slot.id != theirs.backup.id
      }
  }
}

pub spec fn may_be_backup(book: Book, command: Command, pair: Pair) -> Bool {
  is_usable(book, command, pair.backup) and every other in book.commands {
    other.id == command.id or match other.stage {
      :waiting => true
      :sent(slot) => slot.id != pair.backup.id
      :reserved(theirs) => pair.backup.id != theirs.main.id
        and if pair.backup.id == theirs.backup.id {
          pair.main.station_id != theirs.main.station_id
            and not standing.is_in_line(book, other, pair.backup.id)
        }
    }
  }
}

pub spec fn are_all_the_options(book: Book, command: Command, offered: [Pair]) -> Bool {
  every pair: Pair {
    offered.has(pair)
      == (book.slots.has(pair.main)
        and book.slots.has(pair.backup)
        and may_reserve(book, command, pair))
  }
}

pub spec fn is_unsent(book: Book, command: Command) -> Bool {
  every saved in book.commands {
    if saved.id == command.id { saved.stage is not :sent(_) }
  }
}

spec fn is_better(book: Book, command: Command, one: Pair, other: Pair) -> Bool {
  if has_contact_as_main(book, command, one) != has_contact_as_main(book, command, other) {
    has_contact_as_main(book, command, one)
  } else if is_shared(book, command, one.backup) != is_shared(book, command, other.backup) {
    is_shared(book, command, one.backup)
  } else if one.main.starts != other.main.starts {
    one.main.starts < other.main.starts
  } else {
    one.backup.starts < other.backup.starts
  }
}

spec fn has_contact_as_main(book: Book, command: Command, pair: Pair) -> Bool {
  standing.contact(book, command) is some(slot) and slot.id == pair.main.id
}

spec fn is_shared(book: Book, command: Command, backup: Slot) -> Bool {
  any other in book.commands {
    other.id != command.id and other.stage is :reserved(theirs) and theirs.backup.id == backup.id
  }
}
