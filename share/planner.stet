// Which slots a command may reserve, and which pair to propose. The page runs this as the operator
// ticks, and the server asks again, of its own book, before it saves a reservation.
import ./book { Book }
import ./command { Command }
import ./pair { Pair }
import ./slot { Slot }
import ./standing

// Why a command can't have a slot. A text is the title of the command that's in the way.
pub type Obstacle =
  | begun
  | after_deadline
  | station_down
  | in_use_by(Text)
  | needed_by(Text)
  | main_of(Text)
  | backup_of(Text)
  | same_main_station_as(Text)
  | out_of_view

// This finishes a sentence that starts with the slot.
pub fn Obstacle.phrase(self) -> Text {
  match self {
    :begun => "has already begun"
    :after_deadline => "ends after the deadline"
    :station_down => "is at a station that's down"
    :in_use_by(title) => "is in use by {title}"
    :needed_by(title) => "is needed by {title}, whose main slot has failed too"
    :main_of(title) => "is the main slot of {title}"
    :backup_of(title) => "is the backup of {title}, so it can't be a main slot"
    :same_main_station_as(title) =>
      "is the backup of {title}, whose main slot is at the same station as yours"
    :out_of_view => "isn't ticked as in view"
  }
}

// What rules a slot out as a main slot and as a backup alike.
pub fn obstacle(book: Book, command: Command, slot: Slot) -> Obstacle? {
  if slot.starts <= book.now { return :begun }
  if command.request.deadline < slot.ends { return :after_deadline }
  if book.is_lost(slot) { return :station_down }
  if rival(book, command, pair => pair.main.id == slot.id) is some(title) { return :main_of(title) }
  if not command.request.in_view.has(slot.id) { return :out_of_view }
  none
}

pub fn main_obstacle(book: Book, command: Command, slot: Slot) -> Obstacle? {
  if obstacle(book, command, slot) is some(found) { return found }
  :backup_of(try rival(book, command, pair => pair.backup.id == slot.id))
}

pub fn backup_obstacle(book: Book, command: Command, wanted: Pair) -> Obstacle? {
  if obstacle(book, command, wanted.backup) is some(found) { return found }
  if standing.user_of(book, wanted.backup.id) is some(user) {
    if user.id != command.id { return :in_use_by(user.title()) }

    // With a new main slot, this command would hand the backup to the next in line.
    next = rival(book, command, pair => {
      pair.backup.id == wanted.backup.id and standing.needs_backup(book, pair)
    })

    if next is some(title) { return :needed_by(title) }
  }

  title = try rival(book, command, pair => {
    pair.backup.id == wanted.backup.id and pair.main.station_id == wanted.main.station_id
  })

  :same_main_station_as(title)
}

// Returns the title of another command whose reserved pair passes the test.
fn rival(book: Book, command: Command, test_pair: pure fn(Pair) -> Bool) -> Text? {
  other = try book.commands.first_where(it => {
    it.id != command.id and it.stage is :reserved(pair) and test_pair(pair)
  })

  other.title()
}

// Every pair that the command may reserve, with the one to propose first.
pub fn pairs(book: Book, command: Command) -> List<Pair> {
  ticked = book.slots.filter(slot => command.request.in_view.has(slot.id))
  ticked
    .filter(main => main_obstacle(book, command, main) is none)
    .flat_map(main => ticked.filter_map(backup => Pair.of(main, backup)))
    .filter(pair => backup_obstacle(book, command, pair) is none)
    .sorted_by(pair => rank(book, command, pair))
}

// A command that only needs a new backup keeps its contact. After that, sharing a backup comes
// first, since it leaves a slot free for the next emergency, and then the earliest slots.
fn rank(book: Book, command: Command, pair: Pair) -> (Bool, Bool, Moment, Moment) {
  keeps_contact = standing.contact(book, command)?.id == pair.main.id
  shares_backup = not book.sharers(command, pair.backup).is_empty()
  (not keeps_contact, not shares_backup, pair.main.starts, pair.backup.starts)
}
