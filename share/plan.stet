// A plan gives a pair to a command that has none on offer, by moving a few others.
import ./book { Book }
import ./command { Command }
import ./pair { Pair }
import ./planner
import ./slot { Slot }
import ./standing
import ./utc

pub const most_moved = 3

// `command` is as it was when the plan was made.
pub data Move { command: Command, to: Pair }

pub data Plan { for_room: Move, others: List<Move> } where 1 <= others.size <= most_moved

pub fn Plan.moves(self) -> List<Move> { [@for_room] + @others }

pub fn needs_room(book: Book, command: Command) -> Bool {
  standing.of(book, command) is :needs_slots | :stranded | :on_backup | :no_backup
    and planner.pairs(book, command).is_empty()
}

// A moved command's operator needs time to hear of it, before the old main slot and the new one.
pub fn leaves_time(book: Book, main: Slot) -> Bool {
  claim if main.starts == utc.round_down(main.starts, 1m) {
    result == (main.starts - book.now > 15m)
  }

  utc.round_down(book.now, 1m) + 15m < main.starts
}

pub fn may_be_moved(book: Book, command: Command) -> Bool {
  // Working out a standing is a search of the book, and this comes to the same.
  claim if standing.of(book, command) returns status {
    result
      == (status is :covered | :no_backup
        and command.stage is :reserved(pair)
        and leaves_time(book, pair.main))
  }

  command.stage is :reserved(pair) and leaves_time(book, pair.main) and not book.is_lost(pair.main)
}
