// Small books for tests. Times are minutes after the epoch, which is also when each book is read.
import ./book { Book }
import ./command { Command, Request }
import ./pair { Pair }
import ./slot { Slot }
import ./station { Station }

pub fn minute(count: Int) -> Moment { Moment.epoch() + 1m * count }

// A ten-minute slot. Its id is its station and its starting minute, as in "troll 60".
pub fn slot_at(id: Str) -> Slot {
  (station_id, rest) = id.cut(' ')
  starts = minute(rest?.to_int() else panic("a slot's id ends with its minute"))
  Slot { id, station_id, antenna: "A1", starts, ends: starts + 10m }
}

pub fn waiting(id: Int, in_view: List<Text>, deadline: Int = 600) -> Command {
  request = Request { satellite: "SAT", deadline: minute(deadline), in_view }
  Command { id, operator_id: "ann", request }
}

pub fn reserved(id: Int, main: Str, backup: Str) -> Command {
  pair = Pair { main: slot_at(main), backup: slot_at(backup) }
  Command { ..waiting(id, [main, backup]), stage: :reserved(pair) }
}

// A book with these commands, and every slot and station that they name.
pub fn book_of(commands: List<Command>) -> Book {
  var book = Book { now: minute(0), commands }
  for id in Set.of(commands.flat_map(it => copy it.request.in_view)) {
    book.slots.push(slot_at(id))
  }

  book.slots.sort_by(slot => slot.starts)
  for id in Set.of(book.slots.map(it => it.station_id)) {
    book.stations.push(Station { id, name: id })
  }

  book
}
