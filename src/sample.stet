// A made-up network for trying the app, which a coordinator can load into an empty book.
import calls
import server/backend { Staff, Tx }
import ../share/book { Book }
import ../share/command { Command, Request }
import ../share/planner
import ../share/slot { Slot }
import ../share/station { Station }
import ../share/utc
import ./notices
import ./reservations { Choice }
import ./state { State }

// Each station's name, its antenna, and the minutes until its first slot.
const sites: List<(Text, Text, Int)> = [
  ("Svalbard", "SG3", 25),
  ("Troll", "TR1", 45),
  ("Inuvik", "INU2", 65),
  ("Awarua", "AW1", 85),
  ("Punta Arenas", "PA1", 105),
]

export mutation load(_: Staff, edit db: State, edit tx: Tx) {
  if db.stations.size() > 0 {
    fail calls.invalid("The sample only goes in a book with no stations.")
  }

  start = utc.round_down(tx.now, 5m)
  for (name, antenna, minutes) in sites {
    add_station(edit db, edit tx, name, antenna, start + 1m * minutes)
  }

  add_command(edit db, edit tx, "KESTREL-2", start + 4h, [0, 3, 6])
  add_command(edit db, edit tx, "AURORA-7", start + 5h, [1, 2, 3, 9])
  add_command(edit db, edit tx, "TERN-1", start + 6h, [5, 9, 11, 13])
  add_command(edit db, edit tx, "HALCYON-B", start + 7h, [7, 8, 9, 14])
  add_command(edit db, edit tx, "PETREL-4", start + 8h, [10, 13, 16, 17])
}

fn add_station(edit db: State, edit tx: Tx, name: Str, antenna: Str, first_start: Moment) {
  station_id = tx.new_id()
  db.stations.insert(station_id, Station { id: station_id, name })
  for orbit in 0..14 {
    (id, starts) = (tx.new_id(), first_start + 100m * orbit)
    db.slots.insert(id, Slot { id, station_id, antenna, starts, ends: starts + 15m })
  }
}

// `ticks` has the positions in the book of the slots that are in view.
fn add_command(edit db: State, edit tx: Tx, satellite: Str, deadline: Moment, ticks: [Int]) {
  claim if (old db).is_safe() { db.is_safe() }
  claim if (old db).slots_carry_one_command() { db.slots_carry_one_command() }

  book = db.book(tx.now)
  in_view = ticks.map(position => book.slots[position].id)
  command = db.add_command(tx.user_id, Request { satellite, deadline, in_view })
  _ = reservations.reserve_for(
    edit db,
    notices.new_change(edit tx),
    command,
    proposed(book, command),
  )
}

fn proposed(book: Book, command: Command) -> Choice {
  pairs = planner.pairs(book, command)
  best = pairs.first() else panic("each sample command has a pair")
  Choice { main_id: best.main.id, backup_id: best.backup.id }
}
