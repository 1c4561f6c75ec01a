// A made-up network for trying the app, which a coordinator can load into an empty book.
import calls
import server/backend { Staff, Tx }
import ../share/command { Command, Request }
import ../share/planner
import ../share/slot { Slot }
import ../share/station { Station }
import ../share/utc
import ./reservations { Choice }
import ./state { State }

// Each station's name, its antenna, and the minutes until its first slot.
const sites: List<(Text, Text, Int)> = [
  ("Svalbard", "SG3", 25),
  ("Troll", "TR1", 45),
  ("Inuvik", "INU2", 65),
  ("Awarua", "AW1", 85),
  ("Punta Arenas", "PA1", 105),
]

// Each satellite's name, the hours until its deadline, and the positions of the slots in view.
const satellites: List<(Text, Int, List<Int>)> = [
  ("KESTREL-2", 4, [0, 3, 6]),
  ("AURORA-7", 5, [1, 2, 3, 9]),
  ("TERN-1", 6, [5, 9, 11, 13]),
  ("HALCYON-B", 7, [7, 8, 9, 14]),
  ("PETREL-4", 8, [10, 13, 16, 17]),
]

export mutation load(staff: Staff, edit db: State, edit tx: Tx) {
  if db.stations.size() > 0 {
    fail calls.invalid("The sample only goes in a book with no stations.")
  }

  start = utc.round_down(tx.now, 5m)
  for (name, antenna, minutes) in sites {
    add_station(edit db, edit tx, name, antenna, start + 1m * minutes)
  }

  slots = copy db.book(tx.now).slots
  for (satellite, hours, positions) in satellites {
    request = Request {
      satellite,
      deadline: start + 1h * hours,
      in_view: positions.map(at => slots[at].id),
    }

    command = db.add_command(staff.id, request)
    reserve_best(edit db, edit tx, command)
  }
}

fn add_station(edit db: State, edit tx: Tx, name: Str, antenna: Str, first_start: Moment) {
  station_id = tx.new_id()
  db.stations.insert(station_id, Station { id: station_id, name })
  for orbit in 0..14 {
    (id, starts) = (tx.new_id(), first_start + 100m * orbit)
    db.slots.insert(id, Slot { id, station_id, antenna, starts, ends: starts + 15m })
  }
}

fn reserve_best(edit db: State, edit tx: Tx, command: Command) {
  pairs = planner.pairs(db.book(tx.now), command)
  best = pairs.first() else panic("each sample command has a pair")
  _ = reservations.reserve_for(edit db, tx.now, command, Choice {
    main_id: best.main.id,
    backup_id: best.backup.id,
  })
}
