import ./command { Request }
import ./examples { book_of, minute, reserved, waiting }

fn offers(command: Command, others: List<Command> = [], now: Int = 0) -> List<Text> {
  book = Book { ..book_of(others + [command]), now: minute(now) }
  pairs(book, command).map(pair => "{pair.main.id}, {pair.backup.id}")
}

test "a backup is later than its main slot, and at another station" {
  expect offers(waiting(1, ["troll 90", "kiruna 60", "kiruna 30", "troll 35"]))
    == ["kiruna 30, troll 90", "troll 35, kiruna 60", "kiruna 60, troll 90"]
  expect offers(waiting(1, ["kiruna 30", "troll 40"])) == ["kiruna 30, troll 40"]
  expect offers(waiting(1, [])).is_empty()
}

test "a backup may end at the deadline, but not run past it" {
  expect offers(waiting(1, ["kiruna 30", "troll 60"], deadline: 70)).size == 1
  expect offers(waiting(1, ["kiruna 30", "troll 60"], deadline: 69)).is_empty()
}

test "a slot is on offer until it begins" {
  expect offers(waiting(1, ["kiruna 30", "troll 60"]), now: 29).size == 1
  expect offers(waiting(1, ["kiruna 30", "troll 60"]), now: 30).is_empty()
}

test "a shared backup is proposed before an earlier one that's free" {
  expect offers(waiting(2, ["troll 40", "awarua 60", "awarua 90"]), [
    reserved(1, "kiruna 30", "awarua 90"),
  ]) == ["troll 40, awarua 90", "troll 40, awarua 60"]
}

test "main slots at one station don't share a backup" {
  expect offers(waiting(2, ["kiruna 40", "awarua 60", "awarua 90"]), [
    reserved(1, "kiruna 30", "awarua 90"),
  ]) == ["kiruna 40, awarua 60"]
}

test "a third command shares only from a third station" {
  others: List<Command> = [
    reserved(1, "kiruna 30", "awarua 90"), reserved(2, "troll 30", "awarua 90"),
  ]
  expect offers(waiting(3, ["kiruna 50", "troll 50", "inuvik 50", "awarua 90"]), others)
    == ["inuvik 50, awarua 90"]
}

test "another command's backup is never a main slot, and its main slot is never on offer" {
  command = waiting(2, ["troll 10", "kiruna 30", "awarua 90", "inuvik 120"])
  expect offers(command, [reserved(1, "kiruna 30", "awarua 90")])
    == ["troll 10, awarua 90", "troll 10, inuvik 120"]
}

test "a command's own slots aren't in its way, and it keeps its main slot if it can" {
  var command = reserved(1, "kiruna 30", "awarua 90")
  command.request.in_view.push("kiruna 10")
  expect offers(command) == ["kiruna 30, awarua 90", "kiruna 10, awarua 90"]
}

test "a command that moves doesn't keep a backup that the next in line would take from it" {
  var first = reserved(1, "kiruna 30", "awarua 90")
  first.request.in_view += ["inuvik 70", "troll 120"]
  second = reserved(2, "troll 50", "awarua 90")
  expect offers(first, [second], now: 59) == ["inuvik 70, awarua 90", "inuvik 70, troll 120"]
  expect offers(first, [second], now: 60) == ["inuvik 70, troll 120"]
}

test "a command with the most ticks is planned in a book of a thousand slots" {
  ids = List.filled_by(100, i => "station{i % 2} {10 + 10 * i}")
  others = List.filled_by(450, i => reserved(i + 2, "north{i} 10", "south{i} 20"))

  // Each of one station's 50 slots makes a pair with each of the other's.
  expect offers(waiting(1, ids, deadline: 20_000), others).size == 2_500
}

// ## Generated books

// The bits of one of these tick some of twelve slots, four at each of three stations.
type Ticks = Int where 0 <= it < 4_096
type Deadline = Int where 0 <= it <= 30

const all_slots: List<Text> = [
  "a 10", "b 10", "c 15", "a 20", "b 25", "c 30", "a 35", "b 40", "c 40", "a 50", "b 55", "c 60",
]

// Small numbers are the likeliest, so a set bit unticks a slot, and a deadline counts back.
fn generated(id: Int, unticked: Ticks, earlier: Deadline) -> Command {
  var in_view = List<Text>()
  for bit, slot_id in all_slots {
    if (unticked >> bit) % 2 == 0 { in_view.push(slot_id) }
  }

  waiting(id, in_view, deadline: 70 - earlier)
}

// A slow model of the brief. It loses each station in turn, and looks for two commands in one slot.
fn survives_each_loss(all: [Pair]) -> Bool {
  ["a", "b", "c", "no station"].all(lost => {
    used = all.map(pair => if pair.main.station_id == lost { pair.backup.id } else { pair.main.id })
    Set.of(used).size == all.size
  })
}

fn model_pairs(book: Book, request: Request, taken: List<Pair>) -> List<Pair> {
  usable = book.slots.filter(slot => request.in_view.has(slot.id) and slot.ends <= request.deadline)
  var found = List<Pair>()
  for main in usable {
    for backup in usable {
      if main.ends > backup.starts or main.station_id == backup.station_id { continue }
      if survives_each_loss(taken + [Pair { main, backup }]) { found.push(Pair { main, backup }) }
    }
  }

  found
}

test "just the safe pairs are offered, and every reserved command survives any one loss" (
  requests: [(Ticks, Deadline, u8)],
) {
  var book = Book { ..book_of([waiting(0, all_slots)]), commands: [] }, taken = List<Pair>()
  for id, (unticked, earlier, pick) in requests {
    command = generated(id, unticked, earlier)
    (offered, expected) = (pairs(book, command), model_pairs(book, command.request, taken))
    expect offered.size == expected.size and expected.all(pair => offered.has(pair))
    if offered.is_empty() { continue }

    sharing = offered.filter(pair => taken.any(other => other.backup == pair.backup))
    expect sharing.is_empty() or sharing.has(offered[0])
    pair = offered[Int(pick) % offered.size]
    taken.push(pair)
    book.commands.push(Command { ..command, stage: :reserved(pair) })
  }

  for station in book.stations {
    after = book.without(station.id)
    contacts = after.commands.filter_map(command => standing.contact(after, command))
    expect Set.of(contacts.map(slot => slot.id)).size == taken.size
    expect contacts.all(slot => slot.station_id != station.id)
  }
}
