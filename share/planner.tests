import ./examples { book_of, minute, reserved, waiting }

fn offers(command: Command, others: List<Command> = [], now: Int = 0) -> List<Text> {
  book = Book { ..book_of(others + [command]), now: minute(now) }
  pairs(book, command).map(pair => "{pair.main.id}, {pair.backup.id}")
}

test "a backup is later than its main slot, and at another station" {
  expect offers(waiting(1, ["troll 90", "kiruna 60", "kiruna 30", "troll 35"]))
    == ["kiruna 30, troll 90", "troll 35, kiruna 60", "kiruna 60, troll 90"]
  expect offers(waiting(1, ["kiruna 30", "troll 40"])) == ["kiruna 30, troll 40"]
  expect offers(waiting(1, [])).is_empty()
}

test "a backup may end at the deadline, but not run past it" {
  expect offers(waiting(1, ["kiruna 30", "troll 60"], deadline: 70)).size == 1
  expect offers(waiting(1, ["kiruna 30", "troll 60"], deadline: 69)).is_empty()
}

test "a slot is on offer until it begins" {
  expect offers(waiting(1, ["kiruna 30", "troll 60"]), now: 29).size == 1
  expect offers(waiting(1, ["kiruna 30", "troll 60"]), now: 30).is_empty()
}

test "a shared backup is proposed before an earlier one that's free" {
  expect offers(waiting(2, ["troll 40", "awarua 60", "awarua 90"]), [
    reserved(1, "kiruna 30", "awarua 90"),
  ]) == ["troll 40, awarua 90", "troll 40, awarua 60"]
}

test "main slots at one station don't share a backup" {
  expect offers(waiting(2, ["kiruna 40", "awarua 60", "awarua 90"]), [
    reserved(1, "kiruna 30", "awarua 90"),
  ]) == ["kiruna 40, awarua 60"]
}

test "a third command shares only from a third station" {
  others: List<Command> = [
    reserved(1, "kiruna 30", "awarua 90"), reserved(2, "troll 30", "awarua 90"),
  ]
  expect offers(waiting(3, ["kiruna 50", "troll 50", "inuvik 50", "awarua 90"]), others)
    == ["inuvik 50, awarua 90"]
}

test "another command's backup is never a main slot, and its main slot is never on offer" {
  command = waiting(2, ["troll 10", "kiruna 30", "awarua 90", "inuvik 120"])
  expect offers(command, [reserved(1, "kiruna 30", "awarua 90")])
    == ["troll 10, awarua 90", "troll 10, inuvik 120"]
}

test "a command's own slots aren't in its way, and it keeps its main slot if it can" {
  var command = reserved(1, "kiruna 30", "awarua 90")
  command.request.in_view.push("kiruna 10")
  expect offers(command) == ["kiruna 30, awarua 90", "kiruna 10, awarua 90"]
}
