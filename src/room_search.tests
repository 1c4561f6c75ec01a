// In these books it's minute 0, and "a 30" is station a's slot at minute 30.
import ../share/command { Command }
import ../share/examples { book_of, minute, reserved, waiting }
import ../share/station { Outage }

fn holding(id: Int, main: Str, backup: Str, also: List<Text> = []) -> Command {
  var command = reserved(id, main, backup)
  command.request.in_view += also
  command
}

// What's found for the first command in the book.
fn answer(book: Book, steps: Int = steps_for_a_large_book) -> Text {
  expect plan.needs_room(book, book.commands[0])
  match best_plan_within(book, book.commands[0].id, steps) {
    :found(found) => found.moves()
      .map(move => "#{move.command.id} {move.to.main.id}/{move.to.backup.id}")
      .join(", ")
    :no_plan => "no plan"
    :gave_up => "gave up"
  }
}

fn with_outage(take book: Book, station_id: Str) -> Book {
  for edit station in book.stations {
    if station.id == station_id { station.outages.push(Outage { from: minute(0) }) }
  }

  book
}

test "moving fewer commands comes before keeping a contact" {
  book = book_of([
    holding(1, "z 20", "a 50", also: ["e 30", "b 60"]),
    holding(2, "b 60", "d 200", also: ["c 70"]),
    holding(3, "c 70", "d 210", also: ["c 90"]),
    holding(4, "e 30", "f 40", also: ["g 25"]),
  ])

  // It could keep a 50 as its contact by moving #2 and #3.
  expect answer(with_outage(book, "z")) == "#1 e 30/a 50, #4 g 25/f 40"
}

test "keeping a contact comes before leaving the others' main slots" {
  book = book_of([
    holding(1, "a 50", "z 60", also: ["b 70", "a 20", "d 40"]),
    holding(2, "b 70", "e 200", also: ["b 80"]),
    holding(3, "a 30", "d 40", also: ["e 210"]),
  ])

  // It could have a 20 and d 40 by changing only #3's backup.
  expect answer(with_outage(book, "z")) == "#1 a 50/b 70, #2 b 80/e 200"
}

test "leaving the others' main slots comes before an early slot" {
  expect answer(book_of([
    waiting(1, ["a 30", "a 60", "b 100"]),
    holding(2, "a 30", "b 100", also: ["c 40", "d 110"]),
  ])) == "#1 a 60/b 100, #2 a 30/c 40"
}

test "an early slot comes before the others' delay" {
  expect answer(book_of([
    waiting(1, ["a 30", "a 60", "b 100"]),
    holding(2, "a 30", "c 500", also: ["a 400"]),
    holding(3, "a 60", "c 510", also: ["a 20"]),
  ])) == "#1 a 30/b 100, #2 a 400/c 500"
}

test "moving a command earlier counts as a negative delay" {
  expect answer(book_of([
    waiting(1, ["a 90", "b 100"]),
    holding(2, "a 90", "c 500", also: ["d 95", "d 80", "d 20", "e 15", "e 300"]),
  ])) == "#1 a 90/b 100, #2 d 20/c 500"
}

test "a stranded command is given room, but not the backup that went to another" {
  book = book_of([
    holding(2, "z 30", "a 100", also: ["b 40", "c 50", "d 120"]),
    holding(1, "y 20", "a 100", also: ["e 60", "f 70"]),
    holding(3, "b 40", "c 50", also: ["g 20"]),
    holding(4, "d 120", "h 200"),
  ])

  expect answer(with_outage(with_outage(book, "y"), "z")) == "#2 b 40/c 50, #3 g 20/c 50"
}

test "the command that needs room may take a slot that's about to begin" {
  book =
    book_of([waiting(1, ["a 0", "c 1", "b 100"]), holding(2, "b 100", "d 200", also: ["b 110"])])

  expect answer(book) == "#1 c 1/b 100, #2 b 110/d 200"
}

test "a search that runs out of steps gives up, and never gives another answer" {
  chain: List<Command> = [
    waiting(1, ["a 30", "b 100"]),
    holding(2, "a 30", "c 200", also: ["a 40"]),
    holding(3, "a 40", "c 210", also: each(["a 50"], ["a 10"])),
  ]

  book = book_of(chain)
  answers = Set.of(List.filled_by(1_000, i => answer(book, steps: 7 * i))).into_list()
  expect answers == ["gave up", answer(book)]
}

// Looking ahead treats each command's backups as alike, but here it matters which it has.
test "commands that have several backups to choose from are given ones that fit together" {
  backups: List<Text> = ["b 100", "c 100", "d 100"]
  chain: List<Command> = [
    waiting(1, ["a 30"] + backups),
    holding(2, "a 30", "e 200", also: ["a 40"] + backups),
    holding(3, "a 40", "e 210", also: ["a 50"] + backups),
  ]

  // Their old backups are lost, and mains at one station can't share.
  expect answer(with_outage(book_of(chain), "e")) == "#1 a 30/b 100, #2 a 40/c 100, #3 a 50/d 100"
  longer = chain + [holding(4, "a 50", "e 220", also: ["a 60"] + backups)]
  expect answer(with_outage(book_of(longer), "e")) == "no plan"
}
