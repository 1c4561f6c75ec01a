import ./examples { book_of, minute, reserved, slot_at, waiting }
import ./station { Outage }

// Commands 1 and 2 share a backup, and 3 has one to itself.
fn shared_book() -> Book {
  book_of([
    reserved(1, "kiruna 30", "awarua 90"),
    reserved(2, "troll 50", "awarua 90"),
    reserved(3, "kiruna 60", "troll 120"),
  ])
}

fn at(book: Book, now: Int) -> Book { Book { ..book, now: minute(now) } }
fn standings(book: Book) -> List<Standing> { book.commands.map(command => of(book, command)) }

test "losing a station moves its commands to their backups, and others may be left without one" {
  book = shared_book()
  expect standings(book) == [:covered, :covered, :covered]
  expect standings(book.without("kiruna")) == [:on_backup, :no_backup, :on_backup]
  expect standings(book.without("troll")) == [:no_backup, :on_backup, :no_backup]
  expect standings(book.without("awarua")) == [:no_backup, :no_backup, :covered]
}

test "when two stations are lost, the first command to need a backup keeps it" {
  book = shared_book()
  expect standings(book.without("kiruna").without("troll")) == [:on_backup, :stranded, :stranded]
  expect standings(book.without("troll").without("kiruna")) == [:stranded, :on_backup, :stranded]
}

test "a command that isn't marked as sent goes to its backup, and then runs out of slots" {
  book = book_of([reserved(1, "kiruna 30", "awarua 90"), waiting(2, [])])
  expect standings(at(book, 39)) == [:covered, :needs_slots]
  expect standings(at(book, each(40, 99))) == [:on_backup, :needs_slots]
  expect standings(at(book, 100)) == [:stranded, :needs_slots]
  expect standings(at(book, 600)) == [:overdue, :overdue]
}

test "an outage has a better claim to a backup than a main slot that went by" {
  expect standings(at(shared_book(), 45).without("troll")) == [:stranded, :on_backup, :no_backup]
}

test "a backup that has carried one command isn't given to the next in line" {
  var book = at(shared_book(), 95)
  book.commands[0].stage = :sent(slot_at("awarua 90"))
  expect standings(book) == [:sent, :stranded, :on_backup]
}

test "a main slot is used again only if its station was back before it began" {
  var book = at(book_of([reserved(1, "kiruna 30", "awarua 90")]), 35)
  book.stations[0].outages = [Outage { from: minute(5), until: minute(30) }]
  expect standings(book) == [:covered]
  book.stations[0].outages = [Outage { from: minute(5), until: minute(31) }]
  expect standings(book) == [:on_backup]
}
