import ./examples { book_of, minute, reserved }

fn advice_at(now: Int, book: Book) -> Text {
  about(Book { ..book, now: minute(now) }, book.commands[0])
}

test "the advice says what has gone wrong with each slot" {
  book = book_of([reserved(1, "kiruna 30", "awarua 90"), reserved(2, "troll 50", "awarua 90")])
  missed = "Its main slot has gone by, and it isn't marked as sent."
  expect advice_at(0, book.without("awarua"))
    == "Send it from kiruna A1 at Thu 1 Jan 00:30. Its backup is lost to an outage."
  expect advice_at(0, book.without("troll").without("kiruna"))
    == "Its main slot is lost to an outage. Its backup has gone to #2 SAT. It needs new slots."
  expect advice_at(40, book) == "{missed} Send it from awarua A1 at Thu 1 Jan 01:30."
  expect advice_at(100, book) == "{missed} Its backup has gone by. It needs new slots."
  expect advice_at(600, book) == "Its deadline has passed, and it isn't marked as sent."
}
