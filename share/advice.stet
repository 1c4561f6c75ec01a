// Says in words where a command stands, and what its operator should do about it.
import ./book { Book }
import ./command { Command }
import ./pair { Pair }
import ./standing

pub fn about(book: Book, command: Command) -> Text {
  // An operator is told to send from the slot that `contact` gives, and otherwise not to send.
  claim match standing.contact(book, command) {
    some(slot) => says_to_send_from(result, book.describe(slot))
    none => says_there_is_no_slot(result)
  }

  match command.stage {
    :sent(slot) => "It was sent from {book.describe(slot)}."
    _ if command.request.deadline <= book.now =>
      "Its deadline has passed, and it isn't marked as sent."
    :waiting => "It has no slots reserved."
    :reserved(pair) => about_pair(book, command, pair)
  }
}

spec fn says_to_send_from(advice: Str, place: Str) -> Bool {
  order = "Send it from {place}."
  advice == order
    or advice.starts_with("{order} Its backup ")
    or advice == "Its main slot is lost to an outage. {order}"
    or advice == "Its main slot has gone by, and it isn't marked as sent. {order}"
}

spec fn says_there_is_no_slot(advice: Str) -> Bool {
  advice.starts_with("It was sent from ")
    or advice == "Its deadline has passed, and it isn't marked as sent."
    or advice == "It has no slots reserved."
    or (advice.starts_with("Its main slot ") and advice.ends_with(" It needs new slots."))
}

fn about_pair(book: Book, command: Command, pair: Pair) -> Text {
  (main, backup) = (book.describe(pair.main), book.describe(pair.backup))
  match standing.of(book, command) {
    :covered => "Send it from {main}."
    :no_backup => "Send it from {main}. {backup_trouble(book, command, pair)}"
    :on_backup => "{main_trouble(book, pair)} Send it from {backup}."
    else => "{main_trouble(book, pair)} {backup_trouble(book, command, pair)} It needs new slots."
  }
}

fn main_trouble(book: Book, pair: Pair) -> Text {
  if book.is_lost(pair.main) { return "Its main slot is lost to an outage." }
  "Its main slot has gone by, and it isn't marked as sent."
}

fn backup_trouble(book: Book, command: Command, pair: Pair) -> Text {
  if book.is_lost(pair.backup) { return "Its backup is lost to an outage." }
  match standing.user_of(book, pair.backup.id) {
    some(user) if user.id != command.id => "Its backup has gone to {user.title()}."
    else => "Its backup has gone by."
  }
}
