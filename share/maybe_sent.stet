// A command may have gone up without being marked as sent. If it then loses that slot, nobody can
// record it, and it could be sent twice. So the page asks first, and the server checks that it did.
import ./book { Book }
import ./command { Command }
import ./slot { Slot }
import ./standing

// The slots in which the command may have gone up. Any change to its slots takes all of these away,
// since a slot that has begun can't be reserved again.
pub fn slots(book: Book, command: Command) -> List<Slot> {
  claim if command.stage is :reserved(pair) and book.now < pair.main.starts { result.is_empty() }

  pair = command.pair() else return []
  var found = List<Slot>()
  if could_have_carried(book, pair.main) { found.push(pair.main) }
  if could_have_carried(book, pair.backup)
      and standing.user_of(book, pair.backup.id)?.id == command.id {
    found.push(pair.backup)
  }

  found
}

fn could_have_carried(book: Book, slot: Slot) -> Bool {
  slot.starts <= book.now and book.downtime(slot) is not :throughout
}

// What the question and the refusal both say about one or two of those slots.
pub fn warning(book: Book, command: Command, begun: [Slot]) -> Text {
  places = begun.map(slot => book.describe(slot)).join(" and ")
  (has, there) = if begun.size == 1 { ("has", "there") } else { ("have", "in either") }
  "{places} {has} begun. If {command.title()} went up {there}, mark it as sent instead."
}
