// A command may have gone up without being marked as sent. If it then loses that slot, nobody can
// record it, and it could be sent twice. So the page asks first, and the server checks that it did.
import ./book { Book }
import ./command { Command }
import ./slot { Slot }
import ./standing

// The slots in which the command may have gone up. Any change to its slots takes all of these away,
// since a slot that has begun can't be reserved again.
pub fn slots(book: Book, command: Command) -> List<Slot> {
  pair = command.pair() else return []
  var found = List<Slot>()
  if could_have_carried(book, pair.main) { found.push(pair.main) }
  if could_have_carried(book, pair.backup)
      and standing.user_of(book, pair.backup.id)?.id == command.id {
    found.push(pair.backup)
  }

  found
}

fn could_have_carried(book: Book, slot: Slot) -> Bool {
  slot.starts <= book.now and book.downtime(slot) is not :throughout
}
