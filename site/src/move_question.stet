// The question before a move, by hand or by a plan, of a command that may have gone up.
import widgets/dialog
import ../../share/book { Book }
import ../../share/command { Command }
import ../../share/maybe_sent

// Returns the ids of the slots that were asked about, or none if the person cancels.
pub fn ask(book: Book, command: Command) -> List<Text>? {
  begun = maybe_sent.slots(book, command)
  if begun.is_empty() { return [] }
  is_accepted = await dialog.confirm(
    "Move {command.title()}, which may have gone up?",
    "{maybe_sent.warning(book, command, begun)} Moving it could have it sent twice.",
    accept: "Move it anyway",
    is_destructive: true,
  )

  if is_accepted { begun.map(slot => slot.id) } else { none }
}
