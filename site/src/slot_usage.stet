// What each slot is being used for, as the timeline and a station's table show it.
import ../../share/book { Book }
import ../../share/command { Command }
import ../../share/slot { Slot }
import ../../share/standing
import ./parts { titles }

pub table Kind | label: Str {
  main         | "Main"
  backup       | "Backup"
  in_use       | "Backup in use"
  lost         | "Lost"
  sent         | "Sent"
  free         | "Free"
}

pub data Usage { kind: Kind, commands: List<Command> }

pub fn of(book: Book, slot: Slot) -> Usage {
  if standing.user_of(book, slot.id) is some(user) {
    if user.stage is :sent(_) { return Usage { kind: :sent, commands: [user] } }
    if standing.contact(book, user) == slot { return Usage { kind: :in_use, commands: [user] } }
  }

  commands = book.holders(slot)
  kind: Kind = if book.is_lost(slot) {
    :lost
  } else if commands.is_empty() {
    :free
  } else if commands.any(it => it.pair()?.main.id == slot.id) {
    :main
  } else {
    :backup
  }

  Usage { kind, commands }
}

pub fn Usage.summary(self) -> Text {
  if @commands.is_empty() { @kind.label } else { "{@kind.label}: {titles(@commands)}" }
}
