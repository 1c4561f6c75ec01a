// Entering, editing and withdrawing a command.
import calls { Edit, Seen }
import time
import server/backend { Now, Tx, User }
import server/private_rows { Private }
import ../share/book { Book }
import ../share/command { Command, Request, SatelliteName, EnteredTicks, Version, each_once }
import ../share/pair { Pair }
import ../share/utc { ClockTime }
import ./access
import ./board
import ./notices
import ./reservations { Choice }
import ./state { Note, NoteText, State }

// What the command's form holds, which is never saved as it is. `details_of` makes it from a saved
// command and its notes, and `request_from` turns it back.
pub data Details {
  satellite: SatelliteName,
  date: time.Date,
  clock: ClockTime,
  in_view: EnteredTicks,
  notes: NoteText = "",  // This is blank for anyone who may not read them.
}

// `command` is as it's saved. `details` is the same again for the form, and adds only the notes.
pub data CommandFile { command: Command, details: Details, operator: Text, may_change: Bool }

export query one(user: User, db: State, id: Int) -> CommandFile {
  command = access.command(db, id)
  CommandFile {
    command,
    details: details_of(db, user, command),
    operator: db.names.get(command.operator_id) else "",
    may_change: access.refusal_to_change(user, command) is none,
  }
}

pub data CommandNotes { key id: Int, text: Text }

// What the book's Search may look in. Notes that the user may not read are left out, just as empty
// ones are. They can be long, so a page whose Search is empty is sent none.
export query readable_notes(
  user: User,
  db: State,
  now: Now,
  is_searching: Bool,
) -> List<CommandNotes> {
  if not is_searching { return [] }
  board.current(user, db, now).commands
    .map(command => CommandNotes { id: command.id, text: notes_for(db, user, command.id) })
    .filter(notes => not notes.text.is_empty())
}

// If the chosen slots are refused, the command isn't entered either, and the form stays open.
export mutation add(
  user: User,
  edit db: State,
  edit tx: Tx,
  choice: Choice?,
  details: Details,
) -> Int {
  command = db.add_command(user.id, request_from(db, tx.now, details))
  save_notes(edit db, command, details.notes)
  if choice is some(chosen) {
    _ = reservations.reserve_for(edit db, notices.new_change(edit tx), command, chosen)
  }

  command.id
}

export mutation update(
  user: User,
  edit db: State,
  edit tx: Tx,
  id: Int,
  change: Edit<Details>,
) -> Details {
  saved = access.command_to_change(db, user, id)
  details = change.over(details_of(db, user, saved))
  request = request_from(db, tx.now, details)
  if saved.stage is :reserved(pair) and not request.allows(pair) {
    fail calls.invalid(why_slots_are_left_out(db.book(tx.now), request, pair))
  }

  edited = Command { ..saved, request }
  db.commands.put(id, edited)
  save_notes(edit db, edited, details.notes)
  details_of(db, user, edited)
}

export mutation withdraw(user: User, edit db: State, seen: Seen<Version>) {
  command = access.command_to_decide(db, user, seen)
  db.commands.remove(command.id)
  db.notes.remove(command.id)
}

// Releasing the slots gives up a backup that may be needed, so it's no answer to a missing tick.
fn why_slots_are_left_out(book: Book, request: Request, pair: Pair) -> Text {
  unticked = [pair.main, pair.backup].filter(slot => not request.in_view.has(slot.id))
  if unticked.is_empty() {
    return "Both reserved slots have to end by the deadline. To change that, release them first."
  }

  unticked
    .map(slot => "{book.describe(slot)} is reserved for this command, so tick it again.")
    .join(" ")
}

fn save_notes(edit db: State, command: Command, text: NoteText) {
  db.notes.put(command.id, Private(command.operator_id, Note { text }))
}

fn notes_for(db: State, user: User, id: Int) -> Text {
  stored = db.notes.get(id) else return ""
  access.read_note(user, stored)?.text else ""
}

fn details_of(db: State, user: User, command: Command) -> Details {
  Request { satellite, deadline, in_view } = command.request
  Details {
    satellite,
    date: time.date(deadline),
    clock: time.time_of_day(deadline),
    in_view: each_once(in_view),  // An earlier release saved repeats.
    notes: notes_for(db, user, command.id),
  }
}

fn request_from(db: State, now: Moment, details: Details) -> Request {
  deadline = details.date.at(details.clock)
  if deadline <= now {
    fail calls.invalid("That deadline has passed. It's now {utc.clock(now)} UTC.", field: "clock")
  }

  // A coordinator may have removed a slot since it was ticked.
  Request {
    satellite: details.satellite,
    deadline,
    in_view: each_once(details.in_view).filter(id => db.slots.has(id)),
  }
}
