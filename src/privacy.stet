// Proves that no reply gives away a maneuver note. Nothing calls this code. main.stet shows that
// only the three exports here can open a note.
import calls { CallError, Edit }
import server/backend { Now, Tx, User }
import server/private_rows { Private }
import ./commands { CommandFile, Details }
import ./roles { Role }
import ./state { Note, NoteText, State }

type Outcome<T, E> = replied(T) | refused(E)

fn outcome<T, E>(call: fn() -> T fails E) -> Outcome<T, E> {
  :replied(call() catch refusal { return :refused(refusal) })
}

// This doesn't ask access.stet, or a mistake there would change the rule along with the code.
fn is_outsider(user: User, db: State, id: Int) -> Bool {
  user.role < Role.coordinator.rank() and db.commands.get(id)?.operator_id != user.id
}

// Whatever an outsider asks to see, they get the same reply or refusal with a different note.
pub fn reading_reveals_no_note(
  edit db: State,
  user: User,
  asked_id: Int,
  id: Int,
  text: NoteText,
) -> ProofOnly<Bool> fails nothing {
  claim if (old db).notes_match_commands() { result }

  note = db.notes.get(id) else return proof_only(true)
  if not is_outsider(user, db, id) { return proof_only(true) }
  before = outcome(() => commands.one(user, db, asked_id))
  db.notes.put(id, Private(note.owner, Note { text }))
  after = outcome(() => commands.one(user, db, asked_id))
  proof_only(identical(before, after))
}

// Nor does what their Search is sent depend on it.
pub fn searching_reveals_no_note(
  edit db: State,
  user: User,
  now: Now,
  is_searching: Bool,
  id: Int,
  text: NoteText,
) -> ProofOnly<Bool> fails nothing {
  claim if (old db).notes_match_commands() { result }

  note = db.notes.get(id) else return proof_only(true)
  if not is_outsider(user, db, id) { return proof_only(true) }
  before = outcome(() => commands.readable_notes(user, db, now, is_searching))
  db.notes.put(id, Private(note.owner, Note { text }))
  after = outcome(() => commands.readable_notes(user, db, now, is_searching))
  proof_only(identical(before, after))
}

// The same goes for any edit that they try, which might otherwise test a guess.
pub fn editing_reveals_no_note(
  db: State,
  user: User,
  edit tx: Tx,
  asked_id: Int,
  change: Edit<Details>,
  id: Int,
  text: NoteText,
) -> ProofOnly<Bool> fails nothing {
  claim if db.notes_match_commands() { result }

  note = db.notes.get(id) else return proof_only(true)
  if not is_outsider(user, db, id) { return proof_only(true) }
  var same = copy db, altered = copy db

  // allow(lost-edit): only the replies are compared.
  altered.notes.put(id, Private(note.owner, Note { text }))

  // allow(lost-edit): only the replies are compared.
  before = outcome(() => commands.update(user, edit same, edit tx, asked_id, change))
  after = outcome(() => commands.update(user, edit altered, edit tx, asked_id, change))
  proof_only(identical(before, after))
}
