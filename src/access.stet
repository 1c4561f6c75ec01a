// Who may do what. Everyone with an account was invited, and may read the whole book. An export
// that takes `Staff` is only for coordinators.
import calls { Seen }
import server/backend { Tx, User }
import server/private_rows { Private }
import ../share/command { Command, Version }
import ../share/downtime { Downtime }
import ../share/slot { Slot }
import ../share/station { Station }
import ./roles { Role }
import ./state { Note, State }

pub fn station(db: State, id: Str) -> Station {
  db.stations.get(id) else fail calls.not_found("That station has been removed.")
}

pub fn slot(db: State, id: Str) -> Slot {
  db.slots.get(id) else fail calls.invalid("A coordinator has removed that slot from the book.")
}

pub fn command(db: State, id: Int) -> Command {
  db.commands.get(id)
    else fail calls.not_found("That command isn't in the book. It may have been withdrawn.")
}

// Returns none if the user may change the command. Its screen asks this too, so that the page
// offers only what the server would allow.
pub fn refusal_to_change(user: User, saved: Command) -> Str? {
  if not is_responsible(user, saved.operator_id) {
    return "Only its operator or a coordinator can change a command."
  }

  if saved.stage is :sent(_) { "That command has already been sent." } else { none }
}

fn is_responsible(user: User, operator_id: Str) -> Bool {
  user.id == operator_id or user.role >= Role.coordinator.rank()
}

pub fn command_to_change(db: State, user: User, id: Int) -> Command {
  saved = command(db, id)
  if refusal_to_change(user, saved) is some(reason) { fail calls.forbidden(reason) }
  saved
}

// `seen` comes from the browser, so it's only compared with the saved command.
pub fn command_to_decide(db: State, user: User, seen: Seen<Version>) -> Command {
  saved = command_to_change(db, user, seen.value.id)
  seen.check_unchanged(saved.version())
  saved
}

// Someone may apply a plan if this is true of each of its commands.
pub fn may_move(user: User, saved: Command) -> Bool { is_responsible(user, saved.operator_id) }

// A coordinator can't do this for them, or they might never learn of the change.
pub fn command_to_acknowledge(db: State, user: User, id: Int) -> Command {
  if command(db, id).operator_id != user.id {
    fail calls.forbidden("Only its operator can clear a command's notice.")
  }

  command_to_change(db, user, id)
}

// Such a command most likely never went up, and marking it as sent gives up its backup for good.
pub fn check_may_send(tx: Tx, station: Station, was_down: Downtime) {
  if was_down is :throughout and tx.role < Role.coordinator.rank() {
    fail calls.forbidden(
      "{station.name} was down throughout that slot, so only a coordinator can mark a command as sent in it."
    )
  }
}

// Returns none unless the user is the command's operator or a coordinator.
pub fn read_note(user: User, stored: Private<Note>) -> read Note? {
  from stored

  claim if result is not none {
    stored.owner == user.id or user.role >= Role.coordinator.rank()
  }

  if not is_responsible(user, stored.owner) { return none }
  stored.read(private_rows.read_as(stored.owner))
}
