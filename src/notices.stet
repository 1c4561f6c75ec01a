// Recording who changes a command's slots, and its operator's "Got it".
import calls { Seen }
import server/backend { Tx, User }
import ../share/command { Command }
import ../share/notice { Change }
import ./access
import ./state { State }

pub fn new_change(edit tx: Tx, room_for: Int? = none) -> Change {
  Change { id: tx.new_id(), by_id: tx.user_id, at: tx.now, room_for }
}

// `change_id` is that of the latest change which the screen shows.
export mutation acknowledge(user: User, edit db: State, id: Int, change_id: Seen<Text>) {
  claim succeeds
    == ((old db).commands.row(id) is some(saved)
      and saved.operator_id == user.id
      and saved.stage is not :sent(_)
      and saved.notice?.latest.id == change_id.value)
  claim db.commands.differs_only_at((old db).commands, id)
  claim if succeeds { db.commands.row(id) is some(saved) and saved.notice is none }

  command = access.command_to_acknowledge(db, user, id)
  notice = command.notice else fail calls.invalid("That notice has already been cleared.")
  change_id.check_unchanged(notice.latest.id)
  db.commands.put(id, Command { ..command, notice: none })
}
