// Recording that a command has gone up, which frees the slot that it didn't use.
import calls { Seen }
import server/backend { Tx, User }
import ../share/command { Command, Version }
import ../share/downtime { Downtime }
import ../share/maybe_sent
import ../share/standing
import ./access
import ./roles { Role }
import ./state { State }

pub type Via = main | backup

// `was_told` is what the page's question said about the station. An earlier release's page sends
// none.
export mutation mark_sent(
  user: User,
  edit db: State,
  edit tx: Tx,
  seen: Seen<Version>,
  via: Via,
  was_told: Downtime? = none,
) {
  claim if succeeds and (old db).is_safe() {
    (old db).commands.row(seen.value.id)?.stage is some(:reserved(pair))
      and db.commands.row(seen.value.id)?.stage is some(:sent(used))
      and used == if via is :main { pair.main } else { pair.backup }
  }

  // Only the command that the book gives a backup to is marked as sent in it.
  claim if succeeds
      and via is :backup
      and (old db).is_safe()
      and (old db).commands.row(seen.value.id)?.stage is some(:reserved(pair))
      and (old db).book(tx.now) returns book {
    standing.user_of(book, pair.backup.id)?.id == seen.value.id
  }

  // Wherever an operator can still record that it went up, taking the slot away needs a question.
  claim if succeeds
      and tx.role < Role.coordinator.rank()
      and (old db).is_safe()
      and (old db).stations_match_keys()
      and (old db).commands.row(seen.value.id) is some(was)
      and db.commands.row(seen.value.id)?.stage is some(:sent(used))
      and (old db).book(tx.now) returns book
      and maybe_sent.slots(book, was) returns at_stake {
    at_stake.has(used)
  }

  command = access.command_to_decide(db, user, seen)
  pair = command.pair() else fail calls.invalid("That command has no slots reserved.")
  slot = if via is :main { pair.main } else { pair.backup }
  if tx.now < slot.starts { fail calls.invalid("That slot hasn't begun yet.") }
  if user_of(db, tx.now, slot.id) is some(other) and other.id != command.id {
    fail calls.invalid("That backup went to {other.title()}.")
  }

  station = access.station(db, slot.station_id)
  was_down = downtime.of(station, slot, tx.now)
  access.check_may_send(tx, station, was_down)
  if was_told is some(told) and told != was_down {
    fail calls.invalid(
      "{station.name}'s outages have changed, so nothing was saved. Look again before you mark it as sent."
    )
  }

  db.commands.put(command.id, Command { ..command, stage: :sent(slot), notice: none })
}

// The book leaves out most commands that were sent long ago, so the table is asked first.
fn user_of(db: State, now: Moment, slot_id: Str) -> Command? {
  if db.commands.find(it => it.sent_in, slot_id) is some((_, sent)) { return sent }
  standing.user_of(db.book(now), slot_id)
}
