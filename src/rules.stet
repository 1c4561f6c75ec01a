// The tests behind `State.rules` in rule_list.stet. Each compares the State before a change with
// the State after it.
import server/saved_state { Tx }
import ../share/book { Book }
import ../share/command { Command }
import ../share/downtime
import ../share/standing
import ./roles { Role }
import ./state { State, most_unsent_each }

fn is_coordinator(tx: Tx) -> Bool { tx.role >= Role.coordinator.rank() }

pub fn may_set_names(before: State, after: State, tx: Tx) -> Bool {
  is_coordinator(tx) or after.names.all_changes(before.names, (id, _, _) => id == tx.user_id)
}

pub fn may_change_network(before: State, after: State, tx: Tx) -> Bool {
  is_coordinator(tx)
    or (after.stations.all_changes(before.stations, (_, _, _) => false)
      and after.slots.all_changes(before.slots, (_, _, _) => false))
}

pub fn new_station_names_differ(before: State, after: State) -> Bool {
  after.stations.all_new_values(
    before.stations,
    station => station.name,
    name => after.stations_named(name).size == 1,
  )
}

pub fn slots_are_unedited(before: State, after: State) -> Bool {
  after.slots.all_changes(before.slots, (_, was, now) => was is none or now is none or was == now)
}

pub fn new_slots_are_apart(before: State, after: State) -> Bool {
  after.slots.all_new_values(
    before.slots,
    slot => slot,
    slot => after.slot_overlapping(slot) is none,
  )
}

pub fn may_change_commands(before: State, after: State, tx: Tx) -> Bool {
  after.commands.all_changes(before.commands, (_, was, now) => {
    previous = was else return now?.operator_id == tx.user_id
    keeps_operator = now is none or now?.operator_id == previous.operator_id
    keeps_operator and (previous.operator_id == tx.user_id or is_coordinator(tx))
  })
}

pub fn changes_leave_notices(before: State, after: State, tx: Tx) -> Bool {
  after.commands.all_changes(before.commands, (_, was, now) => {
    (some(earlier), some(later)) = (was, now) else return true
    if earlier.operator_id == tx.user_id or later.stage is :sent(_) { return true }
    if later.pair() == earlier.pair() { return true }
    notice = later.notice else return false
    notice.latest.by_id == tx.user_id and notice.latest.at == tx.now and match earlier.notice {
      some(first) => notice.old_slots == first.old_slots
      none => notice.old_slots == earlier.pair()
    }
  })
}

pub fn notices_stay(before: State, after: State, tx: Tx) -> Bool {
  after.commands.all_changes(before.commands, (_, was, now) => {
    (some(earlier), some(later)) = (was, now) else return true
    earlier.operator_id == tx.user_id
      or later.stage != earlier.stage
      or later.notice == earlier.notice
  })
}

pub fn new_commands_are_within_limit(before: State, after: State) -> Bool {
  after.commands.all_new_values(
    before.commands,
    command => command.operator_id,
    operator_id => after.unsent_count(operator_id) <= most_unsent_each,
  )
}

pub fn new_ticks_differ(before: State, after: State) -> Bool {
  after.commands.all_new_values(
    before.commands,
    command => command.request.in_view,
    ticks => Set.of(ticks).size == ticks.size,
  )
}

pub fn may_change_notes(before: State, after: State, tx: Tx) -> Bool {
  is_coordinator(tx) or after.notes.all_old_rows(before.notes, note => note.owner == tx.user_id)
}

pub fn sent_commands_stay(before: State, after: State) -> Bool {
  after.commands.all_old_rows(before.commands, command => command.stage is not :sent(_))
}

pub fn sent_slots_were_reserved(before: State, after: State, tx: Tx) -> Bool {
  after.commands.all_changes(before.commands, (_, was, now) => {
    some(:sent(slot)) = now?.stage else return true
    some(:reserved(pair)) = was?.stage else return false
    (slot == pair.main or slot == pair.backup) and slot.starts <= tx.now
  })
}

pub fn may_send_in_outages(before: State, after: State, tx: Tx) -> Bool {
  is_coordinator(tx)
    or after.commands.all_new_values(
      before.commands,
      command => command.stage,
      stage => {
        :sent(slot) = stage else return true
        station = before.stations.get(slot.station_id) else return true
        downtime.of(station, slot, tx.now) is not :throughout
      },
    )
}

pub fn new_reservations_are_ahead(before: State, after: State, tx: Tx) -> Bool {
  after.commands.all_new_values(
    before.commands,
    command => command.stage,
    stage => {
      :reserved(pair) = stage else return true
      tx.now < pair.main.starts
    },
  )
}

pub fn new_reservations_are_up(before: State, after: State, tx: Tx) -> Bool {
  after.commands.all_new_values(
    before.commands,
    command => command.stage,
    stage => {
      :reserved(pair) = stage else return true
      [pair.main, pair.backup].all(slot => {
        after.stations.get(slot.station_id)?.is_still_down_at(slot.starts, tx.now) != true
      })
    },
  )
}

// This asks the tables themselves, so it doesn't share a mistake with the planner.
pub fn new_backups_are_unused(before: State, after: State, tx: Tx) -> Bool {
  after.commands.all_new_values(
    before.commands,
    command => command.stage,
    stage => {
      :reserved(pair) = stage else return true
      after.commands_in(pair.backup.id).all(holder => {
        :reserved(held) = holder.stage else return false
        lost_at = after.stations.get(held.main.station_id)?.lost_at(held.main, tx.now)
        tx.now < held.main.ends and lost_at is none
      })
    },
  )
}

pub fn begun_backups_stay(before: State, after: State, tx: Tx) -> Bool {
  after.stations.all_changes(
    before.stations,
    (id, was, now) => before.reserved_commands().all(command => {
      :reserved(pair) = command.stage else return true
      pair.main.station_id != id
        or tx.now < pair.backup.starts
        or was?.lost_at(pair.main, tx.now) == now?.lost_at(pair.main, tx.now)
        or backup_user(before, pair.backup.id, tx.now) == backup_user(after, pair.backup.id, tx.now)
    }),
  )
}

fn backup_user(db: State, slot_id: Str, now: Moment) -> Int? {
  book = Book { now, stations: db.stations.all().values(), commands: db.commands_in(slot_id) }
  standing.user_of(book, slot_id)?.id
}

// ## How rows agree with one another

pub fn reservations_fit_together(before: State, after: State) -> Bool {
  after.commands.all_changes(before.commands, (id, _, now) => {
    command = now else return true
    command.id == id and fits_among_reserved(after, command)
  })
}

// A start may ask this of every command that was ever sent, so those skip the search.
fn fits_among_reserved(db: State, command: Command) -> Bool {
  command.stage is not :reserved(_)
    or db.reserved_commands().all(other => other.id == command.id or command.fits_beside(other))
}

pub fn reserved_slots_are_real(before: State, after: State) -> Bool {
  after.commands.all_new_values(
    before.commands,
    command => command.stage,
    stage => {
      :reserved(pair) = stage else return true
      after.slots.get(pair.main.id) == pair.main and after.slots.get(pair.backup.id) == pair.backup
    },
  )
}

pub fn held_slots_stay(before: State, after: State) -> Bool {
  after.slots.all_changes(
    before.slots,
    (id, _, now) => now is not none or after.commands_in(id).is_empty(),
  )
}

pub fn stations_match_keys(before: State, after: State) -> Bool {
  after.stations.all_changes(before.stations, (id, _, now) => now is none or now?.id == id)
}

pub fn notes_match_commands(before: State, after: State) -> Bool {
  after.notes.all_changes(before.notes, (id, _, _) => note_matches_command(after, id))
    and after.commands.all_changes(before.commands, (id, _, _) => note_matches_command(after, id))
}

fn note_matches_command(db: State, id: Int) -> Bool {
  note = db.notes.get(id) else return true
  db.commands.get(id)?.operator_id == note.owner
}
