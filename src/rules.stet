// The tests behind `State.rules`. Each compares the State before a change with the State after it.
import server/saved_state { Tx }
import ./roles { Role }
import ./state { State }

fn is_coordinator(tx: Tx) -> Bool { tx.role >= Role.coordinator.rank() }

pub fn may_set_names(before: State, after: State, tx: Tx) -> Bool {
  is_coordinator(tx) or after.names.all_changes(before.names, (id, _, _) => id == tx.user_id)
}

pub fn may_change_network(before: State, after: State, tx: Tx) -> Bool {
  is_coordinator(tx)
    or (after.stations.all_changes(before.stations, (_, _, _) => false)
      and after.slots.all_changes(before.slots, (_, _, _) => false))
}

pub fn slots_are_unedited(before: State, after: State) -> Bool {
  after.slots.all_changes(before.slots, (_, was, now) => was is none or now is none or was == now)
}

pub fn new_slots_are_apart(before: State, after: State) -> Bool {
  after.slots.all_new_values(
    before.slots,
    slot => slot,
    slot => after.slot_overlapping(slot) is none,
  )
}
