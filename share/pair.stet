// A main slot and its backup, and the rule for when two commands' pairs can both be reserved.
import json { Json }
import ./slot { Slot }

pub data Pair { main: Slot, backup: Slot }
  where main.ends <= backup.starts and main.station_id != backup.station_id

pub Pair is Json

pub fn Pair.of(main: Slot, backup: Slot) -> Pair? {
  claim (result is not none)
    == (main.ends <= backup.starts and main.station_id != backup.station_id)
  claim if result is some(pair) { pair.main == main and pair.backup == backup }

  if backup.starts < main.ends or backup.station_id == main.station_id { return none }
  Pair { main, backup }
}

pub fn Pair.fits_beside(self, other: Pair) -> Bool {
  @main.id != other.main.id
    and @main.id != other.backup.id
    and @backup.id != other.main.id
    and (@backup.id != other.backup.id or @main.station_id != other.main.station_id)
}

// The id of the slot that a command would use if this station were lost.
pub spec fn Pair.slot_without(self, station_id: Text) -> Text {
  if @main.station_id == station_id { @backup.id } else { @main.id }
}

// This is the harm that the rule is there to prevent.
pub proof fn one_loss_never_collides(one: Pair, other: Pair, lost: Text) {
  claim if one.fits_beside(other) { one.slot_without(lost) != other.slot_without(lost) }
  claim if one.fits_beside(other) {
    one.main.id != other.backup.id and one.main.id != other.main.id
  }
}

// And the rule is no stricter than it has to be. Pairs that it refuses already collide, or would if
// one of their main stations were lost.
pub proof fn only_a_collision_is_refused(one: Pair, other: Pair) {
  // Both pairs come from one book, where an id names one slot.
  require if one.main.id == other.backup.id { one.main == other.backup }
  require if other.main.id == one.backup.id { other.main == one.backup }
  claim one.fits_beside(other)
    or one.main.id == other.main.id
    or one.slot_without(one.main.station_id) == other.slot_without(one.main.station_id)
    or one.slot_without(other.main.station_id) == other.slot_without(other.main.station_id)
}
