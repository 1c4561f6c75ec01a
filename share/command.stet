// An avoidance command that has to reach a satellite before a deadline.
import json { Json }
import ./notice { Change, Notice }
import ./pair { Pair }
import ./slot { Slot }

pub type SatelliteName = Text
  where not it.is_blank() and it.char_count() <= 40, "Enter a satellite of up to 40 characters."

// The planner tries every two ticks as the operator goes, so there can't be thousands.
pub const most_ticks = 100

// Ticks as they're saved, and as they're entered. Only the second may run over the limit with
// repeats, which `each_once` drops before they're saved. Stet can't build a `where`'s message from
// a constant, so ticks.tests checks that these agree.
pub type TickedSlots = List<Text> where it.size <= most_ticks, "Tick up to 100 slots."
pub type EnteredTicks = List<Text> where Set.of(it).size <= most_ticks, "Tick up to 100 slots."

pub fn each_once(ticks: [Text]) -> List<Text> { Set.of(ticks).into_list() }

// What the operator asks for. `in_view` has the ids of the slots that they ticked.
pub data Request { satellite: SatelliteName, deadline: Moment, in_view: TickedSlots }

pub Request is Json

// An earlier release saved repeats.
pub fn Request.tick_count(self) -> Int { Set.of(@in_view).size }

pub fn Request.allows(self, pair: Pair) -> Bool {
  claim result == every slot in [pair.main, pair.backup] {
    slot.ends <= @deadline and any ticked in @in_view { ticked == slot.id }
  }

  @in_view.has(pair.main.id) and @in_view.has(pair.backup.id) and pair.backup.ends <= @deadline
}

pub type Stage = waiting | reserved(Pair) | sent(Slot)

pub Stage is Json

// Commands are numbered from 1, so that people can name them on a call.
pub data Command {
  key id: Int,
  operator_id: Text,
  request: Request,
  stage: Stage = :waiting,
  notice: Notice? = none,
} where if stage is :reserved(pair) { request.allows(pair) } else { true }

pub Command is Json

// This rests on the `where` of Command and of Pair, so loosening either loses the proof.
pub proof fn every_reservation_is_well_formed(command: Command) {
  claim if command.stage is :reserved(pair) {
    pair.main.ends <= pair.backup.starts
      and pair.main.station_id != pair.backup.station_id
      and every slot in [pair.main, pair.backup] {
        command.request.in_view.has(slot.id) and slot.ends <= command.request.deadline
      }
  }
}

pub fn Command.pair(self) -> read Pair? {
  if @stage is :reserved(pair) { pair } else { none }
}

// The command with these slots reserved, or with none, and the notice that this leaves it.
pub fn Command.with_slots(self, slots: Pair?, change: Change) -> Command {
  claim result.pair() == slots and result.stage is not :sent(_) and result.follows(self, change)

  stage: Stage = if slots is some(pair) { :reserved(pair) } else { :waiting }
  if stage == @stage { return self }
  if change.by_id == @operator_id { return Command { ..self, stage, notice: none } }
  old_slots: Pair? = if @notice is some(earlier) { earlier.old_slots } else { @pair() }
  Command { ..self, stage, notice: Notice { latest: change, old_slots } }
}

// Whether this is the earlier command apart from its slots, with the notice that NOTES.md calls
// for.
pub spec fn Command.follows(self, earlier: Command, change: Change) -> Bool {
  @id == earlier.id
    and @operator_id == earlier.operator_id
    and @request == earlier.request
    and if @stage == earlier.stage {
      @notice == earlier.notice
    } else if change.by_id == @operator_id {
      @notice is none
    } else {
      @notice is some(notice) and notice.latest == change and match earlier.notice {
        some(first) => notice.old_slots == first.old_slots
        none => notice.old_slots == earlier.pair()
      }
    }
}

pub fn Command.was_sent_before(self, moment: Moment) -> Bool {
  @stage is :sent(slot) and slot.starts < moment
}

pub spec fn Command.holds(self, slot_id: Str) -> Bool {
  match @stage {
    :waiting => false
    :reserved(pair) => pair.main.id == slot_id or pair.backup.id == slot_id
    :sent(slot) => slot.id == slot_id
  }
}

pub fn Command.fits_beside(self, other: Command) -> Bool {
  :reserved(mine) = @stage else return true
  :reserved(theirs) = other.stage else return true
  mine.fits_beside(theirs)
}

pub fn Command.title(self) -> Text { "#{@id} {@request.satellite}" }

// A command as someone saw it when they made a decision. If it has changed since, that's refused.
pub data Version { id: Int, request: Request, reserved_ids: (Text, Text)? }

pub fn Command.version(self) -> Version {
  Version {
    id: @id,
    request: @request,
    reserved_ids: @pair().map(it => (copy it.main.id, copy it.backup.id)),
  }
}
