// A ground station, and the times when it has been down.
import json { Json }
import ./slot { Slot }
import ./utc

// A form shows the message that follows each `where`.
pub type StationName = Text
  where not it.is_blank() and it.char_count() <= 40, "Enter a name of up to 40 characters."

pub type Reason = Text where it.char_count() <= 200, "Keep the reason to 200 characters."

pub data Outage { from: Moment, until: Moment? = none, reason: Reason = "" }

pub Outage is Json

// One that hasn't ended is on from now, even if a fast clock dated it later.
pub spec fn Outage.is_on_at(self, moment: Moment, now: Moment) -> Bool {
  match @until {
    some(until) => @from <= moment < until
    none => @from <= moment or now <= moment
  }
}

// Whether any moment of the slot falls in this outage.
pub spec fn Outage.covers_part_of(self, slot: Slot, now: Moment) -> Bool {
  any moment: Moment { slot.starts <= moment < slot.ends and @is_on_at(moment, now) }
}

// The outages are in order, and only the last can still be going on.
pub data Station { key id: Text, name: StationName, outages: List<Outage> = [] }

pub Station is Json

pub fn Station.current_outage(self) -> read Outage? { @outages.last_where(it => it.until is none) }

pub fn Station.is_down(self) -> Bool {
  claim result == any outage in @outages { outage.until is none }

  @current_outage() is not none
}

// Returns when the slot was lost, if the station is down for any part of it. An outage that hasn't
// ended is taken to go on for good.
pub fn Station.lost_at(self, slot: Slot, now: Moment) -> Moment? {
  claim if result is none {
    every outage in @outages { not outage.covers_part_of(slot, now) }
  }

  // An outage that's marked during the slot counts even if it's ended in the same millisecond.
  claim if result is some(since) {
    any at, outage in @outages {
      outage.from == since
        and (outage.covers_part_of(slot, now) or slot.starts < since < slot.ends)
        and every earlier in @outages[..at] { not earlier.covers_part_of(slot, now) }
    }
  }

  // A station that's shown as up has all of its slots to come, whatever times were recorded.
  claim if result is not none and now < utc.round_down(slot.starts, 1m) { @is_down() }

  first = try @outages.first_where(it => match it.until {
    some(until) => it.from < slot.ends and slot.starts < until
    none => min(it.from, now) < slot.ends
  })

  first.from
}
