// A ground station, and the times when it has been down.
import json { Json }
import ./slot { Slot }
import ./utc

// A form shows the message that follows each `where`.
pub type StationName = Text
  where not it.is_blank() and it.char_count() <= 40, "Enter a name of up to 40 characters."

pub type Reason = Text where it.char_count() <= 200, "Keep the reason to 200 characters."

pub data Outage { from: Moment, until: Moment? = none, reason: Reason = "" }

pub Outage is Json

// A fast clock may have recorded an end that's still to come. This goes by the minute, so that the
// server agrees with a page, whose `now` is rounded down.
pub fn Outage.is_over(self, now: Moment) -> Bool {
  @until is some(until) and utc.round_down(until, 1m) <= now
}

// One that isn't over is on from now, even if a fast clock dated it later.
pub spec fn Outage.is_on_at(self, moment: Moment, now: Moment) -> Bool {
  (@from <= moment or (now <= moment and not @is_over(now)))
    and if @until is some(until) { moment < until }
}

// Whether any moment of the slot falls in this outage.
pub spec fn Outage.covers_part_of(self, slot: Slot, now: Moment) -> Bool {
  any moment: Moment { slot.starts <= moment < slot.ends and @is_on_at(moment, now) }
}

// The outages are in the order that they were marked, and only the last can have no end.
pub data Station { key id: Text, name: StationName, outages: List<Outage> = [] }

pub Station is Json

pub fn Station.current_outage(self, now: Moment) -> read Outage? {
  @outages.last_where(it => not it.is_over(now))
}

pub fn Station.is_down(self, now: Moment) -> Bool {
  claim result == any outage in @outages { not outage.is_over(now) }

  @current_outage(now) is not none
}

// Returns when the station will be up, if it's only down because a recorded end is still to come.
pub fn Station.down_until(self, now: Moment) -> Moment? {
  if @outages.any(it => it.until is none) { return none }
  @outages.filter(it => not it.is_over(now)).filter_map(it => it.until).max()
}

// Whether people see it as down at this later time. That doesn't go by when an outage began.
pub fn Station.is_still_down_at(self, later: Moment, now: Moment) -> Bool {
  @is_down(now) and (@down_until(now) is not some(until) or later < until)
}

fn Station.current_position(self, now: Moment) -> Int? {
  @outages.find_last_where(it => not it.is_over(now))
}

// When the station last came back, leaving aside its current outage.
pub fn Station.previous_end(self, now: Moment) -> Moment? {
  @outages[..(@current_position(now) else @outages.size)].filter_map(it => it.until).max()
}

// What a screen shows of the current outage: which it is, and when it began.
pub data OutageVersion { count: Int, since: Moment? }

pub fn Station.outage_version(self, now: Moment) -> OutageVersion {
  OutageVersion { count: @outages.size, since: @current_outage(now)?.from }
}

// Sets when the current outage began.
pub fn Station.set_down_since(edit self, since: Moment, now: Moment) {
  require @is_down(now)

  @outages[@current_position(now) else panic("the station is down")].from = since
}

pub fn Station.status(self, now: Moment) -> Text {
  if @down_until(now) is some(until) { return "Down until {utc.day_and_clock(until)}" }
  if @is_down(now) { "Down" } else { "Up" }
}

// Returns when the slot was lost, if the station is down for any part of it. An outage that has no
// end is taken to go on for good.
pub fn Station.lost_at(self, slot: Slot, now: Moment) -> Moment? {
  claim if result is none {
    every outage in @outages { not outage.covers_part_of(slot, now) }
  }

  // An outage that's marked during the slot counts even if it's ended in the same millisecond.
  claim if result is some(since) {
    any at, outage in @outages {
      outage.from == since
        and (outage.covers_part_of(slot, now) or slot.starts < since < slot.ends)
        and every earlier in @outages[..at] { not earlier.covers_part_of(slot, now) }
    }
  }

  // A station that's shown as up has all of its slots to come, whatever times were recorded.
  claim if result is not none and now < utc.round_down(slot.starts, 1m) { @is_down(now) }

  first = try @outages.first_where(it => {
    from = if it.is_over(now) { it.from } else { min(it.from, now) }
    from < slot.ends and (it.until is not some(until) or slot.starts < until)
  })

  first.from
}
