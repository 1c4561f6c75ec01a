// How much of a slot its station has been down for, which decides who may say that it was used.
import ./slot { Slot }
import ./station { Station }
import ./utc

pub type Downtime = nothing | part | throughout

// This is for a slot that has begun. If that's under way, it's about the time so far.
pub fn of(station: Station, slot: Slot, now: Moment) -> Downtime {
  claim (result is :nothing) == (station.lost_at(slot, now) is none)
  claim if result is :throughout {
    every moment: Moment {
      if slot.starts <= moment < slot.ends and moment <= now { not was_up(station, moment) }
    }
  }

  // A page's `now` is rounded down, so the whole of the present minute counts here.
  claim if result is :part and slot.starts <= now {
    any moment: Moment {
      slot.starts <= moment < slot.ends
        and utc.round_down(moment, 1m) <= now
        and was_up(station, moment)
    }
  }

  if station.lost_at(slot, now) is none { return :nothing }
  if not is_in_an_outage(station, slot.starts) { return :part }

  // Another outage may take over as one ends.
  for outage in station.outages {
    end = outage.until else continue
    if outage.is_over(now) and slot.starts < end < slot.ends and not is_in_an_outage(station, end) {
      return :part
    }
  }

  prove every moment: Moment {
    if slot.starts <= moment < slot.ends and moment <= now { not was_up(station, moment) }
  } by {
    comes_up_as_an_outage_ends(station, slot.starts, moment)
  }

  :throughout
}

fn is_in_an_outage(station: Station, moment: Moment) -> Bool {
  claim result == not was_up(station, moment)

  station.outages.any(it => it.from <= moment and (it.until is not some(end) or moment < end))
}

spec fn was_up(station: Station, moment: Moment) -> Bool {
  every outage in station.outages {
    moment < outage.from or (outage.until is some(end) and end <= moment)
  }
}

proof fn comes_up_as_an_outage_ends(station: Station, earlier: Moment, later: Moment) {
  claim if earlier <= later and not was_up(station, earlier) and was_up(station, later) {
    any outage in station.outages {
      outage.until is some(end) and earlier < end <= later and was_up(station, end)
    }
  }

  ends = station.outages.filter_map(it => it.until).filter(end => end <= later)
  if ends.max() is some(last) and was_up(station, later) { prove was_up(station, last) }
}
