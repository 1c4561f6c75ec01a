// Coordinators enter a station's antenna slots, and remove those that are no longer on offer.
import calls
import time
import server/backend { Staff, Tx }
import ../share/slot { AntennaName, Slot }
import ../share/utc { ClockTime }
import ./access
import ./state { State }

pub type Minutes = Int where 1 <= it <= 1_440, "Enter from 1 to 1,440 minutes."
pub type SlotCount = Int where 1 <= it <= 100, "Add from 1 to 100 slots at a time."

// One slot, or several at a steady interval. `minutes_apart` is from one start to the next.
pub data Series {
  antenna: AntennaName,
  date: time.Date,
  start: ClockTime,
  minutes: Minutes,
  count: SlotCount = 1,
  minutes_apart: Minutes = 95,
}

const longest_notice = 24h * 366

export mutation add(_: Staff, edit db: State, edit tx: Tx, station_id: Text, series: Series) {
  _ = access.station(db, station_id)
  first_start = series.date.at(series.start)
  if first_start <= tx.now {
    fail calls.invalid("That time has passed. It's now {utc.clock(tx.now)} UTC.", field: "start")
  }

  if first_start > tx.now + longest_notice {
    fail calls.invalid("That's more than a year away.", field: "date")
  }

  for index in 0..series.count {
    starts = first_start + 1m * (index * series.minutes_apart)
    ends = starts + 1m * series.minutes
    insert(edit db, Slot { id: tx.new_id(), station_id, antenna: series.antenna, starts, ends })
  }
}

fn insert(edit db: State, slot: Slot) {
  if db.slot_overlapping(slot) is some(other) {
    fail calls.invalid(
      "{slot.hours()} on {utc.day(slot.starts)} overlaps {other.hours()} on {other.antenna}, so nothing was added."
    )
  }

  db.slots.insert(slot.id, slot)
}

export mutation remove(_: Staff, edit db: State, slot_ids: List<Text>) {
  for id in slot_ids { remove_if_free(edit db, id) }
}

pub fn remove_if_free(edit db: State, id: Str) {
  slot = db.slots.get(id) else return
  if db.commands_in(id).first() is some(holder) {
    fail calls.invalid(
      "{holder.title()} has the slot at {utc.day_and_clock(slot.starts)}, so nothing was removed."
    )
  }

  db.slots.remove(id)
}
