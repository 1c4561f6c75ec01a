// A coordinator marks a station as down, may say since when, and later marks it as working. No
// reservation changes, since share/standing.stet works out from the outages which backups are in
// use.
import calls { Seen }
import server/backend { Staff, Tx }
import ../share/down_since { Since }
import ../share/slot { Slot }
import ../share/station { Outage, OutageVersion, Reason, Station }
import ./access
import ./state { State }

export mutation mark_down(
  _: Staff,
  edit db: State,
  edit tx: Tx,
  id: Text,
  reason: Reason,
  since: Since = Since {},
) {
  // With no time, nothing else can have it refused.
  spec was_up = (old db).stations.row(id) is some(was) and not was.is_down((old tx).now)
  claim if since.is_blank() { succeeds == was_up } else { fails or was_up }
  claim identical(db.commands, (old db).commands)
    and db.stations.differs_only_at((old db).stations, id)

  // Every slot that the station has left is lost, including one that's under way.
  claim if succeeds {
    db.stations.row(id) is some(down) and every slot: Slot {
      if tx.now < slot.ends { down.lost_at(slot, tx.now) is not none }
    }
  }

  claim if succeeds and not since.is_blank() { took_the_time(old db, db, id, since, tx.now) }
  claim if succeeds and since.is_blank() { leaves_the_past(old db, db, id, tx.now) }

  begin(edit db, tx.now, id, reason, since)
}

// A test can't make a `Staff`, so the generated runs call this, `correct` and `end`.
pub fn begin(edit db: State, now: Moment, id: Str, reason: Reason, since: Since) {
  var station = access.station(db, id)
  if station.is_down(now) {
    fail calls.invalid("{station.name} is already marked as down.")
  }

  station.outages.push(Outage { from: now, reason })
  if since.is_blank() {
    db.stations.put(id, station)
  } else {
    save_since(edit db, now, id, station, since)
  }
}

export mutation change_since(
  _: Staff,
  edit db: State,
  edit tx: Tx,
  id: Text,
  seen: Seen<OutageVersion>,
  since: Since,
) {
  claim identical(db.commands, (old db).commands)
    and db.stations.differs_only_at((old db).stations, id)
  claim if succeeds {
    (old db).stations.row(id)?.current_outage(tx.now)?.from == seen.value.since
      and (old db).stations.row(id)?.outages.size == seen.value.count
      and took_the_time(old db, db, id, since, tx.now)
  }

  correct(edit db, tx.now, id, seen, since)
}

pub fn correct(edit db: State, now: Moment, id: Str, seen: Seen<OutageVersion>, since: Since) {
  station = access.station(db, id)
  if not station.is_down(now) {
    fail calls.invalid("{station.name} has been marked as working.")
  }

  seen.check_unchanged(station.outage_version(now))
  save_since(edit db, now, id, station, since)
}

// A refusal undoes the edit, as any failure in a mutation does.
fn save_since(edit db: State, now: Moment, id: Str, take station: Station, since: Since) {
  from = since.moment(now) else fail calls.invalid("Enter a time.", field: "clock")
  station.set_down_since(from, now)
  before = db.book(now)
  db.stations.put(id, station)
  if down_since.refusal(before, db.book(now), station, from) is some(reason) {
    fail calls.invalid(reason, field: "clock")
  }
}

// `outage_count` keeps an old screen from ending a newer outage than the one that it shows.
export mutation mark_up(_: Staff, edit db: State, edit tx: Tx, id: Text, outage_count: Seen<Int>) {
  // A station that's down can always be put back in use, whatever times were recorded.
  claim succeeds
    == ((old db).stations.row(id) is some(was)
      and was.is_down(tx.now)
      and was.outages.size == outage_count.value)
  claim identical(db.commands, (old db).commands)
    and db.stations.differs_only_at((old db).stations, id)
  claim if succeeds { db.stations.row(id) is some(up) and not up.is_down(tx.now) }
  claim if succeeds { leaves_the_past(old db, db, id, tx.now) }

  end(edit db, tx.now, id, outage_count)
}

pub fn end(edit db: State, now: Moment, id: Str, outage_count: Seen<Int>) {
  var station = access.station(db, id)
  if not station.is_down(now) {
    fail calls.invalid("{station.name} is already marked as working.")
  }

  outage_count.check_unchanged(station.outages.size)

  // A fast clock may have left more than one with an end that's still to come.
  for edit outage in station.outages {
    if not outage.is_over(now) { outage.until = now }
  }

  db.stations.put(id, station)
}

// The station is down since the time that was typed, which is within the limits, and no backup that
// has begun has changed hands.
spec fn took_the_time(before: State, after: State, id: Str, since: Since, now: Moment) -> Bool {
  after.stations.row(id) is some(station)
    and since.moment(now) is some(from)
    and station.current_outage(now)?.from == from
    and down_since.is_possible(station, from, now)
    and if before.book(now) returns earlier and after.book(now) returns later {
      later.commands == earlier.commands and down_since.keeps_begun_backups(earlier, later)
    }
}

// No slot that's over is lost or regained. A backup begins only once its main slots are over, so
// such a change can't pass one on.
spec fn leaves_the_past(before: State, after: State, id: Str, now: Moment) -> Bool {
  every slot: Slot {
    if slot.ends <= now {
      after.stations.row(id)?.lost_at(slot, now) == before.stations.row(id)?.lost_at(slot, now)
    }
  }
}
