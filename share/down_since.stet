// The time that a coordinator gives an outage. The page asks about it as they type, and the server
// asks again, of its own book, before it saves.
import time
import ./book { Book }
import ./command { Command }
import ./slot { Slot }
import ./standing
import ./station { Station }
import ./utc { ClockTime }

// What the form holds.
pub data Since { date: time.Date? = none, clock: ClockTime? = none }

pub fn Since.is_blank(self) -> Bool { @date is none and @clock is none }

// A time with no date is today's.
pub fn Since.moment(self, now: Moment) -> Moment? { (@date else time.date(now)).at(try @clock) }

// Says why the station can't have been down since then, given the book without that time and with
// it.
pub fn refusal(before: Book, after: Book, station: Station, since: Moment) -> Text? {
  claim if after.commands == before.commands and after.now == before.now {
    (result is none)
      == (is_possible(station, since, before.now) and keeps_begun_backups(before, after))
  }

  now = before.now
  if now < since {
    return "That's later than now. It's {utc.day_and_clock(now)} UTC."
  }

  if since < utc.round_down(now, 1m) - 24h { return "That's more than 24 hours ago." }
  if station.previous_end(now) is some(end) and since < utc.round_down(end, 1m) {
    return "{station.name}'s previous outage lasted until {utc.day_and_clock(end)}."
  }

  (backup, user) = try begun_backup_passed_on(before, after)
  "That would take {before.describe(backup)} from {user.title()}, and that backup has begun."
}

// Returns such a backup, with the command that had it.
fn begun_backup_passed_on(before: Book, after: Book) -> (Slot, Command)? {
  claim if after.commands == before.commands and after.now == before.now {
    (result is none) == keeps_begun_backups(before, after)
  }

  // Finding a backup's user is a search, so leave out those whose line can't have changed.
  affected = Set.of(before.commands.filter_map(command => {
    pair = try command.pair()
    if after.lost_at(pair.main) == before.lost_at(pair.main) {
      none
    } else {
      some(copy pair.backup.id)
    }
  }))

  for command in before.commands {
    pair = command.pair() else continue
    proof standing.same_losses_give_the_same_user(before, after, pair.backup.id)
    if before.now < pair.backup.starts or not affected.has(pair.backup.id) { continue }
    user = standing.user_of(before, pair.backup.id) else continue
    if standing.user_of(after, pair.backup.id)?.id != user.id { return (pair.backup, user) }
  }

  none
}

pub spec fn is_possible(station: Station, since: Moment, now: Moment) -> Bool {
  utc.round_down(now, 1m) - 24h <= since <= now and every at, outage in station.outages {
    is_previous = not station.is_down(now)
      or any later in station.outages[at + 1..] { not later.is_over(now) }
    if is_previous and outage.until is some(end) { utc.round_down(end, 1m) <= since }
  }
}

// Whoever had a backup that has begun still has it.
pub spec fn keeps_begun_backups(before: Book, after: Book) -> Bool {
  every command in before.commands {
    if command.stage is :reserved(pair)
        and pair.backup.starts <= before.now
        and standing.user_of(before, pair.backup.id) returns was
        and standing.user_of(after, pair.backup.id) returns now {
      was is none or now?.id == was?.id
    }
  }
}
