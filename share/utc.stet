// Times as the book writes them. Stations and teams are all over the world, so they're all in UTC.
import time

pub type ClockTime = time.TimeOfDay where it.second == 0 and it.ms == 0, "Use whole minutes."

const weekdays: [Str; 7] = ["Mon", "Tue", "Wed", "Thu", "Fri", "Sat", "Sun"]

pub fn clock(moment: Moment) -> Text {
  of_day = time.time_of_day(moment)
  "{of_day.hour.zero_pad(2)}:{of_day.minute.zero_pad(2)}"
}

pub fn day(moment: Moment) -> Text {
  date = time.date(moment)
  "{weekdays[date.weekday() - 1]} {date.day} {time.month_names[date.month - 1].first_bytes(3)}"
}

pub fn day_and_clock(moment: Moment) -> Text { "{day(moment)} {clock(moment)}" }

// A length of time in its two largest units, as in "2 h 5 min".
pub fn span(length: Duration) -> Text {
  minutes = length.ms() / 60_000
  if minutes < 60 { return "{minutes} min" }
  if minutes < 1_440 { return "{minutes / 60} h {minutes % 60} min" }
  "{minutes / 1_440} d {minutes % 1_440 / 60} h"
}

pub fn round_down(moment: Moment, step: Duration) -> Moment {
  Moment.epoch() + step * moment.ms().floor_div(step.ms())
}

expect day_and_clock(Moment.epoch() + 9h + 5m) == "Thu 1 Jan 09:05"
expect day(Moment.epoch() + 95h) == "Sun 4 Jan" and day(Moment.epoch() + 96h) == "Mon 5 Jan"
expect round_down(Moment.epoch() + 119s, 1m) == Moment.epoch() + 1m
expect round_down(Moment.epoch() + 1ms / 2, 1m) == Moment.epoch()
expect span(59m) == "59 min" and span(125m) == "2 h 5 min" and span(51h) == "2 d 3 h"
