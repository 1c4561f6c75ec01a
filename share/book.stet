// The antenna book as it stands at one moment. Everyone who is signed in is sent all of it, so
// nothing that's private belongs in these types.
import ./command { Command }
import ./downtime { Downtime }
import ./slot { Slot }
import ./station { Outage, Station }
import ./utc

pub data Book {
  now: Moment,
  stations: List<Station> = [],  // by name
  slots: List<Slot> = [],        // by when they start
  commands: List<Command> = [],
  operator_names: Map<Text, Text> = Map(),  // by id, with anyone whom a notice names
}

// A number names one command, and any two commands fit together.
pub spec fn Book.is_safe(self) -> Bool {
  every one in @commands {
    every other in @commands {
      if one.id == other.id { one == other } else { one.fits_beside(other) }
    }
  }
}

pub fn Book.station(self, id: Str) -> read Station? { @stations.first_where(it => it.id == id) }

pub fn Book.station_name(self, slot: Slot) -> Text {
  @station(slot.station_id)?.name else "A removed station"
}

pub fn Book.place(self, slot: Slot) -> Text { "{@station_name(slot)} {slot.antenna}" }

pub fn Book.describe(self, slot: Slot) -> Text {
  "{@place(slot)} at {utc.day_and_clock(slot.starts)}"
}

pub fn Book.slots_left_at(self, station_id: Str) -> List<Slot> {
  @slots.filter(slot => slot.station_id == station_id and @now < slot.ends)
}

// The commands that have reserved this slot. That's one for a main slot, and any number for a
// backup.
pub fn Book.holders(self, slot: Slot) -> List<Command> {
  @commands.filter(
    it => it.stage is :reserved(pair) and (pair.main.id == slot.id or pair.backup.id == slot.id)
  )
}

// The other commands whose backup is this slot.
pub fn Book.sharers(self, command: Command, slot: Slot) -> List<Command> {
  @commands.filter(other => other.id != command.id and other.pair()?.backup.id == slot.id)
}

pub fn Book.lost_at(self, slot: Slot) -> Moment? {
  (try @station(slot.station_id)).lost_at(slot, @now)
}

pub fn Book.is_lost(self, slot: Slot) -> Bool { @lost_at(slot) is not none }

pub fn Book.downtime(self, slot: Slot) -> Downtime {
  if @station(slot.station_id) is some(station) {
    downtime.of(station, slot, @now)
  } else {
    :nothing
  }
}

// Whether people see the slot's station as down, with no end before the slot.
pub spec fn Book.shows_as_down(self, slot: Slot) -> Bool {
  @station(slot.station_id) is some(station) and station.is_still_down_at(slot.starts, @now)
}

// Whether this is the earlier book, apart from which slots are lost at one station.
pub spec fn Book.differs_only_at(self, earlier: Book, station_id: Str) -> Bool {
  @now == earlier.now and @commands == earlier.commands and every slot: Slot {
    if slot.station_id != station_id { @lost_at(slot) == earlier.lost_at(slot) }
  }
}

// The book as it would be if this station went down now.
pub fn Book.without(self, station_id: Str) -> Book {
  claim result.differs_only_at(self, station_id)
  claim if @station(station_id) is not none { result.station(station_id)?.is_down(@now) == true }

  // A page's `now` is rounded down, but this outage has to come after every real one.
  latest = @stations.flat_map(station => station.outages.map(it => it.from + 1ms)).max() else @now

  var book = copy self
  for edit station in book.stations {
    if station.id == station_id and not station.is_down(@now) {
      station.outages.push(Outage { from: max(@now, latest) })
    }
  }

  book
}

// The book as it would be if this station had been down since then.
pub fn Book.without_since(self, station_id: Str, since: Moment) -> Book {
  var book = @without(station_id)
  for edit station in book.stations {
    if station.id == station_id { station.set_down_since(since, @now) }
  }

  book
}
