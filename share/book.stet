// The antenna book as it stands at one moment. Everyone who is signed in is sent all of it, so
// nothing that's private belongs in these types.
import ./command { Command }
import ./slot { Slot }
import ./station { Station }
import ./utc

pub data Book {
  now: Moment,
  stations: List<Station> = [],  // by name
  slots: List<Slot> = [],        // by when they start
  commands: List<Command> = [],
}

pub fn Book.station(self, id: Str) -> read Station? { @stations.first_where(it => it.id == id) }

pub fn Book.place(self, slot: Slot) -> Text {
  "{@station(slot.station_id)?.name else "A removed station"} {slot.antenna}"
}

pub fn Book.describe(self, slot: Slot) -> Text {
  "{@place(slot)} at {utc.day_and_clock(slot.starts)}"
}

pub fn Book.slots_left_at(self, station_id: Str) -> List<Slot> {
  @slots.filter(slot => slot.station_id == station_id and @now < slot.ends)
}

// The other commands whose backup is this slot.
pub fn Book.sharers(self, command: Command, slot: Slot) -> List<Command> {
  @commands.filter(other => other.id != command.id and other.pair()?.backup.id == slot.id)
}
