// A stretch of time on one of a station's antennas.
import json { Json }
import ./names
import ./utc

pub type AntennaName = Text
  where not it.is_blank() and it.char_count() <= 16, "Enter an antenna of up to 16 characters."

pub const longest_slot = 24h

// A slot never changes once it's entered, so a reservation can safely keep a copy of it.
pub data Slot { key id: Text, station_id: Text, antenna: AntennaName, starts: Moment, ends: Moment }
  where starts < ends and ends - starts <= longest_slot

pub Slot is Json

pub fn Slot.hours(self) -> Text { "{utc.clock(@starts)}–{utc.clock(@ends)}" }

pub fn Slot.is_on_antenna(self, station_id: Str, antenna: Str) -> Bool {
  @station_id == station_id and names.read_the_same(@antenna, antenna)
}

pub fn Slot.overlaps(self, other: Slot) -> Bool {
  claim result
    == (@is_on_antenna(other.station_id, other.antenna) and any moment: Moment {
      @starts <= moment < @ends and other.starts <= moment < other.ends
    })

  @starts < other.ends and other.starts < @ends and @is_on_antenna(other.station_id, other.antenna)
}
