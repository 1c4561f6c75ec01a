// A ground station.
import json { Json }

// A form shows the message that follows each `where`.
pub type StationName = Text
  where not it.is_blank() and it.char_count() <= 40, "Enter a name of up to 40 characters."

pub data Station { key id: Text, name: StationName }

pub Station is Json
