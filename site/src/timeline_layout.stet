// Where things go on the timeline. Across it is a percentage of the period, and down it is a lane.
import ../../share/book { Book }
import ../../share/pair { Pair }
import ../../share/slot { Slot }

pub data Period { start: Moment, hours: Int }

pub fn Period.end(self) -> Moment { @start + 1h * @hours }

pub fn Period.shows(self, slot: Slot) -> Bool { slot.starts < @end() and @start < slot.ends }

pub fn Period.percent(self, moment: Moment) -> F64 {
  100.0 * F64((moment - @start).ms()) / F64((1h * @hours).ms())
}

pub fn Period.marks(self) -> List<Moment> { List.filled_by(6, i => @start + 10m * (i * @hours)) }

pub data Lane { station_id: Text, antenna: Text }

pub fn Lane.has(self, slot: Slot) -> Bool { slot.is_on_antenna(@station_id, @antenna) }

// There's a lane for each antenna, and an empty one for a station that has no slots.
pub fn lanes(book: Book) -> List<Lane> {
  book.stations.flat_map(station => {
    var found = List<Lane>()
    for slot in book.slots {
      if slot.station_id == station.id and not found.any(lane => lane.has(slot)) {
        found.push(Lane { station_id: station.id, antenna: slot.antenna })
      }
    }

    if found.is_empty() { found.push(Lane { station_id: station.id, antenna: "" }) }
    found.sorted_by(lane => lane.antenna[..])
  })
}

// Returns none unless the lane's station is down, and its outage began before the period ends.
pub fn hatch_start(book: Book, period: Period, lane: Lane) -> F64? {
  station = try book.station(lane.station_id)
  recorded = try station.outages.filter(it => not it.is_over(book.now)).map(it => it.from).min()

  // Its slots are lost from now on, even if a fast clock dated the outage later.
  since = min(recorded, book.now)
  if period.end() <= since { none } else { period.percent(max(since, period.start)) }
}

// An SVG path from the end of a main slot to the start of its backup.
pub fn link(period: Period, all_lanes: [Lane], pair: Pair) -> Text? {
  from_y = F64(try all_lanes.find_where(lane => lane.has(pair.main))) + 0.5
  to_y = F64(try all_lanes.find_where(lane => lane.has(pair.backup))) + 0.5
  (from_x, to_x) = (period.percent(pair.main.ends), period.percent(pair.backup.starts))
  bend = ((from_x + to_x) / 2.0).to_fixed(1)
  "M {from_x.to_fixed(1)} {from_y} C {bend} {from_y} {bend} {to_y} {to_x.to_fixed(1)} {to_y}"
}
