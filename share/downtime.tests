import ./examples { minute, slot_at }
import ./station { Outage }

// The slot runs from minute 30 to 40, and each outage is from one minute until another.
fn at(now: Int, outages: [(Int, Int?)]) -> Downtime {
  station = Station {
    id: "troll",
    name: "Troll",
    outages: outages.map(((from, until)) => Outage {
      from: minute(from),
      until: until.map(minute),
    }),
  }

  of(station, slot_at("troll 30"), minute(now))
}

test "an outage has to reach from a slot's start to its end, or to now" {
  expect at(each(30, 35, 45), [(30, none)]) is :throughout
  expect at(45, [(30, 40)]) is :throughout
  expect at(35, [(30, 38)]) is :throughout
  expect at(45, [each((31, none), (30, some(39)), (39, none))]) is :part
  expect at(45, [(0, 30), (40, none)]) is :nothing
}

test "two outages count as one unless the station was up between them" {
  expect at(45, [(0, 33), (33, none)]) is :throughout
  expect at(45, [(0, 33), (34, none)]) is :part
}
