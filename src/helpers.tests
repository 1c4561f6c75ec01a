// What the scenes share. Each starts on Monday 2027-03-01, just after 09:00 UTC.
import time
import server/scenarios { TestClient }
import ../share/utc { ClockTime }
import ./board
import ./slots { Series }

pub const monday = time.Date { year: 2027, month: 3, day: 1 }

pub fn clock(text: Str) -> ClockTime { time.TimeOfDay.parse(text) else panic("write it as 09:30") }

pub fn ten_minutes_from(start: Str) -> Series {
  Series { antenna: "A1", date: monday, start: clock(start), minutes: 10 }
}

pub fn slot_hours(client: TestClient) -> List<Text> {
  client.send(Server.board.current()).slots.map(slot => slot.hours())
}
