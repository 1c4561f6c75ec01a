// What the scenes share. Each starts on Monday 2027-03-01, just after 09:00 UTC.
import calls { Edit, ExportCall, Seen }
import test_tabs { BrowserTab, role }
import time
import server/scenarios { TestClient, wait }
import ../share/book { Book }
import ../share/command { Version }
import ../share/down_since { Since }
import ../share/pair { Pair }
import ../share/plan { Plan }
import ../share/slot { Slot }
import ../share/standing { Standing }
import ../share/utc { ClockTime }
import ./account { joined }
import ./board
import ./commands { Details }
import ./notices
import ./outages
import ./people { invited }
import ./reservations { Choice }
import ./room
import ./slots { Series }
import ./stations

pub const monday = time.Date { year: 2027, month: 3, day: 1 }

pub fn clock(text: Str) -> ClockTime { time.TimeOfDay.parse(text) else panic("write it as 09:30") }

pub fn ten_minutes_from(start: Str) -> Series {
  Series { antenna: "A1", date: monday, start: clock(start), minutes: 10 }
}

pub fn slot_hours(client: TestClient) -> List<Text> {
  client.send(Server.board.current()).slots.map(slot => slot.hours())
}

// Cora, a coordinator, enters these ten-minute slots. Scenes name one as in "Kiruna 10:00".
pub fn network() -> TestClient {
  cora = invited("cora", :coordinator).0
  add_station(cora, "Awarua", ["11:00", "17:55"])
  add_station(cora, "Kiruna", ["10:00", "11:30", "12:30"])
  add_station(cora, "Svalbard", ["12:00", "13:00"])
  add_station(cora, "Troll", ["10:30", "14:00"])
  cora
}

// Ann's #1 has Kiruna 10:00, Bo's #2 has Troll 10:30, and they share Svalbard 12:00. Returns Cora,
// Ann and Bo.
pub fn shared_backup() -> (TestClient, TestClient, TestClient) {
  (cora, ann, bo) = (invited("cora", :coordinator).0, joined("ann"), joined("bo"))
  add_station(cora, "Kiruna", ["10:00", "11:30"])
  add_station(cora, "Svalbard", ["12:00", "13:00"])
  add_station(cora, "Troll", ["10:30"])
  _ = enter(ann, "Kiruna 10:00", "Svalbard 12:00")
  _ = enter(bo, "Troll 10:30", "Svalbard 12:00")
  (cora, ann, bo)
}

pub fn wait_until(client: TestClient, later: Str) {
  wait(monday.at(clock(later)) - client.send(Server.board.current()).now)
}

pub fn add_station(coordinator: TestClient, name: Str, starts: [Str]) {
  id = coordinator.send(Server.stations.add(name))
  for start in starts {
    coordinator.send(Server.slots.add(id, ten_minutes_from(start)))
  }
}

fn slot_name(book: Book, slot: Slot) -> Text {
  "{book.station(slot.station_id)?.name else ""} {utc.clock(slot.starts)}"
}

pub fn slot_id(client: TestClient, name: Str) -> Text {
  book = client.send(Server.board.current())
  book.slots.first_where(slot => slot_name(book, slot) == name)?.id else panic("no such slot")
}

// A command for TERN that's due at 18:00, with every slot ticked.
pub fn details(client: TestClient) -> Details {
  in_view = client.send(Server.board.current()).slots.map(slot => slot.id)
  Details { satellite: "TERN", date: monday, clock: clock("18:00"), in_view }
}

pub fn choice(client: TestClient, main: Str, backup: Str) -> Choice {
  Choice { main_id: slot_id(client, main), backup_id: slot_id(client, backup) }
}

pub fn booking(client: TestClient, main: Str, backup: Str) -> ExportCall<Int> {
  Server.commands.add(choice(client, main, backup), details(client))
}

// Enters a command with these slots reserved, and returns its number.
pub fn enter(client: TestClient, main: Str, backup: Str) -> Int {
  client.send(booking(client, main, backup))
}

fn ticking(client: TestClient, names: [Text]) -> Details {
  Details { ..details(client), in_view: names.map(name => slot_id(client, name)) }
}

// Enters a command that ticks only the slots that are named here.
pub fn enter_holding(client: TestClient, main: Str, backup: Str, also: List<Text> = []) {
  chosen = choice(client, main, backup)
  _ = client.send(Server.commands.add(chosen, ticking(client, [Text(main), Text(backup)] + also)))
}

pub fn enter_waiting(client: TestClient, ticks: List<Text>) {
  _ = client.send(Server.commands.add(none, ticking(client, ticks)))
}

// Bo's #2 can only have the slots of Ann's #1, which could move to Troll 10:30. Returns Cora, Ann
// and Bo.
pub fn in_the_way() -> (TestClient, TestClient, TestClient) {
  (cora, ann, bo) = (network(), joined("ann"), joined("bo"))
  enter_holding(ann, "Kiruna 10:00", "Svalbard 12:00", also: ["Troll 10:30"])
  enter_waiting(bo, ["Kiruna 10:00", "Svalbard 12:00"])
  (cora, ann, bo)
}

// Kiruna is down, so Ann's #1 is on the backup that it shares with her #2. Returns Cora and Ann.
pub fn on_a_shared_backup() -> (TestClient, TestClient) {
  (cora, ann) = (network(), joined("ann"))
  enter_holding(ann, "Kiruna 10:00", "Svalbard 12:00", also: ["Troll 14:00"])
  enter_holding(ann, "Troll 10:30", "Svalbard 12:00", also: ["Svalbard 13:00"])
  mark_down(cora, "Kiruna")
  (cora, ann)
}

// The box of a slot such as "Kiruna 10:00". If it isn't on Monday, write "Troll Tue 2 Mar 11:00".
pub fn box_for(slot: Str) -> Text {
  (station, some(when)) = slot.cut(' ') else panic("write it as Kiruna 10:00")
  day = if when.has(' ') { "" } else { "Mon 1 Mar " }
  role(:checkbox, "{station} A1 at {day}{when}")
}

// Fills in "New command" for PETREL, and doesn't save it. With no date, it leaves the form's own.
pub fn filled_form(
  operator: TestClient,
  ticks: [Str],
  due: Str = "18:00",
  date: Str? = none,
  notes: Str? = none,
) -> BrowserTab {
  tab = operator.open_tab("/new")
  tab.type("Satellite", "PETREL")
  if date is some(day) { tab.type("Deadline date (UTC)", day) }
  tab.type("Deadline time (UTC)", due)
  if notes is some(text) { tab.type("Maneuver notes", text) }
  for slot in ticks { tab.click(box_for(slot)) }
  tab
}

pub fn plan_for(client: TestClient, id: Int) -> Plan {
  :found(found) = client.send(Server.room.find_plan(id)).outcome else panic("there's no plan")
  found
}

pub fn edit_command(client: TestClient, id: Int, change: fn(edit Details)) {
  was = client.send(Server.commands.one(id)).details
  var edited = copy was
  change(edit edited)
  _ = client.send(Server.commands.update(id, Edit.of(was, edited)))
}

pub fn seen_version(client: TestClient, id: Int) -> Seen<Version> {
  Seen.of(client.send(Server.commands.one(id)).command.version())
}

pub fn move_by_hand(client: TestClient, id: Int, main: Str, backup: Str) {
  client.send(Server.reservations.reserve(seen_version(client, id), choice(client, main, backup)))
}

pub fn release(client: TestClient, id: Int) {
  client.send(Server.reservations.release(seen_version(client, id)))
}

pub fn pair_name(book: Book, pair: Pair) -> Text {
  "{slot_name(book, pair.main)}, {slot_name(book, pair.backup)}"
}

pub fn reserved_slots(client: TestClient) -> List<Text> {
  book = client.send(Server.board.current())
  book.commands.filter_map(command => some("#{command.id} {pair_name(book, try command.pair())}"))
}

pub fn notices_shown(client: TestClient) -> List<Text> {
  book = client.send(Server.board.current())
  book.commands.sorted_by(it => it.id).filter_map(command => {
    notice = try command.notice
    who = book.operator_names.get(notice.latest.by_id) else "nobody"
    why = notice.latest.room_for.map(id => " for #{id}") else ""
    had = notice.old_slots.map(pair => pair_name(book, pair)) else "no slots"
    some("#{command.id} {who} {utc.clock(notice.latest.at)}{why}, had {had}")
  })
}

// The "Got it" of a screen that's opened now.
pub fn acknowledging(client: TestClient, id: Int) -> ExportCall<()> {
  notice = client.send(Server.commands.one(id)).command.notice else panic("it has no notice")
  Server.notices.acknowledge(id, Seen.of(notice.latest.id))
}

pub fn station_id(client: TestClient, name: Str) -> Text {
  book = client.send(Server.board.current())
  book.stations.first_where(it => it.name == name)?.id else panic("no such station")
}

pub fn mark_down(client: TestClient, name: Str) {
  client.send(Server.outages.mark_down(station_id(client, name), "High wind"))
}

pub fn mark_down_since(client: TestClient, name: Str, since: Str, date: time.Date = monday) {
  client.send(Server.outages.mark_down(station_id(client, name), "", since: Since {
    date,
    clock: clock(since),
  }))
}

// The call that a screen which is opened now would make.
pub fn changing_since(client: TestClient, name: Str, since: Str) -> ExportCall<()> {
  book = client.send(Server.board.current())
  station = book.stations.first_where(it => it.name == name) else panic("no such station")
  Server.outages.change_since(station.id, Seen.of(station.outage_version(book.now)), Since {
    date: monday,
    clock: clock(since),
  })
}

pub fn mark_up(client: TestClient, name: Str) {
  id = station_id(client, name)
  count = client.send(Server.board.current()).station(id)?.outages.size else 0
  client.send(Server.outages.mark_up(id, Seen.of(count)))
}

// Each command's standing, in the order of their numbers.
pub fn standings(client: TestClient) -> List<Standing> {
  book = client.send(Server.board.current())
  book.commands.sorted_by(it => it.id).map(command => standing.of(book, command))
}
