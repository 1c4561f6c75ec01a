// The slots that a command ticks as in view: which of them have a box, and which count.
import json
import test_tabs { css, role }
import time
import server/backend { fake_user }
import server/scenarios { TestClient, wait }
import ../share/command { EnteredTicks, TickedSlots, most_ticks }
import ../share/examples { waiting }
import ./account { joined, signed_in }
import ./commands { Details }
import ./helpers {
  add_station, box_for, choice, clock, details, edit_command, enter_holding, monday, network,
  reserved_slots, slot_id, standings, ten_minutes_from, wait_until,
}
import ./main { play }
import ./slots { Series }
import ./state { State }
import ./stations
import ./board

with scenarios, test_tabs

const friday = time.Date { ..monday, day: 5 }

fn due_on_friday(client: TestClient) -> Details { Details { ..details(client), date: friday } }

// ## A ticked slot that leaves the book
// It may be removed or get old. Its box goes with it, unless it's reserved.

test "a command whose hundred ticked slots were removed can be given new ones" {
  play(() => {
    admin = signed_in("admin")
    hundred = Series { ..ten_minutes_from("10:00"), count: 100, minutes_apart: 10 }
    admin.send(Server.slots.add(admin.send(Server.stations.add("Troll")), hundred))
    wanted = due_on_friday(admin)
    id = admin.send(Server.commands.add(none, wanted))
    admin.send(Server.slots.remove(wanted.in_view))
    add_station(admin, "Kiruna", ["11:00"])

    tab = admin.open_tab("/commands/{id}/edit")
    tab.click(box_for("Kiruna 11:00"))
    tab.click("Save")
    expect tab.texts(css(".facts dd")).last() == "1 slot"
  })
}

type Leaving = removed | removed_while_editing | aged

// EnteredTicks a hundred slots, and reserves the first two or none. Returns the command and its
// free ticks.
fn fully_ticked(admin: TestClient, is_reserved: Bool) -> (Int, List<Text>) {
  add_station(admin, "Inuvik", ["09:30"])
  series = Series { ..ten_minutes_from("10:00"), count: 99, minutes_apart: 10 }
  admin.send(Server.slots.add(admin.send(Server.stations.add("Troll")), series))
  wanted = due_on_friday(admin)
  pair = if is_reserved { some(choice(admin, "Inuvik 09:30", "Troll 10:00")) } else { none }
  (admin.send(Server.commands.add(pair, wanted)), wanted.in_view[if is_reserved { 2 } else { 0 }..])
}

test "however slots leave the book, the ticks that count are the boxes that are ticked" {
  (leaving, is_reserved) = (each(Leaving.all), each(false, true))
  play(() => {
    admin = signed_in("admin")
    (id, free_ticks) = fully_ticked(admin, is_reserved)
    late = Series { ..ten_minutes_from("11:00"), date: friday }
    admin.send(Server.slots.add(admin.send(Server.stations.add("Kiruna")), late))
    if leaving is :removed { admin.send(Server.slots.remove(free_ticks)) }
    if leaving is :aged { wait(48h) }

    tab = admin.open_tab("/commands/{id}/edit")
    if leaving is :removed_while_editing {
      tab.type("Maneuver notes", "Burn early")
      admin.send(Server.slots.remove(free_ticks))
      wait(3s)
    }

    tab.click(box_for("Kiruna Fri 5 Mar 11:00"))
    boxes = tab.count(css(".tick input:checked"))
    tab.click("Save")
    expect tab.address() == "/commands/{id}"
    expect admin.send(Server.commands.one(id)).details.in_view.size == boxes
    expect boxes == if is_reserved { 3 } else { 1 }
  })
}

// ## Unticking a reserved slot

fn refusal_for(slot: Str) -> Text { "{slot} is reserved for this command, so tick it again." }

test "a reserved slot that's unticked keeps its box, and the refusal says to tick it again" {
  play(() => {
    (_, ann) = (network(), joined("ann"))
    enter_holding(ann, "Kiruna 10:00", "Svalbard 12:00")
    wait_until(ann, "10:15")
    (tab, kiruna) = (ann.open_tab("/commands/1"), "Kiruna A1 at Mon 1 Mar 10:00")
    tab.click("Tick other slots")
    tab.click(role(:checkbox, kiruna))
    tab.click(box_for("Troll 14:00"))
    tab.click("Save")
    expect tab.screen().contains(refusal_for(kiruna)) and not tab.screen().contains("release")

    tab.click(role(:checkbox, kiruna))
    tab.click("Save")
    expect tab.texts(css(".facts dd")).last() == "3 slots" and standings(ann) == [:on_backup]
  })
}

test "whenever reserved slots are unticked, doing what the refusal says saves the edit" {
  set_time_limit(2m)
  (kiruna, svalbard) = ("Kiruna A1 at Mon 1 Mar 10:00", "Svalbard A1 at Mon 1 Mar 12:00")
  (later, unticked) =
    (each(0h, 2h, 4h, 48h), each([kiruna][..], [svalbard][..], [kiruna, svalbard][..]))
  play(() => {
    (_, ann) = (network(), joined("ann"))
    enter_holding(ann, "Kiruna 10:00", "Svalbard 12:00")
    wait(later)
    tab = ann.open_tab("/commands/1/edit")
    for slot in unticked { tab.click(role(:checkbox, slot)) }

    // Nor does a deadline that's half typed or too early hide them.
    for clock in ["", "09:30", "18:00"] {
      tab.type("Deadline time (UTC)", clock)
      expect unticked.all(slot => tab.count(role(:checkbox, slot)) == 1)
    }

    tab.type("Deadline date (UTC)", "2027-03-05")
    tab.click("Save")
    named = [kiruna, svalbard].filter(slot => tab.screen().contains(refusal_for(slot)))
    expect named == unticked and not tab.screen().contains("release")
    for slot in named { tab.click(role(:checkbox, slot)) }
    tab.click("Save")
    expect tab.address() == "/commands/1"
      and reserved_slots(ann) == ["#1 Kiruna 10:00, Svalbard 12:00"]
  })
}

// ## Repeats, and the limit

test "a slot that's ticked many times counts once, in a new command or after an edit" {
  times = each(3, 101)
  play(() => {
    (_, ann) = (network(), joined("ann"))
    repeated = List.filled(times, slot_id(ann, "Kiruna 10:00"))
    if each(true, false) {
      _ = ann.send(Server.commands.add(none, Details { ..details(ann), in_view: repeated }))
    } else {
      _ = ann.send(Server.commands.add(none, details(ann)))
      edit_command(ann, 1, it => { it.in_view = repeated })
    }

    expect ann.open_tab("/commands/1").texts(css(".facts dd")).last() == "1 slot"
  })
}

test "so does one that an earlier release saved three times" {
  var db = State {}
  db.commands.put(1, waiting(1, ["a 10", "b 20", "a 10", "a 10"]))
  file = commands.one(fake_user("ann"), db, 1)
  expect file.details.in_view == ["a 10", "b 20"] and file.command.request.tick_count() == 2
}

test "a form holds up to 100 different ticks" {
  expect EnteredTicks.of(List.filled_by(100, at => "{at}")) is not none
  expect EnteredTicks.of(List.filled_by(101, at => "{at}")) is none
}

test "too many ticks get the same message in a form and in a command, and it gives the limit" {
  too_many = json.encode(List.filled_by(most_ticks + 1, at => "{at}"))
  message = "Tick up to {most_ticks} slots."
  expect json.decode<EnteredTicks>(too_many) fails e and e.reason == message
  expect json.decode<TickedSlots>(too_many) fails e and e.reason == message
}

test "a direct call may tick 100 slots twice each, but not 101" {
  play(() => {
    (cora, ann) = (network(), joined("ann"))
    series = Series { ..ten_minutes_from("10:00"), count: 92, minutes_apart: 10 }
    cora.send(Server.slots.add(cora.send(Server.stations.add("Inuvik")), series))
    ids = cora.send(Server.board.current()).slots.map(slot => slot.id)
    expect ids.size == 101

    // No `Details` can hold that many, so this call is written out.
    fields = `"satellite":"TERN","date":"2027-03-01","clock":"18:00"`
    refusal =
      ann.post("/_calls/commands/add", "\{\"details\":\{{fields},\"in_view\":{json.encode(ids)}}}")
    expect refusal.status() == 400 and refusal.contains("Tick up to 100 slots.")

    twice = Details {
      satellite: "TERN",
      date: monday,
      clock: clock("18:00"),
      in_view: ids[..100] + ids[..100],
    }

    id = ann.send(Server.commands.add(none, twice))
    expect id == 1 and ann.send(Server.commands.one(id)).command.request.in_view == ids[..100]
  })
}
