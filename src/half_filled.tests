// A command's form comes back as it was left.
import random { Rng }
import test_tabs { BrowserTab, TabStorageArea, css }
import time
import server/scenarios { TestClient, becomes_true, wait }
import ./account { joined, sign_in_by_form }
import ./helpers {
  box_for, clock, edit_command, enter_holding, filled_form, monday, network, reserved_slots,
  station_id, ten_minutes_from, wait_until,
}
import ./main { play }
import ./slots { Series }
import ./commands

with scenarios, test_tabs

// The usual network, where Troll also has Tuesday 11:00. Returns Cora and Ann.
fn two_days() -> (TestClient, TestClient) {
  cora = network()
  tuesday = Series { ..ten_minutes_from("11:00"), date: time.Date { ..monday, day: 2 } }
  cora.send(Server.slots.add(station_id(cora, "Troll"), tuesday))
  (cora, joined("ann"))
}

// A saved time is shown with its seconds.
fn typed(tab: BrowserTab) -> List<Text> {
  ["Satellite", "Deadline date (UTC)", "Deadline time (UTC)", "Maneuver notes"].map(
    it => tab.value(it).replace(":00:00", ":00")
  )
}

fn ticked(tab: BrowserTab) -> List<Text> { tab.texts(css(".tick:has(input:checked) b")) }

fn proposed(tab: BrowserTab) -> List<Text> {
  tab.texts(css(".proposal .hours")).map(it => Text(it.first_bytes(5)))
}

fn expect_blank(tab: BrowserTab) {
  expect typed(tab) == ["", "2027-03-01", "", ""] and ticked(tab).is_empty()
  expect not tab.screen().contains("PETREL") and not tab.screen().contains("CDM-4471")
}

type Return = reload | back

fn leave_and_return(tab: BrowserTab, way: Return, away: Duration = 1s) {
  if way is :back { tab.click("Stations") }
  wait(away)
  if way is :back { tab.back() } else { tab.reload() }
  wait(1s)
}

test "ticks come back after a reload, or a look at another screen" {
  play(() => {
    tab = filled_form(network(), ["Kiruna 10:00", "Troll 10:30"])
    if each(true, false) {
      tab.reload()
    } else {
      tab.click("Stations")
      tab.back()
    }

    expect tab.value("Satellite") == "PETREL"
    expect tab.texts(css(".proposal .place")) == ["Kiruna A1", "Troll A1"]
  })
}

test "a new command comes back with a tick that's over 12 hours away" {
  play(() => {
    tab = filled_form(
      two_days().1,
      ["Kiruna 10:00", "Troll Tue 2 Mar 11:00"],
      date: "2027-03-02",
      notes: "CDM-4471",
    )
    leave_and_return(tab, each(Return.all))
    expect typed(tab) == ["PETREL", "2027-03-02", "18:00", "CDM-4471"]
    expect ticked(tab) == ["10:00–10:10", "11:00–11:10"] and proposed(tab) == ["10:00", "11:00"]
  })
}

fn with_a_picked_pair(operator: TestClient) -> BrowserTab {
  ticks = ["Kiruna 10:00", "Svalbard 12:00", "Svalbard 13:00"]
  tab = filled_form(operator, ticks, date: "2027-03-01", notes: "CDM-4471")
  tab.click("Choose from 2 possible pairs")
  tab.type("Backup", "Svalbard A1 at Mon 1 Mar 13:00")
  tab
}

test "a new command comes back with its picked pair, and once it's saved the next form is blank" {
  play(() => {
    (_, ann) = two_days()
    tab = with_a_picked_pair(ann)
    leave_and_return(tab, each(Return.all))
    expect typed(tab) == ["PETREL", "2027-03-01", "18:00", "CDM-4471"]
    expect ticked(tab).size == 3 and proposed(tab) == ["10:00", "13:00"]

    tab.click("Reserve both slots")
    expect tab.address() == "/commands/1"
      and reserved_slots(ann) == ["#1 Kiruna 10:00, Svalbard 13:00"]
    if each(true, false) {
      tab.back()
    } else {
      tab.click("Book")
      tab.click("New command")
    }

    expect_blank(tab)
    tab.reload()
    expect_blank(tab)
  })
}

test "a picked pair that's taken gives way to the best one left, before a reload and after it" {
  play(() => {
    (_, ann, bo) = (network(), joined("ann"), joined("bo"))
    tab = with_a_picked_pair(ann)
    enter_holding(bo, "Svalbard 13:00", "Troll 14:00")
    warning = "The pair that you picked is no longer on offer. This is the best one left."
    expect becomes_true(5s, () => tab.is_visible(warning)) and proposed(tab) == ["10:00", "12:00"]
    leave_and_return(tab, :reload)
    expect tab.is_visible(warning) and proposed(tab) == ["10:00", "12:00"]
    tab.click("Reserve both slots")
    expect reserved_slots(ann)[1] == "#2 Kiruna 10:00, Svalbard 12:00"
  })
}

test "a new command that's discarded doesn't come back" {
  play(() => {
    (_, ann) = (network(), joined("ann"))
    tab = filled_form(ann, ["Kiruna 10:00"])
    leave_and_return(tab, :reload)
    tab.click("Discard")
    expect_blank(tab)
    leave_and_return(tab, :reload)
    expect_blank(tab)
  })
}

test "a new command comes back after one of its ticked slots has begun" {
  play(() => {
    (_, ann) = two_days()
    wait_until(ann, "09:58")
    ticks = ["Kiruna 10:00", "Troll 10:30", "Svalbard 13:00"]
    tab = filled_form(ann, ticks, date: "2027-03-01", notes: "CDM-4471")
    leave_and_return(tab, each(Return.all), away: 3m)
    expect typed(tab) == ["PETREL", "2027-03-01", "18:00", "CDM-4471"]
    expect ticked(tab).size == 3 and proposed(tab) == ["10:30", "13:00"]
  })
}

test "nobody else who signs in on that browser sees a half-filled command" {
  play(() => {
    (_, ann) = two_days()
    _ = joined("bo")
    tab = with_a_picked_pair(ann)
    if each(true, false) {
      tab.click("Sign out")
    } else {
      expect ann.post("/_calls/sign_out", "").status() == 204
      expect becomes_true(1m, () => tab.is_visible("Your session has ended."))
    }

    sign_in_by_form(tab, "bo", "a-password")
    tab.visit("/new")
    expect_blank(tab)
    for area in TabStorageArea.all {
      expect tab.stored_keys(area).all(key => tab.stored(area, key)?.contains("CDM-4471") != true)
    }
  })
}

test "after midnight, a half-filled command is offered, and comes back with its own date" {
  play(() => {
    (_, ann) = two_days()
    wait_until(ann, "23:58")
    tab = filled_form(ann, [], date: "2027-03-01", notes: "CDM-4471")
    leave_and_return(tab, each(Return.all), away: 3m)
    tab.click("Continue here")
    expect typed(tab) == ["PETREL", "2027-03-01", "18:00", "CDM-4471"]
  })
}

test "a new command whose reply was lost isn't put back in the form, to be entered twice" {
  play(() => {
    (_, ann) = two_days()
    tab = with_a_picked_pair(ann)
    tab.set_network(:late_reply(5s))
    tab.click("Reserve both slots")
    leave_and_return(tab, :reload, away: 0s)
    expect becomes_true(15s, () => tab.is_visible("It was saved"))
    expect tab.value("Satellite") == "" and reserved_slots(ann).size == 1
  })
}

test "an edit that's saved or cancelled doesn't come back as unsaved" {
  (button, notes) = each(("Save", "Burn early"), ("Cancel", ""))
  play(() => {
    (_, ann) = two_days()
    enter_holding(ann, "Kiruna 10:00", "Svalbard 12:00")
    tab = ann.open_tab("/commands/1/edit")
    tab.type("Maneuver notes", "Burn early")
    tab.reload()
    expect tab.is_visible("Discard")
    tab.click(button)
    tab.click("Edit")
    expect tab.value("Maneuver notes") == notes and not tab.is_visible("Discard")
  })
}

test "an edit comes back with someone else's change to another field, and saving keeps both" {
  play(() => {
    (cora, ann) = (network(), joined("ann"))
    enter_holding(ann, "Kiruna 10:00", "Svalbard 12:00")
    tab = ann.open_tab("/commands/1/edit")
    tab.type("Maneuver notes", "Burn early")
    tab.click("Book")
    edit_command(cora, 1, it => { it.clock = clock("17:00") })
    tab.back()
    expect becomes_true(5s, () => typed(tab) == ["TERN", "2027-03-01", "17:00", "Burn early"])
    tab.click("Save")
    saved = ann.send(Server.commands.one(1)).details
    expect saved.notes == "Burn early" and saved.clock == clock("17:00")
  })
}

const boxes: [Str] = [
  "Kiruna 10:00",
  "Troll 10:30",
  "Svalbard 12:00",
  "Svalbard 13:00",
  "Troll 14:00",
  "Troll Tue 2 Mar 11:00",
]

fn fill_in_something(tab: BrowserTab, edit rng: Rng) {
  match rng.below(9) {
    0 => tab.type("Satellite", ["PETREL", "SKUA", ""][rng.below(3)])
    1 => tab.type("Deadline date (UTC)", ["2027-03-01", "2027-03-02"][rng.below(2)])
    2 => tab.type("Deadline time (UTC)", ["18:00", "13:30", "18:"][rng.below(3)])
    3 => tab.type("Maneuver notes", "CDM-{rng.below(9_999)}")
    4 | 5 if tab.count(css(".proposal summary")) == 1 => {
      if tab.count(css(".proposal details[open]")) == 0 { tab.click(css(".proposal summary")) }
      backups = tab.texts(css(".alternatives label:last-child option"))
      tab.type(css(".alternatives label:last-child select"), backups[rng.below(backups.size)])
    }
    else => {
      box = box_for(boxes[rng.below(boxes.size)])
      if tab.count(box) == 1 { tab.click(box) }
    }
  }
}

test "whatever is filled in, a command's form comes back just as it was" {
  set_time_limit(2m)
  (address, seed) = (each("/new", "/commands/1/edit"), each(0..12))
  play(() => {
    (_, ann) = two_days()
    enter_holding(ann, "Awarua 11:00", "Kiruna 12:30")
    wait_until(ann, "09:57")
    var rng = random.new(seed)
    tab = ann.open_tab(address)
    tab.type("Deadline time (UTC)", "18:30")
    for _ in 0..3 {
      for _ in 0..8 { fill_in_something(tab, edit rng) }
      wait(1m)
      left = (typed(tab), ticked(tab), proposed(tab))
      leave_and_return(tab, Return.all[rng.below(2)])
      expect (typed(tab), ticked(tab), proposed(tab)) == left
    }
  })
}
