// Entering a command through the page.
import test_tabs { BrowserTab, css, role }
import server/scenarios { TestClient, becomes_true, wait }
import ./account { joined }
import ./helpers { enter, network, reserved_slots, standings }
import ./main { play }

with scenarios, test_tabs

// Fills in the form for a new command. A slot is named as in "Kiruna 10:00".
fn filled_form(operator: TestClient, deadline: Str, ticks: [Str]) -> BrowserTab {
  tab = operator.open_tab("/new")
  tab.type("Satellite", "PETREL")
  tab.type("Deadline time (UTC)", deadline)
  for name in ticks {
    tab.click(role(:checkbox, name.replace(" ", " A1 at Mon 1 Mar ")))
  }

  tab
}

test "an operator ticks slots, is proposed a shared backup, and reserves it" {
  play(() => {
    (cora, ann) = (network(), joined("ann"))
    _ = enter(cora, "Kiruna 10:00", "Svalbard 12:00")
    tab = filled_form(ann, "13:05", [
      "Kiruna 10:00", "Troll 10:30", "Awarua 11:00", "Svalbard 12:00",
    ])
    expect tab.texts(css(".tick b")).map(it => Text(it.first_bytes(5)))
      == ["11:00", "10:00", "11:30", "12:30", "12:00", "10:30"]
    expect tab.texts(css(".held-main, .held-backup")) == ["Main of #1", "Backup of #1"]
    expect tab.texts(css(".proposal .place")) == ["Troll A1", "Svalbard A1"]
    expect tab.texts(css(".proposal .hours"))
      == ["10:30–10:40 UTC, Mon 1 Mar", "12:00–12:10 UTC, Mon 1 Mar"]
    expect tab.is_visible("Shared with #1 TERN")
    expect tab.is_visible("The backup ends 55 min before the deadline.")

    tab.click("Reserve both slots")
    expect reserved_slots(ann)[1] == "#2 Troll 10:30, Svalbard 12:00"
  })
}

test "an operator picks another pair, which is reserved once whatever the network does" {
  play(() => {
    (_, ann) = (network(), joined("ann"))
    tab = filled_form(ann, "18:00", [
      "Kiruna 10:00", "Troll 10:30", "Awarua 11:00", "Svalbard 12:00",
    ])
    tab.click("Choose from 6 possible pairs")
    tab.type("Main slot", "Troll A1 at Mon 1 Mar 10:30")
    tab.type("Backup", "Svalbard A1 at Mon 1 Mar 12:00")
    tab.set_network(each(:ok, :lost_request(1), :lost_reply(1)))
    tab.click("Reserve both slots")
    wait(45s)
    expect reserved_slots(ann) == ["#1 Troll 10:30, Svalbard 12:00"]
  })
}

test "an operator who is overtaken is told why, and is proposed what's left" {
  play(() => {
    (cora, ann) = (network(), joined("ann"))
    tab = filled_form(ann, "18:00", ["Troll 10:30", "Awarua 11:00", "Svalbard 12:00"])
    tab.set_network(:late_request(2s))
    tab.click("Reserve both slots")
    _ = enter(cora, "Kiruna 10:00", "Troll 10:30")
    expect becomes_true(10s, () => tab.screen().contains("is the backup of #1 TERN, so it can't"))
    expect becomes_true(
      10s,
      () => tab.texts(css(".proposal .place")) == ["Awarua A1", "Svalbard A1"],
    )
    expect tab.value("Satellite") == "PETREL" and standings(ann).size == 1
  })
}

test "with no pair, the page says what's in the way, and the command can wait without slots" {
  play(() => {
    (cora, ann) = (network(), joined("ann"))
    _ = enter(cora, "Kiruna 10:00", "Svalbard 12:00")
    tab = filled_form(ann, "18:00", ["Kiruna 10:00", "Troll 10:30"])
    expect tab.texts(css(".obstacles li"))
      == ["Kiruna A1 at Mon 1 Mar 10:00 is the main slot of #1 TERN."]
    tab.click("Save without slots")
    expect standings(ann) == [:covered, :needs_slots]
  })
}
