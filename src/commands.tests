// Entering and looking after a command, through the page.
import test_tabs { css }
import server/scenarios { becomes_true, wait }
import ./account { joined }
import ./helpers {
  add_station, box_for, clock, edit_command, enter, enter_holding, notices_shown, slot_id,
  filled_form, mark_down, network, reserved_slots, standings,
}
import ./main { play }

with scenarios, test_tabs

test "an operator ticks slots, is proposed a shared backup, and reserves it" {
  play(() => {
    (cora, ann) = (network(), joined("ann"))
    _ = enter(cora, "Kiruna 10:00", "Svalbard 12:00")
    tab = filled_form(
      ann,
      ["Kiruna 10:00", "Troll 10:30", "Awarua 11:00", "Svalbard 12:00"],
      due: "13:05",
    )
    expect tab.texts(css(".tick b")).map(it => Text(it.first_bytes(5)))
      == ["11:00", "10:00", "11:30", "12:30", "12:00", "10:30"]
    expect tab.texts(css(".held-main, .held-backup")) == ["Main of #1", "Backup of #1"]
    expect tab.texts(css(".proposal .place")) == ["Troll A1", "Svalbard A1"]
    expect tab.texts(css(".proposal .hours"))
      == ["10:30–10:40 UTC, Mon 1 Mar", "12:00–12:10 UTC, Mon 1 Mar"]
    expect tab.is_visible("Shared with #1 TERN")
    expect tab.is_visible("The backup ends 55 min before the deadline.")

    tab.click("Reserve both slots")
    expect reserved_slots(ann)[1] == "#2 Troll 10:30, Svalbard 12:00"
  })
}

test "an operator picks another pair, which is reserved once whatever the network does" {
  play(() => {
    (_, ann) = (network(), joined("ann"))
    tab = filled_form(ann, ["Kiruna 10:00", "Troll 10:30", "Awarua 11:00", "Svalbard 12:00"])
    tab.click("Choose from 6 possible pairs")
    tab.type("Main slot", "Troll A1 at Mon 1 Mar 10:30")
    tab.type("Backup", "Svalbard A1 at Mon 1 Mar 12:00")
    tab.set_network(each(:ok, :lost_request(1), :lost_reply(1)))
    tab.click("Reserve both slots")
    wait(45s)
    expect reserved_slots(ann) == ["#1 Troll 10:30, Svalbard 12:00"]
  })
}

test "an operator who is overtaken is told why, and is proposed what's left" {
  play(() => {
    (cora, ann) = (network(), joined("ann"))
    tab = filled_form(ann, ["Troll 10:30", "Awarua 11:00", "Svalbard 12:00"])
    tab.set_network(:late_request(2s))
    tab.click("Reserve both slots")
    _ = enter(cora, "Kiruna 10:00", "Troll 10:30")
    expect becomes_true(10s, () => tab.screen().contains("is the backup of #1 TERN, so it can't"))
    expect becomes_true(
      10s,
      () => tab.texts(css(".proposal .place")) == ["Awarua A1", "Svalbard A1"],
    )
    expect tab.value("Satellite") == "PETREL" and standings(ann).size == 1
  })
}

test "with no pair, the page says what's in the way, and the command can wait without slots" {
  play(() => {
    (cora, ann) = (network(), joined("ann"))
    _ = enter(cora, "Kiruna 10:00", "Svalbard 12:00")
    tab = filled_form(ann, ["Kiruna 10:00", "Troll 10:30"])
    expect tab.texts(css(".obstacles li"))
      == ["Kiruna A1 at Mon 1 Mar 10:00 is the main slot of #1 TERN."]
    tab.click("Save without slots")
    expect standings(ann) == [:covered, :needs_slots]
  })
}

test "a waiting command gets more ticks and its slots, and then gives them up" {
  play(() => {
    (_, ann) = (network(), joined("ann"))
    tab = filled_form(ann, ["Kiruna 10:00"])
    tab.click("Save without slots")
    expect tab.is_visible("Needs slots")
    expect tab.texts(css(".facts dd")) == ["Mon 1 Mar 18:00 UTC", "9 h 0 min left", "ann", "1 slot"]

    tab.click("Tick other slots")
    tab.click(box_for("Troll 10:30"))
    tab.click(box_for("Troll 14:00"))
    tab.click("Save")
    tab.click("Reserve both slots")
    expect tab.texts(css(".advice")) == ["Send it from Kiruna A1 at Mon 1 Mar 10:00."]

    tab.click("Change slots")
    tab.click("Move to these slots")
    expect reserved_slots(ann) == ["#1 Kiruna 10:00, Troll 14:00"]

    tab.click("Release slots")
    tab.click("Release")
    expect standings(ann) == [:needs_slots]
    tab.click("Withdraw")
    tab.click("Withdraw it")
    expect tab.address() == "/" and standings(ann).is_empty()
  })
}

test "an operator's screen follows an outage, and they send the command in its backup" {
  play(() => {
    (cora, ann) = (network(), joined("ann"))
    add_station(cora, "Inuvik", ["09:02"])
    add_station(cora, "Dongara", ["09:12"])
    tab = ann.open_tab("/commands/{enter(ann, "Inuvik 09:02", "Dongara 09:12")}")
    mark_down(cora, "Inuvik")
    expect becomes_true(5s, () => tab.is_visible("On backup"))
    expect tab.texts(css(".advice"))
      == ["Its main slot is lost to an outage. Send it from Dongara A1 at Mon 1 Mar 09:12."]
    expect tab.is_visible("Needed by this command") and not tab.is_visible("Sent in the backup")

    wait(13m)
    tab.click("Sent in the backup")
    tab.click("Mark as sent")
    expect tab.texts(css(".advice")) == ["It was sent from Dongara A1 at Mon 1 Mar 09:12."]
  })
}

test "an operator whose shared backup comes into use is proposed another" {
  play(() => {
    (cora, ann) = (network(), joined("ann"))
    _ = enter(cora, "Kiruna 10:00", "Svalbard 12:00")
    id = enter(ann, "Awarua 11:00", "Svalbard 12:00")
    mark_down(cora, "Kiruna")
    tab = ann.open_tab("/commands/{id}")
    expect tab.texts(css(".advice"))
      == ["Send it from Awarua A1 at Mon 1 Mar 11:00. Its backup has gone to #1 TERN."]
    expect tab.is_visible("Gone to #1 TERN")
    tab.click("Move to these slots")
    expect reserved_slots(ann)[1] == "#2 Awarua 11:00, Svalbard 13:00" and tab.is_visible("Covered")

    tab.visit("/commands/1")
    expect tab.is_visible("On backup") and tab.count(css("main button")) == 0
  })
}

test "an outage takes a shared backup from a command that wasn't reported, and both are told" {
  play(() => {
    (cora, ann) = (network(), joined("ann"))
    missed = enter(ann, "Kiruna 10:00", "Svalbard 12:00")
    lost = enter(ann, "Awarua 11:00", "Svalbard 12:00")
    wait(70m)
    (first, second) = (ann.open_tab("/commands/{missed}"), ann.open_tab("/commands/{lost}"))
    gone_by = "Its main slot has gone by, and it isn't marked as sent."
    expect first.texts(css(".advice")) == ["{gone_by} Send it from Svalbard A1 at Mon 1 Mar 12:00."]
    expect first.texts(css("hgroup .badge")) == ["On backup"]
    expect second.texts(css("hgroup .badge")) == ["No backup"]

    mark_down(cora, "Awarua")
    expect becomes_true(5s, () => first.texts(css("hgroup .badge")) == ["Stranded"])
    expect first.texts(css(".advice"))
      == ["{gone_by} Its backup has gone to #2 TERN. It needs new slots."]
    expect becomes_true(5s, () => second.texts(css("hgroup .badge")) == ["On backup"])
    expect second.texts(css(".advice"))
      == ["Its main slot is lost to an outage. Send it from Svalbard A1 at Mon 1 Mar 12:00."]
  })
}

test "an open page follows a coordinator's edit to the deadline and ticks, which leaves no notice" {
  play(() => {
    (cora, ann) = (network(), joined("ann"))
    enter_holding(ann, "Kiruna 10:00", "Svalbard 12:00")
    tab = ann.open_tab("/commands/1")
    edit_command(cora, 1, it => {
      it.clock = clock("17:00")
      it.in_view.push(slot_id(cora, "Troll 14:00"))
    })

    expect becomes_true(
      5s,
      () => tab.texts(css(".facts dd"))
        == ["Mon 1 Mar 17:00 UTC", "8 h 0 min left", "ann", "3 slots"],
    )
    expect tab.count(css(".notice")) == 0 and notices_shown(ann).is_empty()
  })
}

test "maneuver notes are shown to their operator and a coordinator, and to nobody else" {
  play(() => {
    (cora, ann) = (network(), joined("ann"))
    tab = filled_form(ann, [], notes: "Burn 4 cm/s")
    tab.click("Save without slots")
    expect tab.is_visible("Burn 4 cm/s") and cora.open_tab("/commands/1").is_visible("Burn 4 cm/s")
    expect joined("bo").send(Server.commands.one(1)).details.notes == ""
  })
}
