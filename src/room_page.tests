// Making room, as the command's page shows it.
import calls { Edit }
import test_tabs { BrowserTab, css }
import server/scenarios { TestClient, becomes_true, wait }
import ./account { joined, signed_in }
import ./commands { Details }
import ./helpers {
  clock, monday, ten_minutes_from, enter_holding, enter_waiting, in_the_way, mark_down, mark_up,
  network, on_a_shared_backup, release, reserved_slots, standings, wait_until,
}
import ./main { play }
import ./reservations { Choice }
import ./slots { Series }
import ./stations
import ./board

with scenarios, test_tabs

fn cells(tab: BrowserTab) -> List<Text> { tab.texts(css("dialog .cell > *")) }

fn is_offered(client: TestClient, id: Int) -> Bool {
  tab = client.open_tab("/commands/{id}")
  has_button = tab.is_visible("Make room")
  tab.close()
  has_button
}

test "an operator is shown the plan and told to ask a coordinator, who applies it" {
  play(() => {
    (cora, ann, bo) = in_the_way()
    was = ann.send(Server.commands.one(1)).details
    _ = ann.send(Server.commands.update(1, Edit.of(was, Details { ..was, notes: "Burn early" })))
    (bos, coras) = (bo.open_tab("/commands/2"), cora.open_tab("/commands/2"))
    for tab in [bos, coras] {
      tab.click("Make room")
      expect cells(tab) == [
        "#2 TERN", "bo",
        "None",
        "Main: Kiruna A1 at Mon 1 Mar 10:00", "Backup: Svalbard A1 at Mon 1 Mar 12:00",
        "#1 TERN", "ann",
        "Main: Kiruna A1 at Mon 1 Mar 10:00", "Backup: Svalbard A1 at Mon 1 Mar 12:00",
        "Main: Troll A1 at Mon 1 Mar 10:30", "Backup: Svalbard A1 at Mon 1 Mar 12:00",
      ]
      expect not tab.screen().contains("Burn early")
    }

    expect bos.texts(css("dialog button")) == ["Close"]
    expect bos.texts(css("dialog .alert"))
      == ["It moves another operator's command, so ask a coordinator to apply it."]
    expect coras.count(css("dialog .alert")) == 0 and standings(cora) == [:covered, :needs_slots]

    coras.click("Apply this plan")
    expect coras.count(css("dialog")) == 0 and coras.texts(css("hgroup .badge")) == ["Covered"]
    expect coras.texts(css(".notice p")) == [
      "cora changed the slots of #2 TERN on Mon 1 Mar at 09:00, to make room for it. "
        + "It now has Kiruna A1 at Mon 1 Mar 10:00, with Svalbard A1 at Mon 1 Mar 12:00 as its backup. "
        + "It had no slots before.",
    ]
    expect ann.open_tab("/").texts(css(".notice p")) == [
      "cora changed the slots of #1 TERN on Mon 1 Mar at 09:00, to make room for #2. "
        + "It now has Troll A1 at Mon 1 Mar 10:30, with Svalbard A1 at Mon 1 Mar 12:00 as its backup. "
        + "It had Kiruna A1 at Mon 1 Mar 10:00, with Svalbard A1 at Mon 1 Mar 12:00 as its backup.",
    ]
  })
}

test "a refused plan stays on the screen with the reason, and asking again finds none" {
  play(() => {
    (cora, _, _) = in_the_way()
    tab = cora.open_tab("/commands/2")
    tab.click("Make room")
    shown = cells(tab)
    mark_down(cora, "Troll")
    tab.click("Apply this plan")
    expect tab.screen().contains(
      "Nothing was moved. For #1 TERN, Troll A1 at Mon 1 Mar 10:30 is at a station that's down."
    )
    expect cells(tab) == shown and standings(cora) == [:covered, :needs_slots]

    tab.click("Close")
    tab.click("Make room")
    expect tab.texts(css(".verdict")) == ["Moving up to three commands won't help."]
    expect tab.texts(css("dialog button")) == ["Close"]
  })
}

test "a plan whose command has become Covered stays on the screen, which says why it's refused" {
  play(() => {
    (cora, _) = on_a_shared_backup()
    tab = cora.open_tab("/commands/1")
    tab.click("Make room")
    mark_up(cora, "Kiruna")
    expect becomes_true(5s, () => tab.texts(css("hgroup .badge")) == ["Covered"])
    wait(1s)
    tab.click("Apply this plan")
    expect tab.screen()
      .contains("Nothing was moved. #1 TERN is Covered now, so it no longer needs room.")
    expect reserved_slots(cora)
      == ["#1 Kiruna 10:00, Svalbard 12:00", "#2 Troll 10:30, Svalbard 12:00"]
  })
}

test "a plan stays on the screen when a pair comes on offer, and can still be applied" {
  play(() => {
    (_, ann) = (network(), joined("ann"))
    enter_holding(ann, "Kiruna 10:00", "Svalbard 12:00", also: ["Troll 10:30"])
    enter_holding(ann, "Awarua 11:00", "Troll 14:00")
    enter_waiting(ann, ["Kiruna 10:00", "Awarua 11:00", "Svalbard 12:00"])
    tab = ann.open_tab("/commands/3")
    tab.click("Make room")
    release(ann, 2)
    expect becomes_true(5s, () => tab.count(css(".proposal .pair")) == 1)
    wait(1s)
    tab.click("Apply this plan")
    expect reserved_slots(ann)
      == ["#1 Troll 10:30, Svalbard 12:00", "#3 Kiruna 10:00, Svalbard 12:00"]
  })
}

test "it's offered just for a command that lacks a slot and has no pair on offer" {
  play(() => {
    (cora, ann) = (network(), joined("ann"))
    enter_holding(ann, "Kiruna 10:00", "Svalbard 12:00")
    enter_holding(ann, "Troll 10:30", "Svalbard 12:00")
    enter_holding(ann, "Svalbard 13:00", "Troll 14:00")
    enter_waiting(ann, ["Kiruna 10:00", "Svalbard 12:00"])
    enter_waiting(ann, ["Awarua 11:00", "Troll 14:00"])
    mark_down(cora, "Kiruna")
    expect standings(ann) == [:on_backup, :no_backup, :covered, :needs_slots, :needs_slots]
    expect [1, 2, 3, 4, 5].filter(id => is_offered(ann, id)) == [1, 2, 4]
    expect not is_offered(joined("bo"), 4)

    covered = ann.open_tab("/commands/3")
    covered.click("Change slots")
    expect covered.is_visible("Tick other slots") and not covered.is_visible("Make room")

    mark_down(cora, "Troll")
    expect standings(ann)[1] is :stranded and is_offered(ann, 2)
    wait_until(ann, "18:00")
    expect not is_offered(ann, 4)
  })
}

// Each of a hundred slots is the main slot of a command that ticks nearly all of them.
test "a search that gives up says so, and not that there's no plan" {
  set_time_limit(3m)
  play(() => {
    admin = signed_in("admin")
    for at in 0..=10 {
      station_id = admin.send(Server.stations.add("Station {at}"))
      start = if at < 10 { "10:{(2 * at).zero_pad(2)}" } else { "15:00" }
      series = Series { ..ten_minutes_from(start), minutes: 1, count: 10, minutes_apart: 20 }
      admin.send(Server.slots.add(station_id, series))
    }

    ids = admin.send(Server.board.current()).slots.map(slot => slot.id)
    (mains, backups) = (ids[..100], ids[100..])
    blank = Details { satellite: "TERN", date: monday, clock: clock("23:00"), in_view: [] }
    for at, main_id in mains {
      backup_id = backups[at / 10]
      in_view = mains.filter(id => id != mains[(at + 1) % 100]) + [backup_id]
      _ = admin.send(
        Server.commands.add(Choice { main_id, backup_id }, Details { ..blank, in_view })
      )
    }

    id = admin.send(Server.commands.add(none, Details { ..blank, in_view: mains }))
    tab = admin.open_tab("/commands/{id}")
    tab.click("Make room")
    expect tab.texts(css(".verdict")) == [
      "The search gave up, as there are too many ways to move these commands. "
        + "There may still be a plan. Try with fewer ticks, or move commands by hand.",
    ]
  })
}
