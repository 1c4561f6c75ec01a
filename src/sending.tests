import test_tabs { css }
import server/scenarios { TestClient, wait }
import ./account { joined }
import ./commands
import ./helpers {
  changing_since, enter, enter_holding, mark_down, network, seen_version, shared_backup, slot_hours,
  standings, wait_until,
}
import ./main { play }

with scenarios

fn send(client: TestClient, id: Int, via: Via) {
  client.send(Server.sending.mark_sent(seen_version(client, id), via))
}

test "a command is sent once its slot has begun, which frees its backup and is final" {
  play(() => {
    (_, ann, bo) = (network(), joined("ann"), joined("bo"))
    id = enter(ann, "Kiruna 10:00", "Svalbard 12:00")
    expect send(ann, id, :main) fails e and e.message == "That slot hasn't begun yet."
    wait(1h)
    expect send(bo, id, :main) fails e and e.kind is :forbidden
    send(ann, id, :main)
    _ = enter(bo, "Svalbard 12:00", "Troll 14:00")
    expect standings(ann) == [:sent, :covered]
    expect ann.send(Server.commands.withdraw(seen_version(ann, id))) fails e
      and e.message == "That command has already been sent."
  })
}

test "of two commands that missed their main slots, only the first goes in the shared backup" {
  play(() => {
    (_, ann) = (network(), joined("ann"))
    second = enter(ann, "Troll 10:30", "Awarua 11:00")
    first = enter(ann, "Kiruna 10:00", "Awarua 11:00")
    wait(2h)
    expect send(ann, second, :backup) fails e and e.message == "That backup went to #2 TERN."
    send(ann, first, :backup)
    wait(25h)
    expect send(ann, second, :backup) fails e and e.message == "That backup went to #2 TERN."
    expect standings(ann) == [:overdue, :sent]
    ann.send(Server.commands.withdraw(seen_version(ann, second)))
    expect standings(ann).is_empty()
  })
}

test "a backup that carried another command isn't shown as its own a day later" with test_tabs {
  play(() => {
    (_, ann) = (network(), joined("ann"))
    second = enter(ann, "Troll 10:30", "Awarua 11:00")
    first = enter(ann, "Kiruna 10:00", "Awarua 11:00")
    wait(2h)
    send(ann, first, :backup)
    wait(25h)
    tab = ann.open_tab("/commands/{second}")
    expect tab.is_visible("Gone to #2 TERN") and not tab.is_visible("Sent in the backup")
  })
}

test "a slot and its sent command are shown for a day, and an unsent command stays" {
  play(() => {
    cora = network()
    sent = enter(cora, "Kiruna 10:00", "Svalbard 12:00")
    _ = enter(cora, "Troll 10:30", "Svalbard 12:00")
    wait(1h)
    send(cora, sent, :main)
    wait(24h)
    expect standings(cora) == [:sent, :overdue] and slot_hours(cora)[0] == "10:00–10:10"
    wait(1m)
    expect standings(cora) == [:overdue] and slot_hours(cora)[0] == "10:30–10:40"
    wait(24h)
    expect standings(cora) == [:overdue] and slot_hours(cora).is_empty()
  })
}

test "only a coordinator marks a command as sent where the station was down throughout"
    with test_tabs {
  play(() => {
    (cora, ann, _) = shared_backup()
    mark_down(cora, "Kiruna")
    for now in ["10:05", "10:15"] {
      wait_until(ann, now)
      expect send(ann, 1, :main) fails e and e.kind is :forbidden
      expect standings(ann) == [:on_backup, :no_backup]
      tab = ann.open_tab("/commands/1")
      expect not tab.is_visible("Sent in the main slot")
      expect tab.texts(css(".ask")) == [
        "Kiruna was down throughout the main slot. If the command did go up in it, ask a coordinator to mark it as sent.",
      ]
    }

    tab = cora.open_tab("/commands/1")
    tab.click("Sent in the main slot")
    expect tab.is_visible(
      "Kiruna was down throughout that slot. This frees its other slot, and can't be undone."
    )
    tab.click("Mark as sent")
    expect standings(ann) == [:sent, :covered]
  })
}

test "an operator is told that the station was down for part of the slot, and may go ahead"
    with test_tabs {
  play(() => {
    (cora, ann, _) = shared_backup()
    wait_until(ann, "10:04")
    mark_down(cora, "Kiruna")
    wait_until(ann, "10:15")
    tab = ann.open_tab("/commands/1")
    tab.click("Sent in the main slot")
    expect tab.is_visible(
      "Kiruna was down for part of that slot. This frees its other slot, and can't be undone."
    )
    tab.click("Mark as sent")
    expect standings(ann) == [:sent, :covered]
  })
}

test "an operator can't mark a command as sent in a backup that was down throughout"
    with test_tabs {
  play(() => {
    (cora, ann, _) = shared_backup()
    mark_down(cora, "Svalbard")
    wait_until(ann, "12:00")
    expect send(ann, 1, :backup) fails e
      and e.message
        == "Svalbard was down throughout that slot, so only a coordinator can mark a command as sent in it."
    tab = ann.open_tab("/commands/1")
    expect tab.is_visible("Sent in the main slot") and not tab.is_visible("Sent in the backup")
    expect tab.texts(css(".ask"))[0].starts_with("Svalbard was down throughout the backup.")
    send(cora, 1, :backup)
    expect standings(ann) == [:sent, :stranded]
  })
}

test "an answer is refused if the question didn't tell of an outage" with test_tabs {
  play(() => {
    (cora, ann, _) = shared_backup()
    wait_until(ann, "10:04")
    tab = ann.open_tab("/commands/1")
    tab.click("Sent in the main slot")
    expect tab.is_visible("This frees its other slot, and can't be undone.")
    mark_down(cora, "Kiruna")
    tab.click("Mark as sent")
    expect tab.screen().contains("Kiruna's outages have changed, so nothing was saved.")
    expect standings(ann) == [:on_backup, :no_backup]

    tab.click("Sent in the main slot")
    expect tab.screen().contains("Kiruna was down for part of that slot.")
    tab.click("Mark as sent")
    expect standings(ann) == [:sent, :covered]
  })
}

test "once an outage is dated from the slot's start, an operator's old screen is refused"
    with test_tabs {
  play(() => {
    (cora, ann, _) = shared_backup()
    wait_until(ann, "10:04")
    mark_down(cora, "Kiruna")
    wait_until(ann, "10:15")
    tab = ann.open_tab("/commands/1")
    tab.click("Sent in the main slot")
    cora.send(changing_since(cora, "Kiruna", "10:00"))
    tab.click("Mark as sent")
    expect tab.screen().contains("so only a coordinator can mark a command as sent in it.")
    expect standings(ann) == [:on_backup, :no_backup]
  })
}

test "a command can still be marked as sent in its backup after its deadline" with test_tabs {
  play(() => {
    (_, ann) = (network(), joined("ann"))
    enter_holding(ann, "Kiruna 10:00", "Svalbard 12:00")
    wait_until(ann, "18:30")
    tab = ann.open_tab("/commands/1")
    expect tab.texts(css("hgroup .badge")) == ["Deadline passed"]
    tab.click("Sent in the backup")
    tab.click("Mark as sent")
    expect tab.texts(css(".advice")) == ["It was sent from Svalbard A1 at Mon 1 Mar 12:00."]
  })
}
