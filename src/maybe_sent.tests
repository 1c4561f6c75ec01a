// Taking away a slot in which the command may have gone up.
import test_tabs { BrowserTab, css }
import server/scenarios { TestClient, wait }
import ./account { joined }
import ./helpers {
  changing_since, choice, enter, enter_holding, mark_down, network, notices_shown, plan_for,
  reserved_slots, seen_version, standings, wait_until,
}
import ./main { play }
import ./reservations
import ./room

with scenarios, test_tabs

const kiruna = "Kiruna A1 at Mon 1 Mar 10:00"
const troll = "Troll A1 at Mon 1 Mar 10:30"
const svalbard = "Svalbard A1 at Mon 1 Mar 12:00"
const unmoved = "#1 Kiruna 10:00, Svalbard 12:00"

// Ann's #1 has Kiruna 10:00 and Svalbard 12:00, and ticks every slot. Returns Cora and Ann.
fn one_command() -> (TestClient, TestClient) {
  (cora, ann) = (network(), joined("ann"))
  _ = enter(ann, "Kiruna 10:00", "Svalbard 12:00")
  (cora, ann)
}

// The slots that the question on the screen names.
fn asked_about(tab: BrowserTab) -> List<Str> {
  question = tab.texts(css("dialog:not(.plan)")).join(" ")
  named = [kiruna, troll, svalbard].filter(slot => question.contains(slot))
  expect question.contains("mark it as sent instead") == not named.is_empty()
  named
}

test "a move while the main slot is under way asks first, and cancelling changes nothing" {
  play(() => {
    (cora, ann) = one_command()
    wait_until(cora, "10:02")
    mark_down(cora, "Svalbard")
    tab = cora.open_tab("/commands/1")
    tab.click("Move to these slots")
    expect asked_about(tab) == [kiruna]
    if each(true, false) {
      tab.click("Move it anyway")
      expect reserved_slots(ann) == ["#1 Troll 10:30, Awarua 11:00"]
      expect notices_shown(ann) == ["#1 cora 10:02, had Kiruna 10:00, Svalbard 12:00"]
    } else {
      tab.click("Cancel")
      expect reserved_slots(ann) == [unmoved] and notices_shown(ann).is_empty()
      anns = ann.open_tab("/commands/1")
      anns.click("Sent in the main slot")
      anns.click("Mark as sent")
      expect standings(ann) == [:sent]
    }
  })
}

test "a move or a release that was decided at 09:59 is refused at 10:00" {
  play(() => {
    (cora, ann) = one_command()
    wait_until(cora, "09:59")
    seen = seen_version(cora, 1)
    moving = Server.reservations.reserve(seen, choice(cora, "Troll 10:30", "Awarua 11:00"))
    wait_until(cora, "10:00")
    for client in [cora, ann] {
      for call in [copy moving, Server.reservations.release(seen)] {
        expect client.send(call) fails e
          and e.message
            == "Nothing was changed. {kiruna} has begun. If #1 TERN went up there, mark it as sent instead. Otherwise, reload and try again."
      }
    }

    expect reserved_slots(ann) == [unmoved] and notices_shown(ann).is_empty()
  })
}

test "a move asks nothing before the main slot begins, or if its station was down throughout" {
  is_down = each(false, true)
  play(() => {
    (cora, ann) = one_command()
    mark_down(cora, if is_down { "Kiruna" } else { "Svalbard" })
    wait_until(cora, if is_down { "10:02" } else { "09:59" })
    tab = ann.open_tab("/commands/1")
    tab.click("Move to these slots")
    expect tab.count(css("dialog")) == 0 and standings(ann) == [:covered]
  })
}

test "its own operator is asked too, about each slot that has begun, even once it's over" {
  play(() => {
    (_, ann) = one_command()
    wait_until(ann, "10:15")
    tab = ann.open_tab("/commands/1")
    tab.click("Move to these slots")
    expect asked_about(tab) == [kiruna]
    tab.click("Cancel")
    tab.close()

    wait_until(ann, each("12:05", "18:30"))
    later = ann.open_tab("/commands/1")
    later.click("Release slots")
    expect asked_about(later) == [kiruna, svalbard]
    later.click("Cancel")
    expect reserved_slots(ann) == [unmoved]
    later.click("Release slots")
    later.click("Release")
    expect reserved_slots(ann).is_empty()
  })
}

test "a shared backup is asked about only for the command that has the use of it" {
  play(() => {
    (_, ann, bo) = (network(), joined("ann"), joined("bo"))
    enter_holding(ann, "Kiruna 10:00", "Svalbard 12:00")
    enter_holding(bo, "Troll 10:30", "Svalbard 12:00")
    wait_until(ann, "12:05")
    (anns, bos) = (ann.open_tab("/commands/1"), bo.open_tab("/commands/2"))
    for tab in [anns, bos] { tab.click("Release slots") }
    expect asked_about(anns) == [kiruna, svalbard] and asked_about(bos) == [troll]
  })
}

test "a slot is no longer asked about once its outage is dated from its start" {
  play(() => {
    (cora, ann) = one_command()
    wait_until(cora, "10:04")
    mark_down(cora, "Kiruna")
    wait_until(cora, "10:06")
    tab = ann.open_tab("/commands/1")
    tab.click("Move to these slots")
    expect asked_about(tab) == [kiruna]
    tab.click("Cancel")

    cora.send(changing_since(cora, "Kiruna", "10:00"))
    wait(5s)
    tab.click("Move to these slots")
    expect tab.count(css("dialog")) == 0 and standings(ann) == [:covered]
    expect reserved_slots(ann) == ["#1 Svalbard 12:00, Troll 14:00"]
  })
}

test "withdrawing has just its usual question, even while the main slot is under way" {
  play(() => {
    (_, ann) = (network(), joined("ann"))
    enter_holding(ann, "Kiruna 10:00", "Svalbard 12:00")
    wait_until(ann, "10:02")
    tab = ann.open_tab("/commands/1")
    tab.click("Withdraw")
    expect tab.texts(css("dialog h2, dialog p"))
      == ["Withdraw #1 TERN?", "It leaves the book, and its slots are free for others."]
    tab.click("Withdraw it")
    expect standings(ann).is_empty()
  })
}

test "an answer doesn't cover a slot that began while the question was open" {
  play(() => {
    (_, ann) = one_command()
    wait_until(ann, "11:59")
    tab = ann.open_tab("/commands/1")
    tab.click("Release slots")
    expect asked_about(tab) == [kiruna]
    wait(70s)
    tab.click("Release")
    expect tab.screen().contains("Nothing was changed.") and reserved_slots(ann) == [unmoved]
    wait(1s)
    tab.click("Release slots")
    expect asked_about(tab) == [kiruna, svalbard]
  })
}

// Ann's #1 loses its backup while its main slot is under way, and needs Bo's slots. Returns Cora.
fn needing_room_under_way() -> TestClient {
  (cora, ann, bo) = (network(), joined("ann"), joined("bo"))
  enter_holding(ann, "Kiruna 10:00", "Svalbard 12:00", also: ["Troll 10:30", "Awarua 11:00"])
  enter_holding(bo, "Troll 10:30", "Awarua 11:00", also: ["Kiruna 11:30", "Troll 14:00"])
  wait_until(cora, "10:02")
  mark_down(cora, "Svalbard")
  cora
}

test "a plan asks before it takes a slot that has begun, and cancelling moves nobody" {
  play(() => {
    cora = needing_room_under_way()
    expect cora.send(Server.room.apply(plan_for(cora, 1))) fails e
      and e.message.starts_with("Nothing was changed. {kiruna} has begun.")

    tab = cora.open_tab("/commands/1")
    tab.click("Make room")
    tab.click("Apply this plan")
    expect asked_about(tab) == [kiruna]
    tab.click("Cancel")
    expect reserved_slots(cora) == [unmoved, "#2 Troll 10:30, Awarua 11:00"]
    expect notices_shown(cora).is_empty()

    wait(1s)
    tab.click("Apply this plan")
    tab.click("Move it anyway")
    expect reserved_slots(cora) == ["#1 Troll 10:30, Awarua 11:00", "#2 Kiruna 11:30, Troll 14:00"]
    expect tab.count(css("dialog")) == 0
  })
}

test "a plan that wasn't asked about, and also breaks a rule, is refused for the rule" {
  play(() => {
    cora = needing_room_under_way()
    shown = plan_for(cora, 1)
    mark_down(cora, "Awarua")
    expect cora.send(Server.room.apply(shown)) fails e
      and e.message
        == "Nothing was moved. For #1 TERN, Awarua A1 at Mon 1 Mar 11:00 is at a station that's down."
  })
}
