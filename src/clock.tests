// The server's clock runs fast for a while, and is then put right. What was saved meanwhile is
// dated in the future.
import test_tabs { css }
import server/scenarios { TestClient, move_clock }
import ./account { joined }
import ./helpers {
  changing_since, enter, mark_down, mark_up, network, seen_version, shared_backup, standings,
  wait_until,
}
import ./main { play }
import ./sending

with scenarios

fn mark_down_by_a_fast_clock(coordinator: TestClient, name: Str) {
  move_clock(3h)
  mark_down(coordinator, name)
  move_clock(-3h)
}

fn mark_up_by_a_fast_clock(coordinator: TestClient, name: Str) {
  move_clock(3h)
  mark_up(coordinator, name)
  move_clock(-3h)
}

test "a station that's marked as down has lost its slots, whatever the clock said then" {
  play(() => {
    (cora, ann) = (network(), joined("ann"))
    _ = enter(ann, "Kiruna 10:00", "Svalbard 12:00")
    _ = enter(ann, "Troll 10:30", "Kiruna 11:30")
    mark_down_by_a_fast_clock(cora, "Kiruna")
    expect standings(ann) == [:on_backup, :no_backup]
    expect enter(ann, "Awarua 11:00", "Kiruna 11:30") fails e and e.message.contains("that's down")
  })
}

test "a start that a fast clock recorded can be put right, and then counts for a past slot" {
  play(() => {
    (cora, ann, _) = shared_backup()
    mark_down_by_a_fast_clock(cora, "Kiruna")
    wait_until(cora, "10:15")
    cora.send(changing_since(cora, "Kiruna", "09:00"))
    expect ann.send(Server.sending.mark_sent(seen_version(ann, 1), :main)) fails e
      and e.kind is :forbidden
  })
}

test "a rehearsal starts now, even if another outage is dated later" with test_tabs {
  play(() => {
    cora = network()
    _ = enter(cora, "Kiruna 10:00", "Svalbard 12:00")
    mark_down_by_a_fast_clock(cora, "Awarua")
    tab = cora.open_tab("/")
    tab.type("Rehearse an outage", "What if Kiruna fails?")
    expect tab.texts(css("tbody .badge")) == ["On backup"]
  })
}

test "a station is shown as down until its recorded end, or is marked as working again"
    with test_tabs {
  play(() => {
    (cora, ann, bo) = shared_backup()
    mark_down(cora, "Kiruna")
    mark_up_by_a_fast_clock(cora, "Kiruna")
    tab = cora.open_tab("/stations")
    expect tab.texts(css(".status")) == ["Down until Mon 1 Mar 12:00", "Up", "Up"]
    expect ann.open_tab("/").texts(css(".outage")) == [
      "Kiruna has been down since Mon 1 Mar 09:00, and counts as down until Mon 1 Mar 12:00. High wind",
    ]
    expect standings(ann) == [:on_backup, :no_backup]

    tab.click("Mark Kiruna as working")
    expect tab.texts(css(".status")) == ["Up", "Up", "Up"]
    expect standings(ann) == [:covered, :covered]
    _ = enter(bo, "Kiruna 11:30", "Svalbard 13:00")
    wait_until(ann, "10:05")
    expect ann.open_tab("/commands/1").texts(css(".advice"))
      == ["Send it from Kiruna A1 at Mon 1 Mar 10:00."]
  })
}

test "a station that's down until a later time keeps its slots after that, and is then up"
    with test_tabs {
  play(() => {
    (cora, ann) = (network(), joined("ann"))
    mark_down(cora, "Kiruna")
    mark_up_by_a_fast_clock(cora, "Kiruna")
    expect mark_down(cora, "Kiruna") fails e and e.message == "Kiruna is already marked as down."
    expect enter(ann, "Kiruna 11:30", "Troll 14:00") fails e and e.message.contains("that's down")
    _ = enter(ann, "Kiruna 12:30", "Troll 14:00")
    expect standings(ann) == [:covered]
    wait_until(ann, "11:59")
    expect ann.open_tab("/").count(css(".outage")) == 1
    wait_until(ann, "12:00")
    expect ann.open_tab("/").count(css(".outage")) == 0
  })
}

test "an outage whose start and end are both dated later counts from now" {
  play(() => {
    (cora, ann, _) = shared_backup()
    move_clock(3h)
    for _ in 0..2 {
      mark_down(cora, "Kiruna")
      mark_up(cora, "Kiruna")
    }

    move_clock(-3h)
    expect standings(ann) == [:on_backup, :no_backup]
    mark_up(cora, "Kiruna")
    expect standings(ann) == [:covered, :covered]
  })
}

test "a slot that has carried a command isn't reserved again" {
  play(() => {
    (_, ann) = (network(), joined("ann"))
    id = enter(ann, "Kiruna 10:00", "Svalbard 12:00")
    move_clock(1h)
    ann.send(Server.sending.mark_sent(seen_version(ann, id), :main))
    move_clock(-5m)
    expect enter(ann, "Kiruna 10:00", "Troll 14:00") fails e
      and e.message == "Nothing was reserved. Kiruna A1 at Mon 1 Mar 10:00 is in use by #1 TERN."
  })
}
