// The server's clock runs fast for a while, and is then put right. What was saved meanwhile is
// dated in the future.
import test_tabs { css }
import server/scenarios { TestClient, move_clock }
import ./account { joined }
import ./helpers { enter, mark_down, network, seen_version, standings }
import ./main { play }
import ./sending

with scenarios

fn mark_down_by_a_fast_clock(coordinator: TestClient, name: Str) {
  move_clock(3h)
  mark_down(coordinator, name)
  move_clock(-3h)
}

test "a station that's marked as down has lost its slots, whatever the clock said then" {
  play(() => {
    (cora, ann) = (network(), joined("ann"))
    _ = enter(ann, "Kiruna 10:00", "Svalbard 12:00")
    _ = enter(ann, "Troll 10:30", "Kiruna 11:30")
    mark_down_by_a_fast_clock(cora, "Kiruna")
    expect standings(ann) == [:on_backup, :no_backup]
    expect enter(ann, "Awarua 11:00", "Kiruna 11:30") fails e and e.message.contains("that's down")
  })
}

test "a rehearsal starts now, even if another outage is dated later" with test_tabs {
  play(() => {
    cora = network()
    _ = enter(cora, "Kiruna 10:00", "Svalbard 12:00")
    mark_down_by_a_fast_clock(cora, "Awarua")
    tab = cora.open_tab("/")
    tab.type("Rehearse an outage", "What if Kiruna fails?")
    expect tab.texts(css("tbody .badge")) == ["On backup"]
  })
}

test "a slot that has carried a command isn't reserved again" {
  play(() => {
    (_, ann) = (network(), joined("ann"))
    id = enter(ann, "Kiruna 10:00", "Svalbard 12:00")
    move_clock(1h)
    ann.send(Server.sending.mark_sent(seen_version(ann, id), :main))
    move_clock(-5m)
    expect enter(ann, "Kiruna 10:00", "Troll 14:00") fails e
      and e.message == "Nothing was reserved. Kiruna A1 at Mon 1 Mar 10:00 is in use by #1 TERN."
  })
}
