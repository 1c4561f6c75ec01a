// Two calls that arrive together. A run tries only a few orders, and `--for 1m` tries thousands.
import calls { ExportCall }
import tasks
import server/scenarios { TestClient, wait }
import ../share/utc
import ./account { signed_in }
import ./board
import ./helpers {
  acknowledging, in_the_way, notices_shown, plan_for, add_station, booking, changing_since, choice,
  enter, mark_down, reserved_slots, seen_version, slot_hours, slot_id, standings, station_id,
}
import ./main { play }
import ./outages
import ./reservations
import ./room
import ./sending
import ./slots

with scenarios

fn small_network() -> TestClient {
  admin = signed_in("admin")
  add_station(admin, "Kiruna", ["09:02"])
  add_station(admin, "Troll", ["09:03"])
  add_station(admin, "Awarua", ["09:15"])
  add_station(admin, "Inuvik", ["09:30"])
  admin
}

// Sends two calls at once, each from its own client, and returns their replies' statuses.
fn statuses_of<A: Owned, B: Owned>(
  client: TestClient,
  one: ExportCall<A>,
  other_client: TestClient,
  other: ExportCall<B>,
) -> List<Int> {
  tasks.map_index(2, i => {
    if i == 0 { client.post_call(one).status() } else { other_client.post_call(other).status() }
  })
}

// Returns whether each call was accepted. A refusal has to be the app's own, and not a broken rule.
fn race<A: Owned, B: Owned>(
  client: TestClient,
  one: ExportCall<A>,
  other: ExportCall<B>,
) -> (Bool, Bool) {
  statuses = statuses_of(client, one, client, other)
  expect statuses.all(status => status is 200 | 400)
  (statuses[0] == 200, statuses[1] == 200)
}

test "a slot that's wanted as a backup and as a main slot goes to just one" {
  play(() => {
    admin = small_network()
    as_backup = booking(admin, "Kiruna 09:02", "Awarua 09:15")
    as_main = booking(admin, "Awarua 09:15", "Inuvik 09:30")
    simulate(only: [], () => {
      (is_backup, is_main) = race(admin, as_backup, as_main)
      expect is_backup != is_main
      expect reserved_slots(admin) == [
        if is_backup { "#1 Kiruna 09:02, Awarua 09:15" } else { "#1 Awarua 09:15, Inuvik 09:30" },
      ]
    })
  })
}

test "a slot is either reserved or removed" {
  play(() => {
    admin = small_network()
    reserving = booking(admin, "Kiruna 09:02", "Awarua 09:15")
    removing = Server.slots.remove([slot_id(admin, "Awarua 09:15")])
    simulate(only: [], () => {
      (is_reserved, is_removed) = race(admin, reserving, removing)
      expect is_reserved != is_removed
      expect standings(admin).size == if is_reserved { 1 } else { 0 }
      expect slot_hours(admin).has("09:15–09:25") == is_reserved
    })
  })
}

test "an outage gets its backup, even as another command asks to share it" {
  play(() => {
    admin = small_network()
    _ = enter(admin, "Kiruna 09:02", "Awarua 09:15")
    sharing = booking(admin, "Troll 09:03", "Awarua 09:15")
    outage = Server.outages.mark_down(station_id(admin, "Kiruna"), "")
    simulate(only: [], () => {
      (is_shared, is_down) = race(admin, sharing, outage)
      expect is_down
      expect standings(admin) == if is_shared { [:on_backup, :no_backup] } else { [:on_backup] }
    })
  })
}

test "of two commands that are marked as sent in one backup, only the first in line is" {
  play(() => {
    admin = small_network()
    ids = ["Troll 09:03", "Kiruna 09:02"].map(main => enter(admin, main, "Awarua 09:15"))
    wait(15m)
    sends = ids.map(id => Server.sending.mark_sent(seen_version(admin, id), :backup))
    simulate(only: [], () => {
      expect race(admin, sends[0], sends[1]) == (false, true)
      expect standings(admin) == [:stranded, :sent]
    })
  })
}

test "of two changes to one outage's time, only the first is saved" {
  play(() => {
    admin = small_network()
    mark_down(admin, "Kiruna")
    changes = ["08:10", "08:20"].map(since => changing_since(admin, "Kiruna", since))
    simulate(only: [], () => {
      (is_first, is_second) = race(admin, changes[0], changes[1])
      expect is_first != is_second
      saved = admin.send(Server.board.current()).stations.flat_map(it => copy it.outages)
      expect saved.map(it => utc.clock(it.from)) == [if is_first { "08:10" } else { "08:20" }]
    })
  })
}

test "a plan is saved whole or not at all, as another command asks for one of its slots" {
  play(() => {
    (cora, ann, _) = in_the_way()
    applying = Server.room.apply(plan_for(cora, 2))
    taking = booking(ann, "Troll 10:30", "Svalbard 13:00")
    simulate(only: [], () => {
      (is_applied, is_taken) = race(cora, applying, taking)
      expect is_applied != is_taken
      expect reserved_slots(cora)
        == if is_applied {
          ["#1 Troll 10:30, Svalbard 12:00", "#2 Kiruna 10:00, Svalbard 12:00"]
        } else {
          ["#1 Kiruna 10:00, Svalbard 12:00", "#3 Troll 10:30, Svalbard 13:00"]
        }

      expect notices_shown(cora).size == if is_applied { 2 } else { 0 }
    })
  })
}

test "Got it never clears the notice of a change that's made at the same time" {
  play(() => {
    (cora, ann, _) = in_the_way()
    cora.send(Server.room.apply(plan_for(cora, 2)))
    (clearing, releasing) =
      (acknowledging(ann, 1), Server.reservations.release(seen_version(cora, 1)))
    simulate(only: [], () => {
      statuses = statuses_of(ann, clearing, cora, releasing)
      expect statuses[0] is 200 | 400 and statuses[1] == 200
      had = if statuses[0] == 200 { "Troll 10:30" } else { "Kiruna 10:00" }
      expect notices_shown(ann)[0] == "#1 cora 09:00, had {had}, Svalbard 12:00"
    })
  })
}

test "a command that's marked as sent as it's being moved is sent or moved, and never both" {
  play(() => {
    admin = small_network()
    _ = enter(admin, "Kiruna 09:02", "Inuvik 09:30")
    wait(2m)
    (seen, chosen) = (seen_version(admin, 1), choice(admin, "Awarua 09:15", "Inuvik 09:30"))
    begun: List<Text> = [slot_id(admin, "Kiruna 09:02")]
    marking = Server.sending.mark_sent(seen, :main)
    moving = Server.reservations.reserve(seen, chosen, asked_about: begun)
    simulate(only: [], () => {
      statuses = statuses_of(admin, marking, admin, moving)
      expect (statuses, standings(admin)) is ([200, 403], [:sent]) | ([400, 200], [:covered])
    })
  })
}
