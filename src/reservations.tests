import calls { Edit }
import tasks
import server/scenarios { kill, start, wait }
import ./account { joined }
import ./commands { Details }
import ./helpers {
  booking, choice, clock, details, enter, network, reserved_slots, seen_version, slot_id,
}
import ./main { play }
import ./slots

with scenarios

test "nobody reserves another operator's backup as a main slot, even from an old screen" {
  play(() => {
    (cora, ann, bo) = (network(), joined("ann"), joined("bo"))
    from_old_screen = booking(bo, "Svalbard 12:00", "Kiruna 12:30")
    _ = enter(ann, "Kiruna 10:00", "Svalbard 12:00")
    for client in [bo, cora] {
      expect client.send(from_old_screen) fails e
        and e.message
          == "Nothing was reserved. Svalbard A1 at Mon 1 Mar 12:00 is the backup of #1 TERN, so it can't be a main slot."
    }

    expect reserved_slots(ann) == ["#1 Kiruna 10:00, Svalbard 12:00"]
  })
}

test "the server refuses each pair that the page wouldn't offer" {
  play(() => {
    (_, ann) = (network(), joined("ann"))
    _ = enter(ann, "Kiruna 12:30", "Svalbard 13:00")
    wait(1h)
    refusals: [(Str, Str, Str)] = [
      ("Kiruna 12:30", "Troll 14:00", "is the main slot of #1"),
      ("Troll 10:30", "Kiruna 12:30", "is the main slot of #1"),
      ("Kiruna 11:30", "Svalbard 13:00", "at the same station as yours"),
      ("Awarua 11:00", "Troll 10:30", "has to be later"),
      ("Troll 10:30", "Troll 14:00", "at another station"),
      ("Kiruna 10:00", "Troll 10:30", "has already begun"),
      ("Troll 10:30", "Awarua 17:55", "ends after the deadline"),
    ]

    for (main, backup, reason) in refusals {
      expect enter(ann, main, backup) fails e and e.message.contains(reason)
    }

    unticked = Details { ..details(ann), in_view: [slot_id(ann, "Troll 10:30")] }
    expect ann.send(
      Server.commands.add(choice(ann, "Troll 10:30", "Awarua 11:00"), unticked)
    ) fails e and e.message.contains("isn't ticked as in view")
    expect reserved_slots(ann).size == 1
  })
}

test "of three operators who race for slots that clash, exactly one succeeds" {
  play(() => {
    _ = network()
    operators = ["ann", "bo", "cy"].map(name => joined(name))
    wanted = [
      booking(operators[0], "Kiruna 10:00", "Svalbard 12:00"),
      booking(operators[1], "Kiruna 11:30", "Svalbard 12:00"),
      booking(operators[2], "Svalbard 12:00", "Troll 14:00"),
    ]

    simulate(only: [], () => {
      replies = tasks.map_index(3, i => operators[i].post_call(wanted[i]))
      expect replies.count(reply => reply.status() == 200) == 1
      expect reserved_slots(operators[0]).size == 1
    })
  })
}

test "a reservation is made once, and kept, even if the server crashes or its disk fails" {
  play(() => {
    (_, ann) = (network(), joined("ann"))
    same_call = ann.with_header("idempotency-key", "first")
    wanted = booking(ann, "Kiruna 10:00", "Svalbard 12:00")
    _ = simulate(() => same_call.post_call(wanted))
    kill()
    start([])
    expect same_call.send(wanted) == 1
    expect reserved_slots(ann) == ["#1 Kiruna 10:00, Svalbard 12:00"]
  })
}

test "a shared backup is free again only when its last command lets go" {
  play(() => {
    (cora, ann, bo) = (network(), joined("ann"), joined("bo"))
    first = enter(ann, "Kiruna 10:00", "Svalbard 12:00")
    second = enter(bo, "Troll 10:30", "Svalbard 12:00")
    ann.send(Server.reservations.release(seen_version(ann, first)))
    expect enter(ann, "Svalbard 12:00", "Troll 14:00") fails e
      and e.message.contains("backup of #2")
    expect cora.send(Server.slots.remove([slot_id(cora, "Svalbard 12:00")])) fails e
      and e.message == "#2 TERN has the slot at Mon 1 Mar 12:00, so nothing was removed."

    bo.send(Server.commands.withdraw(seen_version(bo, second)))
    expect enter(ann, "Svalbard 12:00", "Troll 14:00") == 3
  })
}

test "only its operator or a coordinator changes a command, and not from an old screen" {
  play(() => {
    (cora, ann, bo) = (network(), joined("ann"), joined("bo"))
    id = enter(ann, "Kiruna 10:00", "Svalbard 12:00")
    seen = seen_version(ann, id)
    decisions = [
      Server.reservations.reserve(seen, choice(ann, "Svalbard 12:00", "Troll 14:00")),
      Server.reservations.release(seen),
      Server.commands.withdraw(seen),
    ]

    for decision in decisions { expect bo.send(decision) fails e and e.kind is :forbidden }
    expect bo.send(Server.commands.update(id, Edit.of(details(bo), details(bo)))) fails e
      and e.kind is :forbidden

    cora.send(decisions[0])
    for decision in decisions {
      expect ann.send(decision) fails e and e.code == "changed_elsewhere"
    }

    expect reserved_slots(ann) == ["#1 Svalbard 12:00, Troll 14:00"]
  })
}

test "an edit can't leave a reserved slot unticked or past the deadline" {
  play(() => {
    (_, ann) = (network(), joined("ann"))
    (id, was) = (enter(ann, "Kiruna 10:00", "Svalbard 12:00"), details(ann))
    (too_early, unticked) =
      (Details { ..was, clock: clock("12:09") }, Details { ..was, in_view: [] })
    expect ann.send(Server.commands.update(id, Edit.of(was, too_early))) fails e
      and e.message.contains("release them first")
    expect ann.send(Server.commands.update(id, Edit.of(was, unticked))) fails e
      and e.message.contains("tick it again")

    expect ann.send(Server.commands.add(none, Details { ..was, clock: clock("09:00") })) fails e
      and e.message == "That deadline has passed. It's now 09:00 UTC."

    just_in_time = Details { ..was, clock: clock("12:10") }
    expect ann.send(Server.commands.update(id, Edit.of(was, just_in_time))) == just_in_time
  })
}
