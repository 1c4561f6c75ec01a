// Making room, through the server's calls. room_search.tests has more on which plan is best, and
// room_page.tests has the page.
import server/scenarios { TestClient, kill, start }
import ./account { joined }
import ./commands
import ./helpers {
  acknowledging, clock, edit_command, enter_holding, enter_waiting, in_the_way, mark_down, mark_up,
  move_by_hand, network, on_a_shared_backup, notices_shown, pair_name, plan_for, release,
  reserved_slots, seen_version, slot_id, standings, wait_until,
}
import ./main { play }
import ./slots
import ./board

with scenarios

fn moves_for(client: TestClient, id: Int) -> List<Text> {
  book = client.send(Server.board.current())
  plan_for(client, id).moves().map(move => "#{move.command.id} {pair_name(book, move.to)}")
}

fn outcome_for(client: TestClient, id: Int) -> Outcome {
  client.send(Server.room.find_plan(id)).outcome
}

fn expect_refusal(client: TestClient, shown: Plan, reason: Str) {
  before = client.send(Server.board.current()).commands
  expect client.send(Server.room.apply(shown)) fails e
    and e.message == "Nothing was moved. {reason}"
  expect client.send(Server.board.current()).commands == before
}

// ## Which plan is found

test "a moved command keeps its main slot if it can" {
  play(() => {
    (_, ann) = (network(), joined("ann"))
    enter_holding(ann, "Kiruna 10:00", "Svalbard 12:00", also: ["Troll 10:30"])
    enter_waiting(ann, ["Kiruna 11:30", "Svalbard 12:00"])
    expect moves_for(ann, 2) == ["#2 Kiruna 11:30, Svalbard 12:00", "#1 Kiruna 10:00, Troll 10:30"]
  })
}

test "two commands swap their main slots" {
  play(() => {
    (cora, ann) = (network(), joined("ann"))
    enter_holding(ann, "Kiruna 10:00", "Svalbard 12:00", also: ["Troll 10:30"])
    enter_holding(ann, "Troll 10:30", "Svalbard 13:00", also: ["Kiruna 10:00"])
    enter_waiting(ann, ["Kiruna 11:30", "Svalbard 12:00"])
    cora.send(Server.room.apply(plan_for(cora, 3)))
    expect reserved_slots(ann) == [
      "#1 Troll 10:30, Svalbard 12:00",
      "#2 Kiruna 10:00, Svalbard 13:00",
      "#3 Kiruna 11:30, Svalbard 12:00",
    ]
    expect standings(ann) == [:covered, :covered, :covered]
  })
}

test "a plan moves three commands, but not four" {
  play(() => {
    (_, ann) = (network(), joined("ann"))
    enter_holding(ann, "Kiruna 10:00", "Svalbard 12:00", also: ["Troll 10:30"])
    enter_holding(ann, "Troll 10:30", "Svalbard 12:00", also: ["Awarua 11:00"])
    enter_holding(ann, "Awarua 11:00", "Svalbard 13:00", also: ["Kiruna 11:30"])
    enter_waiting(ann, ["Kiruna 10:00", "Svalbard 12:00"])
    expect moves_for(ann, 4) == [
      "#4 Kiruna 10:00, Svalbard 12:00", "#1 Troll 10:30, Svalbard 12:00",
      "#2 Awarua 11:00, Svalbard 12:00", "#3 Kiruna 11:30, Svalbard 13:00",
    ]

    enter_holding(ann, "Kiruna 11:30", "Troll 14:00", also: ["Kiruna 12:30"])
    expect outcome_for(ann, 4) is :no_plan
  })
}

test "a command that's on its backup keeps that contact, and is never moved for another" {
  play(() => {
    (_, ann) = on_a_shared_backup()
    expect standings(ann) == [:on_backup, :no_backup]
    expect moves_for(ann, 1) == ["#1 Svalbard 12:00, Troll 14:00", "#2 Troll 10:30, Svalbard 13:00"]

    edit_command(ann, 1, it => it.in_view.push(slot_id(ann, "Svalbard 13:00")))
    enter_waiting(ann, ["Awarua 11:00", "Svalbard 12:00"])
    expect outcome_for(ann, 3) is :no_plan
  })
}

test "a command isn't moved once its main slot is 15 minutes away" {
  play(() => {
    (cora, _, _) = in_the_way()
    wait_until(cora, "09:44")
    shown = plan_for(cora, 2)
    wait_until(cora, "09:45")
    expect outcome_for(cora, 2) is :no_plan
    expect_refusal(
      cora,
      shown,
      "#1 TERN can only be moved while it has a main slot that's more than 15 minutes away.",
    )
  })
}

test "nor is it moved to a main slot that's 15 minutes away" {
  play(() => {
    (_, ann) = (network(), joined("ann"))
    enter_holding(ann, "Troll 10:30", "Svalbard 12:00", also: ["Kiruna 10:00"])
    enter_waiting(ann, ["Troll 10:30", "Svalbard 12:00"])
    wait_until(ann, "09:44")
    shown = plan_for(ann, 2)
    wait_until(ann, "09:45")
    expect outcome_for(ann, 2) is :no_plan
    expect_refusal(
      ann,
      shown,
      "For #1 TERN, Kiruna A1 at Mon 1 Mar 10:00 is no longer more than 15 minutes away.",
    )
  })
}

// ## Applying a plan

test "a plan that moves someone else's command is only for a coordinator to apply" {
  play(() => {
    (cora, ann, bo) = in_the_way()
    expect moves_for(bo, 2) == ["#2 Kiruna 10:00, Svalbard 12:00", "#1 Troll 10:30, Svalbard 12:00"]
    expect [bo, cora].map(it => it.send(Server.room.find_plan(2)).may_apply) == [false, true]
    expect ann.send(Server.room.find_plan(2)) fails e and e.kind is :forbidden
    applying = Server.room.apply(plan_for(bo, 2))
    for operator in [ann, bo] {
      expect operator.send(applying) fails e and e.kind is :forbidden
    }

    expect standings(cora) == [:covered, :needs_slots]

    cora.send(applying)
    expect reserved_slots(cora)
      == ["#1 Troll 10:30, Svalbard 12:00", "#2 Kiruna 10:00, Svalbard 12:00"]
    expect standings(cora) == [:covered, :covered]
    expect outcome_for(cora, 2) fails e and e.message == "#2 TERN no longer needs room."
  })
}

test "an operator applies a plan that has only their own commands, which leaves no notice" {
  play(() => {
    (cora, ann) = (network(), joined("ann"))
    enter_holding(ann, "Kiruna 10:00", "Troll 10:30", also: ["Svalbard 12:00"])
    move_by_hand(cora, 1, "Kiruna 10:00", "Svalbard 12:00")
    enter_waiting(ann, ["Kiruna 10:00", "Svalbard 12:00"])
    expect ann.send(Server.room.find_plan(2)).may_apply
    ann.send(Server.room.apply(plan_for(ann, 2)))
    expect standings(ann) == [:covered, :covered] and notices_shown(ann).is_empty()
  })
}

test "a plan's notices outlast a restart, and each is cleared by itself" {
  play(() => {
    (cora, ann, bo) = in_the_way()
    cora.send(Server.room.apply(plan_for(cora, 2)))
    kill()
    start([])
    bos = "#2 cora 09:00 for #2, had no slots"
    expect notices_shown(ann) == ["#1 cora 09:00 for #2, had Kiruna 10:00, Svalbard 12:00", bos]
    from_old_screen = acknowledging(ann, 1)
    for other in [bo, cora] {
      expect other.send(from_old_screen) fails e and e.kind is :forbidden
    }

    wait_until(cora, "09:05")
    release(cora, 1)
    expect notices_shown(ann) == ["#1 cora 09:05, had Kiruna 10:00, Svalbard 12:00", bos]
    expect ann.send(from_old_screen) fails e and e.code == "changed_elsewhere"
    ann.send(acknowledging(ann, 1))
    expect notices_shown(ann) == [bos]
  })
}

test "a plan that the browser has altered gets no further than a real one would" {
  play(() => {
    (cora, _, bo) = in_the_way()
    shown = plan_for(cora, 2)
    (needy, other) = (shown.for_room, shown.others[0])
    as_bos = Move {
      ..other,
      command: Command { ..other.command, operator_id: needy.command.operator_id },
    }

    expect bo.send(Server.room.apply(Plan { ..shown, others: [as_bos] })) fails e
      and e.kind is :forbidden

    expect_refusal(cora, Plan { ..shown, others: [other, other] }, "#1 TERN is listed twice.")
    expect_refusal(
      cora,
      Plan { ..shown, for_room: Move { ..needy, to: other.to } },
      "#2 TERN's new slots have to be ticked, and end by its deadline.",
    )
    expect_refusal(
      cora,
      Plan { ..shown, others: [Move { ..other, to: needy.to }] },
      "For #2 TERN, Kiruna A1 at Mon 1 Mar 10:00 is the main slot of #1 TERN.",
    )
  })
}

test "a plan and its notices are saved whole or not at all, if the server crashes or its disk fails" {
  play(() => {
    (cora, _, _) = in_the_way()
    applying = Server.room.apply(plan_for(cora, 2))
    reply = simulate(() => cora.post_call(applying))
    kill()
    start([])
    if notices_shown(cora).is_empty() {
      expect reply.end != :status(200)
        and reserved_slots(cora) == ["#1 Kiruna 10:00, Svalbard 12:00"]
    } else {
      expect notices_shown(cora).size == 2
      expect reserved_slots(cora)
        == ["#1 Troll 10:30, Svalbard 12:00", "#2 Kiruna 10:00, Svalbard 12:00"]
    }
  })
}

// ## A plan that the book has moved on from

table Interference | reason: Str {
  outage           | "For #1 TERN, Troll A1 at Mon 1 Mar 10:30 is at a station that's down."
  deadline         | "#1 TERN has had its deadline changed since this plan was made."
  rival            | "For #1 TERN, Troll A1 at Mon 1 Mar 10:30 is the main slot of #3 TERN."
  more_ticks       | "#2 TERN has had its ticks changed since this plan was made."
  fewer_ticks      | "#1 TERN has had its ticks changed since this plan was made."
  other_slots      | "#1 TERN has had its slots changed since this plan was made."
  withdrawal       | "#1 has been withdrawn."
  removal          | "Troll A1 at Mon 1 Mar 10:30 has been removed from the book."
}

test "a plan is refused, with the reason, if one of its commands has changed or it breaks a rule" {
  play(() => {
    (cora, ann, bo) = in_the_way()
    (shown, troll) = (plan_for(cora, 2), slot_id(cora, "Troll 10:30"))
    interference = Interference.all[each(0..8)]
    match interference {
      :outage => mark_down(cora, "Troll")
      :deadline => edit_command(ann, 1, it => { it.clock = clock("17:00") })
      :rival => enter_holding(ann, "Troll 10:30", "Svalbard 13:00")
      :more_ticks => edit_command(bo, 2, it => it.in_view.push(troll))
      :fewer_ticks => edit_command(ann, 1, it => it.in_view.retain(id => id != troll))
      :other_slots => move_by_hand(ann, 1, "Kiruna 10:00", "Troll 10:30")
      :withdrawal => ann.send(Server.commands.withdraw(seen_version(ann, 1)))
      :removal => cora.send(Server.slots.remove([troll]))
    }

    expect_refusal(cora, shown, interference.reason)
  })
}

test "a plan is refused just if the command that needed the room is Covered by then" {
  play(() => {
    (cora, _) = on_a_shared_backup()
    shown = plan_for(cora, 1)
    mark_up(cora, "Kiruna")
    expect standings(cora) == [:covered, :covered]
    expect_refusal(cora, shown, "#1 TERN is Covered now, so it no longer needs room.")

    mark_down(cora, "Kiruna")
    cora.send(Server.room.apply(shown))
    expect reserved_slots(cora)
      == ["#1 Svalbard 12:00, Troll 14:00", "#2 Troll 10:30, Svalbard 13:00"]
  })
}

test "a plan is accepted after changes that don't matter, which it doesn't undo" {
  play(() => {
    (cora, ann, _) = in_the_way()
    shown = plan_for(cora, 2)
    enter_holding(ann, "Awarua 11:00", "Svalbard 12:00")
    edit_command(ann, 1, it => {
      (it.satellite, it.notes) = ("PETREL", "Burn early")
      it.in_view.reverse()
    })

    cora.send(Server.room.apply(shown))
    expect reserved_slots(ann) == [
      "#1 Troll 10:30, Svalbard 12:00",
      "#2 Kiruna 10:00, Svalbard 12:00",
      "#3 Awarua 11:00, Svalbard 12:00",
    ]
    details = ann.send(Server.commands.one(1)).details
    expect details.satellite == "PETREL" and details.notes == "Burn early"
  })
}

test "a plan is accepted as it was shown, even if nobody has to move any more" {
  play(() => {
    (cora, ann) = (network(), joined("ann"))
    enter_holding(ann, "Kiruna 10:00", "Svalbard 12:00", also: ["Troll 10:30"])
    enter_holding(ann, "Awarua 11:00", "Troll 14:00")
    enter_waiting(ann, ["Kiruna 10:00", "Awarua 11:00", "Svalbard 12:00"])
    shown = plan_for(cora, 3)
    release(ann, 2)
    cora.send(Server.room.apply(shown))
    expect reserved_slots(ann)
      == ["#1 Troll 10:30, Svalbard 12:00", "#3 Kiruna 10:00, Svalbard 12:00"]
  })
}
