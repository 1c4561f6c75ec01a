// The notice that an operator gets when someone else changes their command's slots.
import calls { Edit }
import test_tabs { css }
import server/scenarios { becomes_true, kill, start, wait }
import ./commands { Details }
import ./helpers {
  acknowledging, choice, details, in_the_way, move_by_hand, notices_shown, release, seen_version,
  shared_backup, slot_id, wait_until,
}
import ./main { play }
import ./sending
import ./reservations

with scenarios

test "a coordinator's change leaves a notice, and a further one keeps its old slots" {
  play(() => {
    (cora, _, bo) = shared_backup()
    move_by_hand(cora, 1, "Kiruna 11:30", "Svalbard 13:00")
    expect notices_shown(bo) == ["#1 cora 09:00, had Kiruna 10:00, Svalbard 12:00"]
    wait_until(cora, "09:05")
    release(cora, 1)
    kill()
    start([])
    expect notices_shown(bo) == ["#1 cora 09:05, had Kiruna 10:00, Svalbard 12:00"]

    // Its operator may have acted on what they saw meanwhile.
    move_by_hand(cora, 1, "Kiruna 10:00", "Svalbard 12:00")
    expect notices_shown(bo) == ["#1 cora 09:05, had Kiruna 10:00, Svalbard 12:00"]
  })
}

test "a command that had no slots is still said to have had none after a further change" {
  play(() => {
    (cora, ann, _) = shared_backup()
    release(ann, 1)
    release(cora, 1)
    expect notices_shown(ann).is_empty()
    move_by_hand(cora, 1, "Kiruna 11:30", "Svalbard 13:00")
    release(cora, 1)
    expect notices_shown(ann) == ["#1 cora 09:00, had no slots"]
  })
}

test "only its operator clears a notice, and only from a screen that shows the latest change" {
  play(() => {
    (cora, ann, bo) = shared_backup()
    move_by_hand(cora, 1, "Kiruna 11:30", "Svalbard 13:00")
    from_old_screen = acknowledging(ann, 1)
    for other in [bo, copy cora] {
      expect other.send(from_old_screen) fails e and e.kind is :forbidden
    }

    release(cora, 1)
    expect ann.send(from_old_screen) fails e and e.code == "changed_elsewhere"
    ann.send(acknowledging(ann, 1))
    expect notices_shown(ann).is_empty()
    expect ann.send(from_old_screen) fails e
      and e.message == "That notice has already been cleared."

    // This is the first change over again, in the same minute.
    move_by_hand(ann, 1, "Kiruna 10:00", "Svalbard 12:00")
    move_by_hand(cora, 1, "Kiruna 11:30", "Svalbard 13:00")
    expect ann.send(from_old_screen) fails e and e.code == "changed_elsewhere"
  })
}

test "a notice outlasts an edit, and a reservation that changes nothing" {
  play(() => {
    (cora, ann, _) = shared_backup()
    move_by_hand(cora, 2, "Troll 10:30", "Svalbard 12:00")
    move_by_hand(cora, 1, "Kiruna 11:30", "Svalbard 13:00")
    wait_until(cora, "09:05")
    for client in [cora, copy ann] { move_by_hand(client, 1, "Kiruna 11:30", "Svalbard 13:00") }
    was = details(ann)
    _ = ann.send(Server.commands.update(1, Edit.of(was, Details { ..was, satellite: "PETREL" })))
    expect notices_shown(ann) == ["#1 cora 09:00, had Kiruna 10:00, Svalbard 12:00"]
  })
}

test "a notice goes when its operator changes the slots, or the command is sent or withdrawn" {
  play(() => {
    (cora, ann, _) = shared_backup()
    move_by_hand(cora, 1, "Kiruna 10:00", "Svalbard 13:00")
    wait_until(cora, "10:00")
    seen = seen_version(ann, 1)
    begun: List<Text> = [slot_id(ann, "Kiruna 10:00")]
    moving = Server.reservations.reserve(
      seen,
      choice(ann, "Kiruna 11:30", "Svalbard 13:00"),
      asked_about: begun,
    )
    (client, call) = each(
      (ann, moving),
      (ann, Server.reservations.release(seen, asked_about: begun)),
      (ann, Server.sending.mark_sent(seen, :main)),
      (cora, Server.sending.mark_sent(seen, :main)),
      (cora, Server.commands.withdraw(seen)),
    )

    client.send(call)
    expect notices_shown(ann).is_empty()
  })
}

test "everyone sees a notice and its mark, and its operator sees it at the top of the book"
    with test_tabs {
  play(() => {
    (cora, ann, bo) = shared_backup()
    (anns_book, bos_book) = (ann.open_tab("/"), bo.open_tab("/"))
    expect anns_book.count(css(".notice, .changed")) == 0
    release(cora, 1)
    told = "cora changed the slots of #1 TERN on Mon 1 Mar at 09:00. It has no slots now. "
      + "It had Kiruna A1 at Mon 1 Mar 10:00, with Svalbard A1 at Mon 1 Mar 12:00 as its backup."
    expect becomes_true(5s, () => anns_book.texts(css(".notice p")) == [told])
    expect becomes_true(5s, () => bos_book.texts(css("tr:has(.changed) a")) == ["#1 TERN"])
    expect bos_book.count(css(".notice")) == 0
    for other in [bo, cora] {
      tab = other.open_tab("/commands/1")
      expect tab.texts(css(".notice p")) == [told] and tab.count(css(".notice button")) == 0
    }

    anns_book.click("Got it, for #1 TERN")
    expect anns_book.count(css(".notice, .changed")) == 0
  })
}

test "a notice gives the slots that the command has now, and then the old ones" with test_tabs {
  play(() => {
    (cora, ann, _) = in_the_way()
    move_by_hand(cora, 1, "Troll 10:30", "Svalbard 12:00")
    tab = ann.open_tab("/")
    who = "cora changed the slots of #1 TERN on Mon 1 Mar at 09:00."
    backup = "with Svalbard A1 at Mon 1 Mar 12:00 as its backup"
    had = "It had Kiruna A1 at Mon 1 Mar 10:00, {backup}."
    expect tab.texts(css(".notice p"))
      == ["{who} It now has Troll A1 at Mon 1 Mar 10:30, {backup}. {had}"]

    release(cora, 1)
    expect becomes_true(
      5s,
      () => tab.texts(css(".notice p")) == ["{who} It has no slots now. {had}"],
    )
  })
}

test "a press of Got it that crosses a further change is refused, and the next one works"
    with test_tabs {
  play(() => {
    (cora, ann, _) = shared_backup()
    release(ann, 1)
    move_by_hand(cora, 1, "Kiruna 11:30", "Svalbard 13:00")
    wait_until(cora, "09:05")
    tab = ann.open_tab("/commands/1")
    tab.set_network(:late_request(2s))
    tab.click("Got it, for #1 TERN")
    release(cora, 1)
    wait(10s)
    tab.set_network(:ok)
    expect tab.texts(css(".notice p")) == [
      "cora changed the slots of #1 TERN on Mon 1 Mar at 09:05. It has no slots now. It had no slots before.",
    ]

    tab.click("Got it, for #1 TERN")
    expect notices_shown(ann).is_empty()
  })
}
