// An outage that's reported late, and the time that a coordinator gives it.
import test_tabs { BrowserTab, css }
import time
import server/scenarios { becomes_true, kill, start }
import ../share/standing { Standing }
import ./helpers {
  monday, changing_since, mark_down, mark_down_since, mark_up, seen_version, shared_backup,
  standings, wait_until,
}
import ./main { play }
import ./sending

with scenarios

const sunday = time.Date { year: 2027, month: 2, day: 28 }

const taken_from_first =
  "That would take Svalbard A1 at Mon 1 Mar 12:00 from #1 TERN, and that backup has begun."

fn preview(tab: BrowserTab) -> List<Text> { tab.texts(css(".impact b, .impact .badge")) }

test "a late report gives the backup to the command that lost its station" with test_tabs {
  play(() => {
    (cora, ann, _) = shared_backup()
    wait_until(cora, "10:45")
    tab = cora.open_tab("/stations")
    tab.click("Mark Troll as down")
    expect tab.is_visible("No command would be affected.")
    tab.type("Down since (UTC)", "10:25")
    expect preview(tab) == ["#1 TERN", "Stranded", "#2 TERN", "On backup"]
    expect standings(ann) == [:on_backup, :stranded]
    tab.click("Mark as down")
    expect standings(ann) == [:stranded, :on_backup]

    kill()
    start([])
    board = ann.open_tab("/")
    expect board.texts(css(".outage")) == ["Troll has been down since Mon 1 Mar 10:25."]
    expect board.texts(css("tbody a, tbody .badge"))
      == ["#1 TERN", "Stranded", "#2 TERN", "On backup"]
  })
}

test "a time can pass a backup on until the minute that it begins" {
  play(() => {
    (cora, _, _) = shared_backup()
    wait_until(cora, "11:59")
    mark_down_since(cora, "Troll", "10:25")
    expect standings(cora) == [:stranded, :on_backup]
  })
}

test "a time that would pass on a backup that has begun is refused, and the form stays"
    with test_tabs {
  now = each("12:00", "12:30")
  play(() => {
    (cora, _, _) = shared_backup()
    wait_until(cora, now)
    was = standings(cora)
    tab = cora.open_tab("/stations")
    tab.click("Mark Troll as down")
    tab.type("Down since (UTC)", "10:25")
    expect tab.texts(css(".refusal")) == [taken_from_first]
    tab.click("Mark as down")
    expect tab.texts(css(".field-error")) == [taken_from_first]
    expect tab.value("Down since (UTC)") == "10:25"
    expect cora.open_tab("/stations").texts(css(".status")) == ["Up", "Up", "Up"]

    tab.type("Down since (UTC)", "")
    tab.click("Mark as down")
    expect tab.texts(css(".status")) == ["Up", "Up", "Down"] and standings(cora) == was
    expect cora.send(changing_since(cora, "Troll", "10:25")) fails e
      and e.message == taken_from_first
  })
}

test "a command that was sent in the backup stays sent, whatever time an outage is given" {
  play(() => {
    (cora, ann, _) = shared_backup()
    wait_until(cora, "12:05")
    ann.send(Server.sending.mark_sent(seen_version(ann, 1), :backup))
    mark_down_since(cora, "Troll", "10:25")
    expect standings(cora) == [:sent, :stranded]
  })
}

test "a time is from 24 hours before the present minute until now" {
  play(() => {
    (cora, _, _) = shared_backup()
    wait_until(cora, "10:45")
    expect mark_down_since(cora, "Troll", "10:46") fails e
      and e.message == "That's later than now. It's Mon 1 Mar 10:45 UTC."
    expect mark_down_since(cora, "Troll", "10:44", date: sunday) fails e
      and e.message == "That's more than 24 hours ago."
    mark_down_since(cora, "Troll", "10:45", date: each(sunday, monday))
  })
}

test "a time isn't before the minute when the previous outage ended" {
  play(() => {
    (cora, _, _) = shared_backup()
    wait_until(cora, "09:10")
    mark_down(cora, "Troll")
    wait_until(cora, "09:20")
    mark_up(cora, "Troll")
    wait_until(cora, "10:45")
    expect mark_down_since(cora, "Troll", "09:19") fails e
      and e.message == "Troll's previous outage lasted until Mon 1 Mar 09:20."
    mark_down_since(cora, "Troll", each("09:20", "09:21"))
  })
}

test "of two outages, the one that began first gets the backup" {
  (since, expected) =
    each(("09:20", [Standing.stranded, :on_backup]), ("09:35", [Standing.on_backup, :stranded]))
  play(() => {
    (cora, _, _) = shared_backup()
    wait_until(cora, "09:30")
    mark_down(cora, "Kiruna")
    wait_until(cora, "09:40")
    mark_down_since(cora, "Troll", since)
    expect standings(cora) == expected
  })
}

test "the form takes yesterday's date, but not without a time" with test_tabs {
  play(() => {
    (cora, _, _) = shared_backup()
    tab = cora.open_tab("/stations")
    tab.click("Mark Troll as down")
    tab.type("Date, if not today", "2027-02-28")
    tab.click("Mark as down")
    expect tab.texts(css(".field-error")) == ["Enter a time."]
    tab.type("Down since (UTC)", "23:50")
    expect preview(tab) == ["#2 TERN", "On backup", "#1 TERN", "No backup"]
    tab.click("Mark as down")
    tab.click("Book")
    expect tab.texts(css(".outage")) == ["Troll has been down since Sun 28 Feb 23:50."]
  })
}

test "a coordinator changes the time, which counts if it's before the slot's end" with test_tabs {
  play(() => {
    (cora, _, bo) = shared_backup()
    wait_until(cora, "10:45")
    mark_down(cora, "Troll")
    expect standings(cora) == [:on_backup, :stranded]
    cora.send(changing_since(cora, "Troll", "10:40"))
    expect standings(cora) == [:on_backup, :stranded]
    from_old_screen = changing_since(cora, "Troll", "10:42")

    tab = cora.open_tab("/stations")
    tab.click("Change time of the outage at Troll")
    expect tab.is_visible("The book has it as down since Mon 1 Mar 10:40.")
    tab.type("Down since (UTC)", "10:39")
    expect preview(tab) == ["#1 TERN", "Stranded", "#2 TERN", "On backup"]
    tab.click("Change time")
    expect cora.send(from_old_screen) fails e and e.code == "changed_elsewhere"
    expect bo.send(changing_since(bo, "Troll", "10:42")) fails e and e.kind is :forbidden
    expect standings(cora) == [:stranded, :on_backup]
    expect bo.open_tab("/").texts(css(".outage"))
      == ["Troll has been down since Mon 1 Mar 10:39. High wind"]

    // A later time can't take the backup away either, once that has begun.
    wait_until(cora, "12:00")
    expect cora.send(changing_since(cora, "Troll", "10:40")) fails e
      and e.message.contains("from #2 TERN")
  })
}

test "a form that was open through another's change is stopped once" with test_tabs {
  play(() => {
    (cora, _, _) = shared_backup()
    wait_until(cora, "10:45")
    mark_down(cora, "Troll")
    tab = cora.open_tab("/stations")
    tab.click("Change time of the outage at Troll")
    tab.type("Down since (UTC)", "10:39")
    cora.send(changing_since(cora, "Troll", "10:42"))
    expect becomes_true(5s, () => tab.is_visible("The book has it as down since Mon 1 Mar 10:42."))
    tab.click("Change time")
    expect standings(cora) == [:on_backup, :stranded]
    tab.click("Change time")
    expect standings(cora) == [:stranded, :on_backup]
  })
}

test "an old screen can't change an outage that has ended, or a newer one" {
  play(() => {
    (cora, _, _) = shared_backup()
    mark_down_since(cora, "Troll", "09:00")
    from_old_screen = changing_since(cora, "Troll", "09:00")
    mark_up(cora, "Troll")
    expect cora.send(from_old_screen) fails e and e.message == "Troll has been marked as working."
    mark_down_since(cora, "Troll", "09:00")
    expect cora.send(from_old_screen) fails e and e.code == "changed_elsewhere"
  })
}
