import test_tabs { css }
import server/scenarios { kill, start }
import ./account { joined }
import ./helpers { booking, choice, enter, mark_down, network, seen_version, standings, station_id }
import ./main { play }
import ./reservations

with scenarios

test "an outage brings a backup into use, lasts through a restart, and ends" {
  play(() => {
    (cora, ann) = (network(), joined("ann"))
    _ = enter(ann, "Kiruna 10:00", "Svalbard 12:00")
    _ = enter(ann, "Troll 10:30", "Svalbard 12:00")
    mark_down(cora, "Kiruna")
    kill()
    start([])
    expect standings(ann) == [:on_backup, :no_backup]
    cora.send(Server.outages.mark_up(station_id(cora, "Kiruna"), Seen.of(1)))
    expect standings(ann) == [:covered, :covered]
  })
}

test "an old screen can't reserve at a station that's down, or share a backup that's in use" {
  play(() => {
    (cora, ann) = (network(), joined("ann"))
    _ = enter(ann, "Kiruna 10:00", "Svalbard 12:00")
    sharing = booking(ann, "Troll 10:30", "Svalbard 12:00")
    mark_down(cora, "Kiruna")
    expect ann.send(sharing) fails e and e.message.contains("is in use by #1 TERN")
    expect enter(ann, "Kiruna 11:30", "Troll 14:00") fails e and e.message.contains("that's down")
    expect enter(ann, "Troll 10:30", "Kiruna 11:30") fails e and e.message.contains("that's down")
  })
}

test "only a coordinator marks a station, and an old screen can't end a newer outage" {
  play(() => {
    (cora, ann) = (network(), joined("ann"))
    end_first_outage = Server.outages.mark_up(station_id(cora, "Troll"), Seen.of(1))
    expect mark_down(ann, "Troll") fails e and e.kind is :forbidden
    mark_down(cora, "Troll")
    expect mark_down(cora, "Troll") fails e and e.message == "Troll is already marked as down."
    expect ann.send(end_first_outage) fails e and e.kind is :forbidden
    cora.send(end_first_outage)
    expect cora.send(end_first_outage) fails e
      and e.message == "Troll is already marked as working."
    mark_down(cora, "Troll")
    expect cora.send(end_first_outage) fails e and e.code == "changed_elsewhere"
  })
}

test "a command on its backup can make that its main slot, unless it's still shared" {
  play(() => {
    (cora, ann) = (network(), joined("ann"))
    first = enter(ann, "Kiruna 10:00", "Svalbard 12:00")
    second = enter(cora, "Troll 10:30", "Svalbard 12:00")
    mark_down(cora, "Kiruna")
    promote = Server.reservations.reserve(
      seen_version(ann, first),
      choice(ann, "Svalbard 12:00", "Troll 14:00"),
    )
    expect ann.send(promote) fails e and e.message.contains("is the backup of #2")
    cora.send(Server.reservations.release(seen_version(cora, second)))
    ann.send(promote)
    expect standings(ann) == [:covered, :needs_slots]
  })
}

test "a command on its backup can keep that as it moves, unless another is in line for it" {
  play(() => {
    (cora, ann) = (network(), joined("ann"))
    first = enter(ann, "Kiruna 10:00", "Svalbard 12:00")
    second = enter(cora, "Troll 10:30", "Svalbard 12:00")
    mark_down(cora, "Kiruna")
    mark_down(cora, "Troll")
    move = Server.reservations.reserve(
      seen_version(ann, first),
      choice(ann, "Awarua 11:00", "Svalbard 12:00"),
    )
    expect ann.send(move) fails e and e.message.contains("is needed by #2 TERN")
    cora.send(Server.reservations.release(seen_version(cora, second)))
    ann.send(move)
    expect standings(ann) == [:covered, :needs_slots]
  })
}

test "a coordinator sees which backups will come into use, and then that they have" with test_tabs {
  play(() => {
    cora = network()
    _ = enter(cora, "Troll 10:30", "Svalbard 12:00")
    _ = enter(cora, "Kiruna 10:00", "Svalbard 12:00")
    _ = enter(cora, "Awarua 11:00", "Troll 14:00")
    tab = cora.open_tab("/stations")
    tab.click("Mark Kiruna as down")
    expect tab.texts(css(".impact b, .impact .badge"))
      == ["#2 TERN", "On backup", "#1 TERN", "No backup"]
    tab.type("Reason (optional)", "Ice on the dish")
    tab.click("Mark as down")
    expect tab.texts(css(".status")) == ["Up", "Down", "Up", "Up"]
    expect tab.texts(css(".counts dd")).join("") == "1100" + "0000" + "1001" + "0110"

    tab.click("Slots at Svalbard")
    expect tab.texts(css("tbody tr > :nth-child(4)")) == ["Backup in use: #2 TERN", "Free"]
    tab.click("Book")
    expect tab.texts(css(".outage"))
      == ["Kiruna has been down since Mon 1 Mar 09:00. Ice on the dish"]
    tab.click(css(".outage a"))
    tab.click("Mark Kiruna as working")
    expect standings(cora) == [:covered, :covered, :covered]
  })
}

test "an operator rehearses an outage, which changes nothing" with test_tabs {
  play(() => {
    (_, ann) = (network(), joined("ann"))
    _ = enter(ann, "Kiruna 10:00", "Svalbard 12:00")
    tab = ann.open_tab("/")
    tab.type("Rehearse an outage", "What if Kiruna fails?")
    expect tab.texts(css("tbody .badge")) == ["On backup"] and standings(ann) == [:covered]
    expect tab.texts(css(".stats dd")) == ["0", "1", "0", "0"]
    expect tab.texts(css(".kind-in_use a")) == ["1"]
    tab.click("End rehearsal")
    expect tab.texts(css("tbody .badge")) == ["Covered"]
    tab.click("Stations")
    expect tab.count(css("main button")) == 0
  })
}
