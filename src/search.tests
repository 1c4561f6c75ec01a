// The book's Search, which finds a command by its number, satellite, operator or maneuver notes.
import test_tabs { BrowserTab, css }
import server/scenarios { TestClient, becomes_true, wait }
import ./account { joined }
import ./board
import ./commands { Details }
import ./helpers { details, edit_command, move_by_hand, network, seen_version, wait_until }
import ./main { play }
import ./sending

with scenarios, test_tabs

fn enter_with_notes(client: TestClient, satellite: Str, notes: Str) {
  _ = client.send(Server.commands.add(none, Details { ..details(client), satellite, notes }))
}

// Returns Cora, Ann and Bo.
fn four_commands() -> (TestClient, TestClient, TestClient) {
  (cora, ann, bo) = (network(), joined("ann"), joined("bo"))
  enter_with_notes(ann, "TERN", "Event CDM-4471\nBurn 0.2 m/s prograde")
  enter_with_notes(ann, "PETREL", "Event CDM-4480")
  enter_with_notes(bo, "SKUA", "Screening due at noon\nSecond look at CDM-4471")
  enter_with_notes(cora, "FULMAR", "")
  (cora, ann, bo)
}

// Each row's command, and then any line of its notes.
fn listed(tab: BrowserTab) -> List<Text> { tab.texts(css("tbody a, tbody .note-line")) }

fn found(tab: BrowserTab, typed: Str) -> List<Text> {
  tab.type("Search", typed)
  listed(tab)
}

fn send_petrel(ann: TestClient) {
  move_by_hand(ann, 2, "Kiruna 10:00", "Svalbard 12:00")
  wait_until(ann, "10:00")
  ann.send(Server.sending.mark_sent(seen_version(ann, 2), :main))
}

test "a word is found in the notes, whatever its case, and as part of a longer one" {
  play(() => {
    tab = four_commands().0.open_tab("/")
    expect found(tab, "cdm-4471")
      == ["#1 TERN", "Event CDM-4471", "#3 SKUA", "Second look at CDM-4471"]
    expect found(tab, "CDM-44") == [
      "#1 TERN",
      "Event CDM-4471",
      "#2 PETREL",
      "Event CDM-4480",
      "#3 SKUA",
      "Second look at CDM-4471",
    ]
    tab.click("Only mine")
    expect listed(tab).is_empty()
  })
}

test "every word has to be found, in the notes or elsewhere" {
  play(() => {
    tab = four_commands().0.open_tab("/")
    expect found(tab, "prograde tern") == ["#1 TERN", "Burn 0.2 m/s prograde"]
    expect found(tab, "prograde 4471") == ["#1 TERN", "Event CDM-4471"]
    expect found(tab, "petrel prograde").is_empty()
  })
}

test "a command is still found by its number, satellite or operator" {
  play(() => {
    tab = four_commands().0.open_tab("/")
    expect found(tab, "skua") == ["#3 SKUA"] and found(tab, "fulmar") == ["#4 FULMAR"]
    expect found(tab, "#2") == ["#2 PETREL"] and found(tab, "ann") == ["#1 TERN", "#2 PETREL"]
    expect found(tab, "") == ["#1 TERN", "#2 PETREL", "#3 SKUA", "#4 FULMAR"]
  })
}

test "an operator finds their own commands by their notes, even once they're sent" {
  play(() => {
    (_, ann, bo) = four_commands()
    expect found(ann.open_tab("/"), "4480") == ["#2 PETREL", "Event CDM-4480"]
    send_petrel(ann)
    expect found(ann.open_tab("/"), "4480") == ["#2 PETREL", "Event CDM-4480"]
    expect found(bo.open_tab("/"), "noon") == ["#3 SKUA", "Screening due at noon"]
  })
}

test "the results follow an edit to the notes" {
  play(() => {
    (cora, ann, _) = four_commands()
    tab = cora.open_tab("/")
    expect found(tab, "4480") == ["#2 PETREL", "Event CDM-4480"]
    edit_command(ann, 2, it => { it.notes = "Event CDM-4502" })
    expect becomes_true(5s, () => listed(tab).is_empty())
    expect found(tab, "4502") == ["#2 PETREL", "Event CDM-4502"]
  })
}

test "a long line is cut to the 100 characters around its match" {
  play(() => {
    (cora, _, _) = four_commands()
    edit_command(cora, 4, it => { it.notes = "wait ".repeat(390) + "CDM-9000" })
    expect found(cora.open_tab("/"), "9000")
      == ["#4 FULMAR", "… " + "wait ".repeat(18) + "CDM-9000"]
  })
}

test "a number is found in a name however it's written, and in the notes only as it's typed" {
  play(() => {
    (cora, _, _) = four_commands()
    enter_with_notes(cora, "Cosmos 4471", "Seen by Cosmos")
    tab = cora.open_tab("/")
    expect found(tab, "4,471") == ["#5 Cosmos 4471"]
    expect found(tab, "cosmos") == ["#5 Cosmos 4471", "Seen by Cosmos"]
  })
}

test "an operator can't search another's notes, even those that a coordinator wrote" {
  play(() => {
    (cora, ann, bo) = four_commands()
    edit_command(cora, 3, it => it.notes.add(" and CDM-4480"))
    tab = ann.open_tab("/")
    expect found(tab, "cdm-44") == ["#1 TERN", "Event CDM-4471", "#2 PETREL", "Event CDM-4480"]
    expect found(tab, "skua noon").is_empty() and found(tab, "skua") == ["#3 SKUA"]
    sent = [cora, ann, bo].map(it => it.send(Server.commands.readable_notes(true)).map(n => n.id))
    expect sent == [[1, 2, 3], [1, 2], [3]]
  })
}

test "results keep the list's order, and searching changes nothing in the book" {
  play(() => {
    (cora, ann, _) = four_commands()
    move_by_hand(ann, 1, "Kiruna 10:00", "Svalbard 12:00")
    before = cora.send(Server.board.current())
    tab = cora.open_tab("/")
    expect found(tab, "cdm") == [
      "#2 PETREL",
      "Event CDM-4480",
      "#3 SKUA",
      "Second look at CDM-4471",
      "#1 TERN",
      "Event CDM-4471",
    ]
    tab.click("Command")
    expect listed(tab) == [
      "#1 TERN",
      "Event CDM-4471",
      "#2 PETREL",
      "Event CDM-4480",
      "#3 SKUA",
      "Second look at CDM-4471",
    ]
    expect cora.send(Server.board.current()) == before
  })
}

test "a search covers every page of the list, and its results have pages too" {
  play(() => {
    cora = network()
    for id in 1..=30 { enter_with_notes(cora, "TERN", "Event CDM-{4400 + id}") }
    tab = cora.open_tab("/")
    expect found(tab, "4430") == ["#30 TERN", "Event CDM-4430"]
    expect found(tab, "cdm").size == 2 * 25
    tab.click("Next page")
    expect listed(tab) == [26, 27, 28, 29, 30].flat_map(id => ["#{id} TERN", "Event CDM-44{id}"])
  })
}

test "a page is sent no notes until it searches, and none of a command that has left the list" {
  play(() => {
    (_, ann, _) = four_commands()
    expect ann.send(Server.commands.readable_notes(false)).is_empty()
    send_petrel(ann)
    wait(24h + 1m)
    expect ann.send(Server.commands.readable_notes(true)).map(it => it.id) == [1]
  })
}

test "with the server out of reach, a satellite is still found, and the notes catch up later" {
  play(() => {
    tab = four_commands().0.open_tab("/")
    tab.set_network(:offline)
    expect found(tab, "skua") == ["#3 SKUA"]
    wait(1m)
    expect found(tab, "4480").is_empty() and tab.is_visible("Still looking in the maneuver notes…")
    tab.set_network(:ok)
    expect becomes_true(1m, () => listed(tab) == ["#2 PETREL", "Event CDM-4480"])
    expect not tab.is_visible("Still looking in the maneuver notes…")
  })
}
