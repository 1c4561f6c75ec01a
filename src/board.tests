// These read back what the first screen shows, and compare it with answers worked out by hand.
import test_tabs { BrowserTab, css }
import server/scenarios { TestClient, becomes_true, move_clock }
import ./account { joined, signed_in }
import ./commands { Details }
import ./helpers {
  clock, details, enter, mark_down, mark_down_since, network, station_id, ten_minutes_from,
}
import ./main { play }
import ./slots { Series }

with scenarios, test_tabs

// Commands 1 and 2 share a backup, 3 has its own, and 4 has no slots. Returns Cora and Ann.
fn busy_morning() -> (TestClient, TestClient) {
  (cora, ann) = (network(), joined("ann"))
  _ = enter(ann, "Kiruna 10:00", "Svalbard 12:00")
  _ = enter(cora, "Troll 10:30", "Svalbard 12:00")
  _ = enter(cora, "Awarua 11:00", "Svalbard 13:00")
  _ = ann.send(Server.commands.add(none, Details { ..details(ann), clock: clock("11:15") }))
  (cora, ann)
}

fn column(tab: BrowserTab, position: Int) -> List<Text> {
  tab.texts(css("tbody tr > :nth-child({position}) .cell > *"))
}

test "the table and the figures show each command, and follow an outage" {
  play(() => {
    (cora, ann) = busy_morning()
    tab = ann.open_tab("/")
    expect tab.texts(css(".stats dd")) == ["3", "0", "1", "1"]
    expect column(tab, 1)
      == ["#4 TERN", "ann", "#1 TERN", "ann", "#2 TERN", "cora", "#3 TERN", "cora"]
    expect column(tab, 3)[..3] == ["—", "10:00–10:10", "Kiruna A1"]
    expect column(tab, 4)[3..]
      == ["12:00–12:10", "Svalbard A1 · shared with #1", "13:00–13:10", "Svalbard A1"]
    expect column(tab, 5)[..2] == ["Mon 1 Mar 11:15", "2 h 15 min left"]

    mark_down(cora, "Troll")
    expect becomes_true(5s, () => tab.texts(css(".stats dd")) == ["1", "1", "2", "0"])
    expect tab.texts(css("tbody a")) == ["#4 TERN", "#2 TERN", "#1 TERN", "#3 TERN"]
    expect column(tab, 2) == ["Needs slots", "On backup", "No backup", "Covered"]

    tab.click("Only mine")
    expect tab.texts(css("tbody a")) == ["#4 TERN", "#1 TERN"]
  })
}

test "an empty book offers its sample to a coordinator alone" {
  play(() => {
    waiting = joined("ann").open_tab("/")
    expect waiting.is_visible("The book is empty")
      and not waiting.is_visible("Load a sample network")
    signed_in("admin").open_tab("/").click("Load a sample network")
    expect becomes_true(5s, () => waiting.texts(css(".stats dd")) == ["5", "0", "0", "2"])
  })
}

test "the timeline draws each slot in its place, and ties each main slot to its backup" {
  play(() => {
    (cora, ann) = busy_morning()
    tab = ann.open_tab("/")
    expect tab.texts(css(".axis span")) == ["08:30", "09:30", "10:30", "11:30", "12:30", "13:30"]
    expect tab.texts(css(".lane b")) == ["Awarua", "Kiruna", "Svalbard", "Troll"]
    expect tab.texts(css(".kind-main a")) == ["3", "1", "2"]
    expect tab.texts(css(".kind-backup a")) == ["1", "2", "3"]
      and tab.count(css(".bar.kind-free")) == 3

    // Command 1's main slot is from minute 90 to 100 of the 360 shown, and its backup is at 210.
    mark_down(cora, "Kiruna")
    expect becomes_true(5s, () => tab.texts(css(".kind-lost a")) == ["1"])
    expect tab.attribute(css(".bar.kind-lost", text: "1"), "style")?.contains("left: 25") == true
    expect tab.attribute(css(".tie-on_backup"), "d") == "M 27.8 1.5 C 43.1 1.5 43.1 2.5 58.3 2.5"
    expect tab.name_of(css(".bar.kind-in_use"))
      == "Svalbard A1, 12:00–12:10. Backup in use: #1 TERN"

    tab.click("3 h")
    tab.click("Later")
    expect tab.texts(css(".axis span"))[..2] == ["10:00", "10:30"] and tab.count(css(".bar")) == 6
  })
}

fn hatches(tab: BrowserTab) -> List<Text> {
  List.filled_by(4, row => {
    hatch = css(".lane:nth-of-type({row + 1}) .hatch")
    if tab.count(hatch) == 0 { "" } else { tab.attribute(hatch, "style") else "" }
  })
}

test "a lane is hatched from when its outage began" {
  play(() => {
    cora = network()
    mark_down_since(cora, "Awarua", "07:00")
    mark_down_since(cora, "Kiruna", "08:48")
    move_clock(3h)
    mark_down(cora, "Troll")
    move_clock(-3h)

    // These are the 180 minutes from 08:30, and then those from 07:00 and from 05:30.
    tab = cora.open_tab("/")
    tab.click("3 h")
    expect hatches(tab) == ["left: 0%;", "left: 10%;", "", "left: 16.6667%;"]
    tab.click("Earlier")
    expect hatches(tab) == ["left: 0%;", "left: 60%;", "", "left: 66.6667%;"]
    tab.click("Earlier")
    expect hatches(tab) == ["left: 50%;", "", "", ""]
  })
}

test "each of a station's antennas has a lane of its own" {
  play(() => {
    cora = network()
    cora.send(Server.slots.add(station_id(cora, "Troll"), Series {
      ..ten_minutes_from("10:30"),
      antenna: "A2",
    }))

    tab = cora.open_tab("/")
    expect tab.texts(css(".lane small")) == ["A1", "A1", "A1", "A1", "A2"]
    expect tab.count(css(".lane:last-child .bar")) == 1
  })
}
