import test_tabs { css }
import server/scenarios { anonymous }
import ./account { joined, signed_in }
import ./board
import ./main { play }

test "a coordinator adds stations, but not the same one twice" with scenarios, test_tabs {
  play(() => {
    tab = signed_in("admin").open_tab("/")
    expect tab.is_visible("No coordinator has entered a station yet.")
    for name in ["Troll", "Kiruna", " troll "] {
      tab.type("Station name", name)
      tab.click("Add station")
    }

    expect tab.is_visible("Troll is already in the book.")
    expect tab.texts(css(".station-cards h2")) == ["Kiruna", "Troll"]
  })
}

test "an operator can't change a station, and a visitor can't see one" with scenarios {
  play(() => {
    (admin, ann) = (signed_in("admin"), joined("ann"))
    id = admin.send(Server.stations.add("Troll"))
    expect ann.send(Server.stations.add("Kiruna")) fails e and e.kind is :forbidden
    expect ann.send(Server.stations.rename(id, Edit.of("Troll", "Mine"))) fails e
      and e.kind is :forbidden
    expect ann.send(Server.stations.remove(id)) fails e and e.kind is :forbidden
    expect anonymous().send(Server.board.current()) fails e and e.kind is :signed_out
  })
}
