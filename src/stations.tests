import test_tabs { css }
import server/scenarios { anonymous, wait }
import ./account { joined, signed_in }
import ./board
import ./helpers { enter, network, seen_version, slot_hours, station_id, ten_minutes_from }
import ./sending
import ./slots
import ./main { play }

test "a coordinator adds stations, but not the same one twice" with scenarios, test_tabs {
  play(() => {
    tab = signed_in("admin").open_tab("/stations")
    expect tab.is_visible("No coordinator has entered a station yet.")
    for name in ["Troll", "Kiruna", " troll "] {
      tab.type("Station name", name)
      tab.click("Add station")
    }

    expect tab.is_visible("Troll is already in the book.")
    expect tab.texts(css(".station-cards h2")) == ["Kiruna", "Troll"]
  })
}

test "an operator can't change a station, and a visitor can't see one" with scenarios {
  play(() => {
    (admin, ann) = (signed_in("admin"), joined("ann"))
    id = admin.send(Server.stations.add("Troll"))
    expect ann.send(Server.stations.add("Kiruna")) fails e and e.kind is :forbidden
    expect ann.send(Server.stations.rename(id, Edit.of("Troll", "Mine"))) fails e
      and e.kind is :forbidden
    expect ann.send(Server.stations.remove(id)) fails e and e.kind is :forbidden
    expect anonymous().send(Server.board.current()) fails e and e.kind is :signed_out
  })
}

test "a station is renamed, and removed once it has no slots to come" with scenarios, test_tabs {
  play(() => {
    admin = signed_in("admin")
    id = admin.send(Server.stations.add("Trol"))
    admin.send(Server.slots.add(id, ten_minutes_from("09:05")))
    expect admin.send(Server.stations.remove(id)) fails e and e.message.contains("slots to come")
    wait(15m)

    tab = admin.open_tab("/stations/{id}")
    tab.click("More")
    tab.click("Rename")
    tab.type("Station name", "Troll")
    tab.click("Save")
    expect tab.texts(css("h1")) == ["Troll"]

    tab.click("More")
    tab.click("Remove station")
    tab.click("Remove")
    expect tab.is_visible("No coordinator has entered a station yet.")
  })
}

test "a station can't be renamed as another, though it can be respelled" with scenarios {
  play(() => {
    cora = network()
    troll = station_id(cora, "Troll")
    expect cora.send(Server.stations.rename(troll, Edit.of("Troll", "KIRUNA"))) fails e
      and e.message == "Kiruna is already in the book."
    expect cora.send(Server.stations.rename(troll, Edit.of("Troll", "TROLL"))) == "TROLL"
  })
}

test "a station isn't entered twice under names that look the same" with scenarios {
  play(() => {
    admin = signed_in("admin")
    _ = admin.send(Server.stations.add("Punta Arenas"))
    respelled = each("Punta  Arenas", "Punta\u{a0}Arenas", "Punta Arenas\u{200b}")
    expect admin.send(Server.stations.add(respelled)) fails e
      and e.message == "Punta Arenas is already in the book."
  })
}

test "a station stays while a command holds one of its slots, or was sent in one" with scenarios {
  play(() => {
    cora = network()
    id = enter(cora, "Kiruna 10:00", "Svalbard 12:00")
    (remove_kiruna, remove_svalbard) = (
      Server.stations.remove(station_id(cora, "Kiruna")),
      Server.stations.remove(station_id(cora, "Svalbard")),
    )
    wait(5h)
    expect cora.send(remove_svalbard) fails e and e.message.contains("#1 TERN has the slot")
    cora.send(Server.sending.mark_sent(seen_version(cora, id), :main))
    expect cora.send(remove_kiruna) fails e and e.message.contains("#1 TERN has the slot")

    cora.send(remove_svalbard)
    expect slot_hours(cora).map(it => Text(it.first_bytes(5)))
      == ["10:00", "10:30", "11:00", "11:30", "12:30", "14:00", "17:55"]
  })
}
