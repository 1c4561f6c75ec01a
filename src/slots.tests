import test_tabs { css, role }
import server/scenarios
import ./account { joined, signed_in }
import ./helpers { monday, slot_hours, ten_minutes_from }
import ./main { play }
import ./stations

with scenarios

test "a coordinator adds a series that runs past midnight, and removes it" with test_tabs {
  play(() => {
    admin = signed_in("admin")
    tab = admin.open_tab("/stations/{admin.send(Server.stations.add("Troll"))}")
    tab.type(role(:field, "Antenna"), "TR1")
    tab.type("Start (UTC)", "22:20")
    tab.type("How many", "3")
    tab.click("Add slots")
    expect tab.texts(css("tbody tr > :nth-child(2)"))
      == ["Mon 1 Mar 22:20–22:30", "Mon 1 Mar 23:55–00:05", "Tue 2 Mar 01:30–01:40"]

    tab.click(css("thead input"))
    tab.click("Remove selected")
    expect tab.is_visible("Remove 3 slots?")
    tab.click("Remove")
    expect tab.is_visible("There are no slots to come.")
  })
}

test "an antenna's slots may touch but not overlap, and a series is added whole or not at all" {
  play(() => {
    admin = signed_in("admin")
    troll = admin.send(Server.stations.add("Troll"))
    admin.send(Server.slots.add(troll, ten_minutes_from("11:00")))

    series = Series { ..ten_minutes_from("10:05"), antenna: " a1", count: 2, minutes_apart: 60 }
    expect admin.send(Server.slots.add(troll, series)) fails e
      and e.message == "11:05–11:15 on Mon 1 Mar overlaps 11:00–11:10 on A1, so nothing was added."

    admin.send(Server.slots.add(troll, ten_minutes_from("11:10")))
    admin.send(Server.slots.add(troll, Series { ..ten_minutes_from("11:05"), antenna: "A2" }))
    expect slot_hours(admin) == ["11:00–11:10", "11:05–11:15", "11:10–11:20"]
  })
}

test "an extra space in its name doesn't make a second antenna" {
  play(() => {
    admin = signed_in("admin")
    troll = admin.send(Server.stations.add("Troll"))
    series = Series { ..ten_minutes_from("11:00"), antenna: "Dish 1" }
    admin.send(Server.slots.add(troll, series))
    expect admin.send(Server.slots.add(troll, Series { ..series, antenna: "Dish  1" })) fails e
      and e.message.contains("overlaps 11:00–11:10 on Dish 1")
  })
}

test "a slot can't be in the past, years away, or at a station that has gone" {
  play(() => {
    admin = signed_in("admin")
    troll = admin.send(Server.stations.add("Troll"))
    expect admin.send(Server.slots.add(troll, ten_minutes_from("09:00"))) fails e
      and e.message == "That time has passed. It's now 09:00 UTC."
    far = Series { ..ten_minutes_from("10:00"), date: time.Date { ..monday, year: 9999 } }
    expect admin.send(Server.slots.add(troll, far)) fails e
      and e.message == "That's more than a year away."
    admin.send(Server.stations.remove(troll))
    expect admin.send(Server.slots.add(troll, ten_minutes_from("10:00"))) fails e
      and e.message == "That station has been removed."
  })
}

test "an operator sees a station's slots, but can't add or remove any" with test_tabs {
  play(() => {
    (admin, ann) = (signed_in("admin"), joined("ann"))
    troll = admin.send(Server.stations.add("Troll"))
    admin.send(Server.slots.add(troll, ten_minutes_from("10:00")))
    tab = ann.open_tab("/stations/{troll}")
    expect tab.is_visible("Mon 1 Mar 10:00–10:10") and not tab.is_visible("Add slots")
    expect ann.send(Server.slots.add(troll, ten_minutes_from("11:00"))) fails e
      and e.kind is :forbidden
    expect ann.send(Server.slots.remove([])) fails e and e.kind is :forbidden
  })
}
