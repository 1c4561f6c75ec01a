// A ticked slot can leave the book, by being removed or by getting old. Its box goes with it.
import test_tabs { css, role }
import time
import server/scenarios { TestClient }
import ./account { signed_in }
import ./commands { Details }
import ./helpers { add_station, details, monday, ten_minutes_from }
import ./main { play }
import ./slots { Series }
import ./stations

with scenarios, test_tabs

const friday = time.Date { ..monday, day: 5 }

fn due_on_friday(client: TestClient) -> Details { Details { ..details(client), date: friday } }

test "a command whose hundred ticked slots were removed can be given new ones" {
  play(() => {
    admin = signed_in("admin")
    hundred = Series { ..ten_minutes_from("10:00"), count: 100, minutes_apart: 10 }
    admin.send(Server.slots.add(admin.send(Server.stations.add("Troll")), hundred))
    wanted = due_on_friday(admin)
    id = admin.send(Server.commands.add(none, wanted))
    admin.send(Server.slots.remove(wanted.in_view))
    add_station(admin, "Kiruna", ["11:00"])

    tab = admin.open_tab("/commands/{id}/edit")
    tab.click(role(:checkbox, "Kiruna A1 at Mon 1 Mar 11:00"))
    tab.click("Save")
    expect tab.texts(css(".facts dd")).last() == "1 slot"
  })
}
