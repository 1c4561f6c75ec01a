import test_tabs { css }
import server/scenarios { wait }
import ../share/standing { Standing }
import ./account { joined, signed_in }
import ./helpers { reserved_slots, standings }
import ./main { play }

test "a coordinator loads the sample, once" with scenarios {
  play(() => {
    admin = signed_in("admin")
    expect joined("ann").send(Server.sample.load()) fails e and e.kind is :forbidden
    admin.send(Server.sample.load())
    expect admin.send(Server.sample.load()) fails e and e.kind is :invalid
    expect reserved_slots(admin) == [
      "#1 Svalbard 09:25, Awarua 10:25",
      "#2 Troll 09:45, Awarua 10:25",
      "#3 Svalbard 11:05, Punta Arenas 12:25",
      "#4 Inuvik 11:45, Punta Arenas 12:25",
      "#5 Svalbard 12:45, Awarua 13:45",
    ]
  })
}

test "the example in README.md runs as shown, in the morning or just before midnight"
    with scenarios, test_tabs {
  play(() => {
    wait(each(0m, 14h + 54m))
    admin = signed_in("admin")
    tab = admin.open_tab("/")
    tab.click("Load a sample network")
    expect standings(admin) == List.filled(5, Standing.covered)

    tab.click("New command")
    tab.type("Satellite", "SKUA")
    tab.type("Deadline date (UTC)", "2027-03-02")
    tab.type("Deadline time (UTC)", "12:00")
    for station in ["Inuvik", "Awarua"] {
      tab.click(css("[aria-label={station}] .tick:first-child input"))
    }

    expect tab.texts(css(".proposal .place")) == ["Inuvik INU2", "Awarua AW1"]
    expect tab.is_visible("Shared with #1 KESTREL-2, #2 AURORA-7")
    tab.click("Reserve both slots")
    expect tab.is_visible("Covered") and tab.screen().contains("Send it from Inuvik")

    tab.click("Stations")
    tab.click("Mark Inuvik as down")
    tab.click("Mark as down")
    tab.click("Book")
    expect standings(admin)
      == [:no_backup, :no_backup, :no_backup, :on_backup, :covered, :on_backup]
    tab.click(css("tbody a", text: "#6 SKUA"))
    expect tab.is_visible("On backup") and tab.screen().contains("Send it from Awarua")

    tab.click("Stations")
    tab.click("Mark Inuvik as working")
    expect standings(admin) == List.filled(6, Standing.covered)
  })
}
