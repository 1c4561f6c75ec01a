// An outage that's reported late, and the time that a coordinator gives it.
import test_tabs { BrowserTab, css }
import server/scenarios { kill, start }
import ./helpers { shared_backup, standings, wait_until }
import ./main { play }

with scenarios

fn preview(tab: BrowserTab) -> List<Text> { tab.texts(css(".impact b, .impact .badge")) }

test "a late report gives the backup to the command that lost its station" with test_tabs {
  play(() => {
    (cora, ann, _) = shared_backup()
    wait_until(cora, "10:45")
    tab = cora.open_tab("/stations")
    tab.click("Mark Troll as down")
    expect tab.is_visible("No command would be affected.")
    tab.type("Down since (UTC)", "10:25")
    expect preview(tab) == ["#1 TERN", "Stranded", "#2 TERN", "On backup"]
    expect standings(ann) == [:on_backup, :stranded]
    tab.click("Mark as down")
    expect standings(ann) == [:stranded, :on_backup]

    kill()
    start([])
    board = ann.open_tab("/")
    expect board.texts(css(".outage")) == ["Troll has been down since Mon 1 Mar 10:25."]
    expect board.texts(css("tbody a, tbody .badge"))
      == ["#1 TERN", "Stranded", "#2 TERN", "On backup"]
  })
}
