// A screen that has lost the server.
import test_tabs { BrowserTab, css }
import server/scenarios { becomes_true, wait }
import ./helpers { mark_down, shared_backup, wait_until }
import ./main { play }

with scenarios, test_tabs

fn warnings(tab: BrowserTab) -> List<Text> { tab.texts(css(".out-of-date")) }

fn warning_since(clock: Str) -> Text {
  "This screen may be out of date since {clock} UTC on Mon 1 Mar. It shows what it last heard from the server."
}

fn dismiss_all(tab: BrowserTab) {
  while tab.is_visible("Dismiss") { tab.click("Dismiss") }
}

test "an offline screen says since when it may be out of date, until it has caught up" {
  set_time_limit(2m)
  (address, badge) = each(("/commands/1", "hgroup .badge"), ("/", "tbody tr:first-child .badge"))
  play(() => {
    (cora, ann, _) = shared_backup()
    tab = ann.open_tab(address)
    tab.set_network(:offline)
    wait(1m)
    expect warnings(tab) == [warning_since("09:00")]

    dismiss_all(tab)
    mark_down(cora, "Kiruna")
    wait_until(cora, "09:30")
    expect warnings(tab) == [warning_since("09:00")] and tab.texts(css(badge)) == ["Covered"]

    tab.set_network(:ok)
    expect becomes_true(20s, () => warnings(tab).is_empty())
    expect tab.screen().contains("On backup")
  })
}
