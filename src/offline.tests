// A screen that has lost the server.
import test_server
import test_tabs { BrowserTab, css }
import server/scenarios { becomes_true, kill, move_clock, start, wait }
import ./helpers { mark_down, move_by_hand, shared_backup, station_id, wait_until }
import ./main { play }

with scenarios, test_tabs

fn warnings(tab: BrowserTab) -> List<Text> { tab.texts(css(".out-of-date")) }

fn warning_since(clock: Str) -> Text {
  "This screen may be out of date since {clock} UTC on Mon 1 Mar. It shows what it last heard from the server."
}

fn dismiss_all(tab: BrowserTab) {
  while tab.is_visible("Dismiss") { tab.click("Dismiss") }
}

test "an offline screen says since when it may be out of date, until it has caught up" {
  set_time_limit(2m)
  (address, badge) = each(("/commands/1", "hgroup .badge"), ("/", "tbody tr:first-child .badge"))
  play(() => {
    (cora, ann, _) = shared_backup()
    tab = ann.open_tab(address)
    tab.set_network(:offline)
    wait(1m)
    expect warnings(tab) == [warning_since("09:00")]

    dismiss_all(tab)
    mark_down(cora, "Kiruna")
    wait_until(cora, "09:30")
    expect warnings(tab) == [warning_since("09:00")] and tab.texts(css(badge)) == ["Covered"]

    tab.set_network(:ok)
    expect becomes_true(20s, () => warnings(tab).is_empty())
    expect tab.screen().contains("On backup")
  })
}

type Loss = offline | server_stopped | every_call_lost | while_hidden

// Loses the server that many seconds after 09:01, and then finds it again.
fn expect_a_warning(tab: BrowserTab, loss: Loss, seconds: Int) {
  wait(1m + 1s * seconds)
  expect warnings(tab).is_empty()
  if loss is :while_hidden { tab.hide() }
  match loss {
    :offline | :while_hidden => tab.set_network(:offline)
    :every_call_lost => tab.set_network(:lost_request(test_server.every_time), only: "/_calls/")
    :server_stopped => kill()
  }

  wait(1m)
  tab.show()
  dismiss_all(tab)
  expect warnings(tab) == [warning_since("09:01")]

  if loss is :server_stopped { start([]) } else { tab.set_network(:ok) }
  expect becomes_true(30s, () => warnings(tab).is_empty())
}

test "a screen warns within a minute, however and whenever it loses the server" {
  set_time_limit(2m)
  (loss, seconds) = (each(Loss.all), each(3, 17, 42))
  play(() => expect_a_warning(shared_backup().1.open_tab("/commands/1"), loss, seconds))
}

test "so does every other screen that shows a part of the book" {
  set_time_limit(2m)
  play(() => {
    (cora, ann, _) = shared_backup()
    station = "/stations/{station_id(cora, "Kiruna")}"
    address = each("/stations", station, "/commands/1/edit", "/new")
    expect_a_warning(ann.open_tab(address), :offline, 3)
  })
}

test "wherever someone goes while they're offline, the book has its warning and its latest news" {
  set_time_limit(3m)
  moves = [
    each("Book", "Stations", "#1 TERN", "back"),
    each("Book", "Go to the book", "back"),
    each("Book", "back"),
  ]
  play(() => {
    (cora, ann, _) = shared_backup()
    tab = ann.open_tab("/commands/1")
    tab.click("Book")
    move_by_hand(cora, 1, "Kiruna 11:30", "Svalbard 13:00")
    wait(130s)
    tab.set_network(:offline)
    wait(1m)
    for move in moves {
      if move == "back" {
        if tab.address() != "/commands/1" or tab.is_visible("Go to the book") { tab.back() }
      } else if tab.count(css("a", text: move)) == 1 {
        tab.click(css("a", text: move))
      }

      for _ in 0..5 {
        expect tab.count(css(".shell")) == 0 or warnings(tab) == [warning_since("09:02")]
        expect not tab.screen().contains("Send it from Kiruna A1 at Mon 1 Mar 10:00")
        wait(1s)
      }
    }
  })
}

test "a screen that's in touch never warns, even if the server's clock is changed" {
  set_time_limit(2m)
  play(() => {
    tab = shared_backup().1.open_tab("/commands/1")
    for change in [0m, 3h, -3h] {
      move_clock(change)

      // Until the next book comes, the screen really is hours behind.
      wait(2s)
      for _ in 0..130 {
        wait(1s)
        expect warnings(tab).is_empty()
      }
    }
  })
}
