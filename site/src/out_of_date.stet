// The warning on a screen that has lost the server. Stet has a notice for that too, but it can be
// dismissed, and doesn't say since when.
import icons { Icon }
import ../../share/utc
import ../../src/board

// This is over two of the server's heartbeats, and well within a minute.
const longest_silence = 40s
const checks = 8  // in that time

// These outlast the view, since Back can bring a screen's old results with no server.
var last_beat: Moment? = none
var is_silent = false

task notice_silence {
  restart on @last_beat

  @is_silent = false

  // A device that sleeps stops its timers, and one whose clock is set back still counts them.
  heard_at = Clock.now()
  for _ in 0..checks {
    await sleep(longest_silence / checks)
    if Clock.now() - heard_at >= longest_silence { break }
  }

  @is_silent = true
}

pub view OutOfDate() {
  live book = Server.board.current()
  live beat = Server.board.heartbeat()

  task hear {
    restart on @beat

    if @beat is not none { @last_beat = @beat }
  }

  // A heartbeat may get through where the whole book doesn't.
  if @book?.now is some(since)
      and (@is_silent or (@last_beat is some(beat) and beat - since > 1m)) {
    <p class="alert warning out-of-date" role="alert">
      <Icon name={icons.wifi_off}/>
      <span>
        "This screen may be out of date since {utc.clock(since)} UTC on {utc.day(since)}. "
        "It shows what it last heard from the server."
      </span>
    </p>
  }
}
