// Every antenna's slots against time, with a line from each main slot to its backup.
import icons { Icon }
import ../../share/book { Book }
import ../../share/slot { Slot }
import ../../share/standing
import ../../share/utc
import ./slot_usage { Kind }
import ./timeline_layout { Lane, Period }

const zooms: List<Int> = [3, 6, 12, 24]

pub view Timeline(book: Book) {
  var hours = 6
  var shift = 0h
  live period = Period { start: utc.round_down(book.now - 15m, 30m) + @shift, hours: @hours }
  live lanes = timeline_layout.lanes(book)

  <section aria-label="Timeline">
    <header>
      <h2>"Antennas"</h2>
      <div class="segmented" role="group" aria-label="Move in time">
        <button aria-label="Earlier" on.click={@shift -= 30m * @hours}>
          <Icon name={icons.chevron_left}/>
        </button>
        <button on.click={@shift = 0h}>"Now"</button>
        <button aria-label="Later" on.click={@shift += 30m * @hours}>
          <Icon name={icons.chevron_right}/>
        </button>
      </div>
      <div class="segmented" role="group" aria-label="Hours shown">
        for zoom in zooms {
          <button aria-pressed={zoom == @hours} on.click={@hours = zoom}>"{zoom} h"</button>
        }
      </div>
    </header>
    <div class="scroller">
      <div class="chart">
        <Axis period={@period}/>
        <div class="lanes">
          <Links book={book} period={@period} lanes={@lanes}/>
          for lane in @lanes key "{lane.station_id} {lane.antenna}" {
            <LaneRow book={book} period={@period} lane={lane}/>
          }
        </div>
      </div>
    </div>
    <ul class="legend">
      for kind in Kind.all {
        <li><span class="swatch kind-{kind.name}"></span>{kind.label}</li>
      }
    </ul>
  </section>
}

view Axis(period: Period) {
  <div class="axis">
    <div class="name">{utc.day(period.start)}</div>
    <div class="track">
      for i, mark in period.marks() key i { <span>{utc.clock(mark)}</span> }
    </div>
  </div>
}

view Links(book: Book, period: Period, lanes: List<Lane>) {
  <svg class="links" viewBox="0 0 100 {lanes.size}" preserveAspectRatio="none" aria-hidden="true">
    <path class="now" d="M {period.percent(book.now).to_fixed(1)} 0 V {lanes.size}"/>
    for command in book.commands {
      if command.pair() is some(pair) and timeline_layout.link(period, lanes, pair) is some(path) {
        <path class="tie tie-{standing.of(book, command).name}" d={path}/>
      }
    }
  </svg>
}

view LaneRow(book: Book, period: Period, lane: Lane) {
  live is_down = book.station(lane.station_id)?.is_down(book.now) == true

  <div class="lane" class.down={@is_down}>
    <a class="name" href="/stations/{lane.station_id}">
      <b>{book.station(lane.station_id)?.name else ""}</b>
      <small>
        {lane.antenna}
        if @is_down { " · down" }
      </small>
    </a>
    <div class="track">
      if timeline_layout.hatch_start(book, period, lane) is some(percent) {
        <div class="hatch" style.left="{percent}%"></div>
      }
      for slot in book.slots if period.shows(slot) and lane.has(slot) {
        <Bar book={book} period={period} slot={slot}/>
      }
    </div>
  </div>
}

view Bar(book: Book, period: Period, slot: Slot) {
  live usage = slot_usage.of(book, slot)
  live description = "{book.place(slot)}, {slot.hours()}. {@usage.summary()}"

  <div
    class="bar kind-{@usage.kind.name}"
    role="group"
    aria-label={@description}
    data-tip={@description}
    style.left="{period.percent(slot.starts)}%"
    style.right="{100.0 - period.percent(slot.ends)}%"
  >
    for command in @usage.commands {
      <a href="/commands/{command.id}" aria-label="Open {command.title()}">"{command.id}"</a>
    }
  </div>
}
