// Marking a station as down or working, and showing what an outage does to the commands.
import calls
import icons { Icon }
import widgets/dialog
import ../../share/advice
import ../../share/book { Book }
import ../../share/standing
import ../../share/station { Station }
import ../../share/utc
import ../../src/outages
import ./layout { Field }
import ./parts { StandingBadge }

pub view OutageButton(book: Book, station: Station) {
  live decision = calls.deciding_on(Int(station.outages.size))
  var is_asking = false

  if station.is_down(book.now) {
    <button
      aria-label="Mark {station.name} as working"
      on.click={await Server.outages.mark_up(station.id, @decision.seen)}
    >
      "Mark as working"
    </button>
  } else {
    <button aria-label="Mark {station.name} as down" on.click={@is_asking = true}>
      "Mark as down…"
    </button>
  }
  if @is_asking {
    <MarkDownDialog book={book} station={station} on.close={@is_asking = false}/>
  }
}

view MarkDownDialog(book: Book, station: Station, on.close) {
  <dialog.Dialog aria-label="Report an outage" class="roomy" on.close={on.close()}>
    // allow(unchecked-edit): the reason starts blank, and belongs to a new outage.
    <form
      on.submit={
        await Server.outages.mark_down(station.id, form)
        on.close()
      }
    >
      <hgroup><h2>"Mark {station.name} as down?"</h2><p>"This is what will change."</p></hgroup>
      <Impact book={book} station_id={station.id}/>
      <Field label="Reason (optional)" name="reason" autofocus/>
      <footer>
        <button type="button" on.click={on.close()}>"Cancel"</button>
        <button class="danger">"Mark as down"</button>
      </footer>
    </form>
  </dialog.Dialog>
}

// What would happen to each command if the station went down now.
pub view Impact(book: Book, station_id: Text) {
  live after = book.without(station_id)
  live affected = standing.changed(book, @after)

  if @affected.is_empty() { <p class="muted">"No command would be affected."</p> }
  <ul class="list impact">
    for command in @affected {
      <li>
        <div><b>{command.title()}</b><small>{advice.about(@after, command)}</small></div>
        <StandingBadge standing={standing.of(@after, command)}/>
      </li>
    }
  </ul>
}

// This draws nothing while the station is up.
pub view OutageAlert(station: Station, now: Moment) {
  outage = station.current_outage(now) else return

  <p class="alert danger outage">
    <Icon name={icons.triangle_alert}/>
    <span>
      <a href="/stations/{station.id}">{station.name}</a>
      " has been down since {utc.day_and_clock(outage.from)}"
      if station.down_until(now) is some(until) {
        ", and counts as down until {utc.day_and_clock(until)}"
      }
      ". {outage.reason}"
    </span>
  </p>
}
