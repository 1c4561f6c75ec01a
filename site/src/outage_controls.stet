// Marking a station as down or working, and showing what an outage does to the commands.
import calls
import editing { Draft }
import icons { Icon }
import widgets/dialog
import ../../share/advice
import ../../share/book { Book }
import ../../share/down_since { Since }
import ../../share/standing
import ../../share/station { Outage, Station }
import ../../share/utc
import ../../src/outages
import ./layout { Field }
import ./parts { StandingBadge }

pub view OutageButton(book: Book, station: Station) {
  live decision = calls.deciding_on(Int(station.outages.size))
  var is_asking = false

  if station.current_outage(book.now) is some(outage) {
    <button
      aria-label="Mark {station.name} as working"
      on.click={await Server.outages.mark_up(station.id, @decision.seen)}
    >
      "Mark as working"
    </button>
    <ChangeSinceButton book={book} station={station} outage={outage}/>
  } else {
    <button aria-label="Mark {station.name} as down" on.click={@is_asking = true}>
      "Mark as down…"
    </button>
  }
  if @is_asking {
    <MarkDownDialog book={book} station={station} on.close={@is_asking = false}/>
  }
}

view MarkDownDialog(book: Book, station: Station, on.close) {
  var draft = Draft<Since>.blank()

  <dialog.Dialog aria-label="Report an outage" class="roomy" on.close={on.close()}>
    // allow(unchecked-edit): the reason starts blank, and belongs to a new outage.
    <form
      edits={edit @draft}
      key={station.id}
      on.submit={
        await Server.outages.mark_down(station.id, form)
        on.close()
      }
    >
      <hgroup>
        <h2>"Mark {station.name} as down?"</h2>
        <p>"If it failed earlier, say when. Left blank, it's down from now."</p>
      </hgroup>
      <SinceFields draft={edit @draft}/>
      if @draft.date.text().is_blank() and @draft.clock.text().is_blank() {
        <Preview><Impact book={book} after={book.without(station.id)}/></Preview>
      } else {
        <Preview><ImpactSince book={book} station={station} draft={@draft}/></Preview>
      }
      <Field label="Reason (optional)" name="reason" autofocus/>
      <footer>
        <button type="button" on.click={on.close()}>"Cancel"</button>
        <button class="danger">"Mark as down"</button>
      </footer>
    </form>
  </dialog.Dialog>
}

view ChangeSinceButton(book: Book, station: Station, outage: Outage) {
  var is_asking = false

  <button aria-label="Change time of the outage at {station.name}" on.click={@is_asking = true}>
    "Change time…"
  </button>
  if @is_asking {
    <ChangeSinceDialog book={book} station={station} outage={outage} on.close={@is_asking = false}/>
  }
}

view ChangeSinceDialog(book: Book, station: Station, outage: Outage, on.close) {
  // The dialog shows the saved time, so only a change since it opened could go unnoticed.
  live decision = calls.deciding_on(station.outage_version(book.now))
  var draft = Draft<Since>.blank()

  <dialog.Dialog aria-label="Change an outage's time" class="roomy" on.close={on.close()}>
    <form
      edits={edit @draft}
      key={station.id}
      on.submit={
        await Server.outages.change_since(station.id, @decision.seen, form)
        on.close()
      }
    >
      <hgroup>
        <h2>"When did {station.name} go down?"</h2>
        <p>"The book has it as down since {utc.day_and_clock(outage.from)}."</p>
      </hgroup>
      <SinceFields draft={edit @draft}/>
      <Preview><ImpactSince book={book} station={station} draft={@draft}/></Preview>
      <footer>
        <button type="button" on.click={on.close()}>"Cancel"</button>
        <button class="primary">"Change time"</button>
      </footer>
    </form>
  </dialog.Dialog>
}

view SinceFields(edit draft: Draft<Since>) {
  <div class="field-grid">
    <Field label="Down since (UTC)" placeholder="HH:MM" value={edit @draft.clock}/>
    <Field label="Date, if not today" type="date" value={edit @draft.date}/>
  </div>
}

view Preview(children: view()) {
  <div class="stack" aria-live="polite"><h3>"What will change"</h3>children()</div>
}

view ImpactSince(book: Book, station: Station, draft: Draft<Since>) {
  if draft.value()?.moment(book.now) is some(since) {
    after = book.without_since(station.id, since)
    if down_since.refusal(book, after, station, since) is some(reason) {
      <p class="alert warning refusal">{reason}</p>
    } else {
      <Impact book={book} after={after}/>
    }
  } else {
    <p class="muted">"Enter a time as HH:MM, and it will be shown here."</p>
  }
}

// What would happen to each command if the book changed in this way.
pub view Impact(book: Book, after: Book) {
  live affected = standing.changed(book, after)

  if @affected.is_empty() { <p class="muted">"No command would be affected."</p> }
  <ul class="list impact">
    for command in @affected {
      <li>
        <div><b>{command.title()}</b><small>{advice.about(after, command)}</small></div>
        <StandingBadge standing={standing.of(after, command)}/>
      </li>
    }
  </ul>
}

// This draws nothing while the station is up.
pub view OutageAlert(station: Station, now: Moment) {
  outage = station.current_outage(now) else return

  <p class="alert danger outage">
    <Icon name={icons.triangle_alert}/>
    <span>
      <a href="/stations/{station.id}">{station.name}</a>
      " has been down since {utc.day_and_clock(outage.from)}"
      if station.down_until(now) is some(until) {
        ", and counts as down until {utc.day_and_clock(until)}"
      }
      ". {outage.reason}"
    </span>
  </p>
}
