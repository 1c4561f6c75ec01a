// One station, with its antenna slots.
import editing { Draft }
import router
import widgets/dialog
import widgets/menus
import ../../share/station { Station }
import ../../src/account
import ../../src/board
import ../../src/stations
import ./layout { Field, Shell }
import ./outage_controls { OutageAlert, OutageButton }
import ./station_slots { NewSlotsForm, SlotTable }

view StationScreen(id: Text) at "/stations/{id}" in Shell {
  live me = await Server.account.me()
  live book = await Server.board.current()

  <main class="flow">
    if @book.station(id) is some(station) {
      <title>{station.name}</title>
      <header>
        <h1>{station.name}</h1>
        if @me.is_coordinator {
          <OutageButton book={@book} station={station}/>
          <StationMenu station={station}/>
        }
      </header>
      <OutageAlert station={station} now={@book.now}/>
      <div class.with-aside={@me.is_coordinator}>
        <div class="stack">
          <h2>"Antenna slots"</h2>
          <SlotTable book={@book} station_id={id} may_remove={@me.is_coordinator}/>
        </div>
        if @me.is_coordinator { <NewSlotsForm station_id={id} now={@book.now}/> }
      </div>
    } else {
      <p class="empty">"That station isn't in the book."</p>
    }
  </main>
}

view StationMenu(station: Station) {
  var is_renaming = false

  action remove() {
    skip if running

    if await dialog.confirm("Remove {station.name}?", accept: "Remove", is_destructive: true) {
      await Server.stations.remove(station.id)
      router.push("/stations")
    }
  }

  <menus.Menu>
    view label() { "More" }
    <menus.MenuItem on.click={@is_renaming = true}>"Rename"</menus.MenuItem>
    <menus.MenuItem on.click={remove()}>"Remove station"</menus.MenuItem>
  </menus.Menu>
  if @is_renaming {
    <RenameDialog station={station} on.close={@is_renaming = false}/>
  }
}

view RenameDialog(station: Station, on.close) {
  var draft = Draft.of(station.name)

  <dialog.Dialog aria-label="Rename station" on.close={on.close()}>
    <form
      edits={edit @draft}
      key={station.id}
      on.submit={
        await Server.stations.rename(station.id, form)
        on.close()
      }
    >
      <Field label="Station name" value={edit @draft} required autofocus/>
      <footer>
        <button type="button" on.click={on.close()}>"Cancel"</button>
        <button class="primary">"Save"</button>
      </footer>
    </form>
  </dialog.Dialog>
}
