// Every ground station, and the coordinator's form for adding one.
import ../../share/book { Book }
import ../../share/station { Station }
import ../../src/account
import ../../src/board
import ../../src/stations
import ./layout { Shell }
import ./outage_controls { OutageButton }
import ./slot_usage

view StationsScreen() at "/stations" in Shell {
  live me = await Server.account.me()
  live book = await Server.board.current()

  <title>"Stations"</title>
  <main class="flow">
    <header>
      <hgroup>
        <h1>"Ground stations"</h1><p>"How the slots still to come are used at each one."</p>
      </hgroup>
      if @me.is_coordinator { <NewStationForm/> }
    </header>
    if @book.stations.is_empty() {
      <p class="empty">"No coordinator has entered a station yet."</p>
    }
    <ul class="station-cards">
      for station in @book.stations {
        <StationCard book={@book} station={station} is_coordinator={@me.is_coordinator}/>
      }
    </ul>
  </main>
}

view NewStationForm() {
  <form
    class="row"
    on.submit={
      _ = await Server.stations.add(form)
      form.reset()
    }
  >
    <div><input name="name" aria-label="Station name" placeholder="Station name" required/></div>
    <button class="primary">"Add station"</button>
  </form>
}

view StationCard(book: Book, station: Station, is_coordinator: Bool) {
  live kinds = book.slots_left_at(station.id).map(slot => slot_usage.of(book, slot).kind)
  live in_use = @kinds.count(it => it is :in_use)
  live is_down = station.is_down(book.now)

  <li class="card stack" class.down={@is_down}>
    <div class="row">
      <h2><a href="/stations/{station.id}">{station.name}</a></h2>
      <span class="status end" class.danger={@is_down} class.success={not @is_down}>
        {station.status(book.now)}
      </span>
    </div>
    <dl class="counts">
      <div><dt>"Free"</dt><dd>"{@kinds.count(it => it is :free)}"</dd></div>
      <div><dt>"Main"</dt><dd>"{@kinds.count(it => it is :main)}"</dd></div>
      <div><dt>"Backup"</dt><dd>"{@kinds.count(it => it is :backup)}"</dd></div>
      <div><dt>"Backup in use"</dt><dd class.warning={@in_use > 0}>"{@in_use}"</dd></div>
    </dl>
    <div class="row">
      <a class="button" href="/stations/{station.id}" aria-label="Slots at {station.name}">
        "Slots"
      </a>
      if is_coordinator { <OutageButton book={book} station={station}/> }
    </div>
  </li>
}
