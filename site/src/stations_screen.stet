// Every ground station, and the coordinator's form for adding one.
import ../../share/book { Book }
import ../../share/station { Station }
import ../../src/account
import ../../src/board
import ../../src/stations
import ./layout { Shell }

view StationsScreen() at "/stations" in Shell {
  live me = await Server.account.me()
  live book = await Server.board.current()

  <title>"Stations"</title>
  <main class="flow">
    <header>
      <hgroup><h1>"Ground stations"</h1><p>"Open one to see its antenna slots."</p></hgroup>
      if @me.is_coordinator { <NewStationForm/> }
    </header>
    if @book.stations.is_empty() {
      <p class="empty">"No coordinator has entered a station yet."</p>
    }
    <ul class="station-cards">
      for station in @book.stations { <StationCard book={@book} station={station}/> }
    </ul>
  </main>
}

view NewStationForm() {
  <form
    class="row"
    on.submit={
      _ = await Server.stations.add(form)
      form.reset()
    }
  >
    <div><input name="name" aria-label="Station name" placeholder="Station name" required/></div>
    <button class="primary">"Add station"</button>
  </form>
}

view StationCard(book: Book, station: Station) {
  live slots = book.slots_left_at(station.id)

  <li class="card stack">
    <h2><a href="/stations/{station.id}">{station.name}</a></h2>
    <p class="muted">"{@slots.size.with_noun("slot", "slots")} to come"</p>
  </li>
}
