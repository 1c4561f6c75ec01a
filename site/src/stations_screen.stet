// Every ground station, and the coordinator's form for adding one.
import ../../share/station { Station }
import ../../src/account
import ../../src/board
import ../../src/stations
import ./layout { Shell }

view StationsScreen() at "/" in Shell {
  live me = await Server.account.me()
  live book = await Server.board.current()

  <title>"Stations"</title>
  <main class="flow">
    <header>
      <hgroup><h1>"Ground stations"</h1><p>"Open one to see its antenna slots."</p></hgroup>
      if @me.is_coordinator { <NewStationForm/> }
    </header>
    if @book.stations.is_empty() {
      <p class="empty">"No coordinator has entered a station yet."</p>
    }
    <ul class="station-cards">
      for station in @book.stations { <StationCard station={station}/> }
    </ul>
  </main>
}

view NewStationForm() {
  <form
    class="row"
    on.submit={
      _ = await Server.stations.add(form)
      form.reset()
    }
  >
    <div><input name="name" aria-label="Station name" placeholder="Station name" required/></div>
    <button class="primary">"Add station"</button>
  </form>
}

view StationCard(station: Station) {
  <li class="card stack"><h2>{station.name}</h2></li>
}
