// The first screen: how every command stands, and where it is on the antennas.
import icons { Icon }
import ../../share/book { Book }
import ../../share/standing
import ../../share/station { Station }
import ../../share/utc
import ../../src/account
import ../../src/board
import ../../src/sample
import ./command_table { CommandTable }
import ./layout { Shell }
import ./notice_alert { NoticeAlert }
import ./outage_controls { Impact, OutageAlert }
import ./timeline { Timeline }

// `what_if` is the id of a station whose loss is being rehearsed. That changes only this screen.
view BoardScreen(edit what_if: Text = "") at "/" in Shell {
  live me = await Server.account.me()
  live book = await Server.board.current()
  live shown = @book.without(@what_if)

  <title>"Antenna book"</title>
  <main class="flow">
    <header>
      <hgroup><h1>"Antenna book"</h1><p>"{utc.day_and_clock(@book.now)} UTC"</p></hgroup>
      if not @book.stations.is_empty() {
        <select class="what-if" aria-label="Rehearse an outage" value={edit @what_if}>
          <option value="">"Rehearse an outage…"</option>
          for station in @book.stations
              if not station.is_down(@book.now) or station.id == @what_if {
            <option value={station.id}>"What if {station.name} fails?"</option>
          }
        </select>
        <a class="button primary" href="/new"><Icon name={icons.plus}/>"New command"</a>
      }
    </header>
    if @book.stations.is_empty() and @book.commands.is_empty() {
      <EmptyBook is_coordinator={@me.is_coordinator}/>
    } else {
      for command in @book.commands if command.operator_id == @me.id {
        if command.notice is some(notice) {
          <NoticeAlert book={@book} command={command} notice={notice} my_id={@me.id}/>
        }
      }
      for station in @book.stations { <OutageAlert station={station} now={@book.now}/> }
      if @book.station(@what_if) is some(station) and not station.is_down(@book.now) {
        <Rehearsal book={@book} station={station} on.close={@what_if = ""}/>
      }
      <Figures book={@shown}/>
      <Timeline book={@shown}/>
      <CommandTable book={@shown} my_id={@me.id}/>
    }
  </main>
}

view Rehearsal(book: Book, station: Station, on.close) {
  <div class="card stack rehearsal">
    <div class="row">
      <hgroup>
        <h2>"Rehearsal: if {station.name} failed now"</h2>
        <p>"Nothing has changed. This whole screen shows what would happen."</p>
      </hgroup>
      <button class="end" on.click={on.close()}>"End rehearsal"</button>
    </div>
    <Impact book={book} after={book.without(station.id)}/>
  </div>
}

view EmptyBook(is_coordinator: Bool) {
  <div class="empty">
    <Icon name={icons.radio_tower}/>
    <h2>"The book is empty"</h2>
    <p>"It begins when a coordinator enters the ground stations and their antenna slots."</p>
    if is_coordinator {
      <div class="row">
        <a class="button primary" href="/stations">"Enter stations"</a>
        <button on.click={await Server.sample.load()}>"Load a sample network"</button>
      </div>
    }
  </div>
}

view Figures(book: Book) {
  live standings = book.commands.map(command => standing.of(book, command))
  live at_risk = @standings.count(it => it is :stranded | :needs_slots | :overdue | :no_backup)
  live on_backup = @standings.count(it => it is :on_backup)
  live covered = book.commands.filter(command => standing.of(book, command) is :covered)
  live backups = Set.of(@covered.filter_map(command => command.pair().map(it => copy it.backup.id)))

  <dl class="stats">
    <div><dt>"Covered"</dt><dd>"{@covered.size}"</dd></div>
    <div><dt>"On a backup"</dt><dd class.warning={@on_backup > 0}>"{@on_backup}"</dd></div>
    <div><dt>"Need attention"</dt><dd class.danger={@at_risk > 0}>"{@at_risk}"</dd></div>
    <div><dt>"Slots saved by sharing"</dt><dd>"{@covered.size - @backups.size}"</dd></div>
  </dl>
}
