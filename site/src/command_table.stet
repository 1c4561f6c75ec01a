// Every command in the book, with the ones in most trouble first.
import fields
import extra/data_table { Query }
import ../../share/book { Book }
import ../../share/command { Command }
import ../../share/slot { Slot }
import ../../share/standing { Standing }
import ../../share/utc
import ../../src/commands
import ./note_search { SearchableNotes }
import ./parts { StandingBadge, numbers, time_left }

// The table sorts and searches by these fields, and its cells are drawn from the command.
data CommandRow {
  id: Int,
  title: Text,
  standing: Standing,
  deadline: Moment,
  operator: Text,

  // The search's words that are in the notes. Given the notes themselves, the table would also try
  // other spellings of a number, and list a command that has no line to show for it.
  words_in_notes: Text = "",
}

CommandRow is fields.Fields

fn row_for(book: Book, command: Command) -> CommandRow {
  CommandRow {
    id: command.id,
    title: command.title(),
    standing: standing.of(book, command),
    deadline: command.request.deadline,
    operator: book.operator_names.get(command.operator_id) else "",
  }
}

pub view CommandTable(book: Book, my_id: Text) {
  var is_only_mine = false
  var query = Query {}
  live words = @query.search_words()
  live is_searching = not @words.is_empty()
  live fetched = Server.commands.readable_notes(@is_searching)
  live notes = Map.of(@fetched else [], it => (it.id, SearchableNotes(it.text)))
  live plain_rows = book.commands
    .filter(it => not @is_only_mine or it.operator_id == my_id)
    .map(it => row_for(book, it))
  live rows = @plain_rows.map(row => CommandRow {
    ..row,
    words_in_notes: @notes.get(row.id)?.words_found(@words).join(" ") else "",
  })

  live columns = [
    data_table.column("title", "Command", also_shows: ["operator", "words_in_notes"]),
    data_table.column("standing", "Standing", cell_class: "card-top", searchable: false),
    data_table.column("main", "Main slot", has_data: false),
    data_table.column("backup", "Backup", has_data: false),
    data_table.column("deadline", "Deadline", searchable: false),
  ]
  live table = data_table.table(
    @rows,
    row => "{row.id}",
    @columns,
    @query,
    default_sort: "standing,deadline",
    on.query: @query = value,
  )

  <section>
    <header>
      <h2>"Commands"</h2>
      <label><input type="checkbox" role="switch" checked={edit @is_only_mine}/>"Only mine"</label>
      <div class="search"><data_table.Search table={@table}/></div>
    </header>
    <data_table.Table table={@table} label="Commands" empty="There are no commands to show.">
      view cell(row, field) {
        if book.commands.first_where(it => it.id == row.id) is some(command) {
          note_line = if field == "title" { @notes.get(row.id)?.excerpt(@words) } else { none }
          <Cell book={book} command={command} row={row} field={field} note_line={note_line}/>
        }
      }
    </data_table.Table>
    if @is_searching and @fetched is none {
      <p class="muted" role="status">"Still looking in the maneuver notes…"</p>
    }
    if @table.page_count > 1 { <data_table.Footer table={@table}/> }
  </section>
}

view Cell(book: Book, command: Command, row: CommandRow, field: Str, note_line: Text?) {
  <div class="cell">
    match (field, command.stage) {
      ("title", _) => {
        <a class="row-link" href="/commands/{row.id}">{row.title}</a>
        if note_line is some(line) { <span class="note-line">{line}</span> }
        <small>{row.operator}</small>
        if command.notice is not none { <span class="badge warning changed">"Slots changed"</span> }
      }
      ("standing", _) => <StandingBadge standing={row.standing}/>
      ("deadline", _) => {
        <span>{utc.day_and_clock(row.deadline)}</span>
        <small>{time_left(book, command) else ""}</small>
      }
      ("main", :reserved(pair)) => <SlotCell book={book} slot={pair.main}/>
      ("main", :sent(slot)) => <SlotCell book={book} slot={slot} note=" · sent here"/>
      ("backup", :reserved(pair)) => {
        sharers = book.sharers(command, pair.backup)
        note = if sharers.is_empty() { "" } else { " · shared with {numbers(sharers)}" }
        <SlotCell book={book} slot={pair.backup} note={note}/>
      }
      else => <span class="muted">"—"</span>
    }
  </div>
}

view SlotCell(book: Book, slot: Slot, note: Str = "") {
  <span class.lost={book.is_lost(slot)}>
    if utc.day(slot.starts) != utc.day(book.now) { "{utc.day(slot.starts)} " }
    {slot.hours()}
  </span>
  <small>"{book.place(slot)}{note}"</small>
}
