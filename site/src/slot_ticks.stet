// The boxes where an operator ticks the slots in which their satellite is in view.
import editing { Draft }
import ../../share/book { Book }
import ../../share/slot { Slot }
import ../../share/station { Station }
import ../../share/utc
import ../../src/commands { Details }
import ./parts { numbers }

pub view SlotTicks(book: Book, deadline: Moment?, edit draft: Draft<Details>) {
  live ticked = @draft.in_view.value() else []

  // A slot that's ticked stays on the screen, so that it can be unticked.
  live shown = book.slots.filter(slot => {
    @ticked.has(slot.id) or (book.now < slot.starts and slot.ends <= (deadline else book.now + 12h))
  })

  if @shown.is_empty() {
    <p class="empty">"The book has no slots between now and the deadline."</p>
  }
  for station in book.stations {
    slots = @shown.filter(slot => slot.station_id == station.id)
    if not slots.is_empty() {
      <StationTicks book={book} station={station} slots={slots} draft={edit @draft}/>
    }
  }
}

view StationTicks(book: Book, station: Station, slots: List<Slot>, edit draft: Draft<Details>) {
  <div class="station" role="group" aria-label={station.name}>
    <h3>
      {station.name}
      if station.is_down() { <span class="badge danger">"Down"</span> }
    </h3>
    <div class="ticks">
      for slot in slots {
        <label class="tick">
          <input
            type="checkbox"
            aria-label={book.describe(slot)}
            value={slot.id}
            checked={edit @draft.in_view}
          />
          <span>
            <b>{slot.hours()}</b>
            <small>"{utc.day(slot.starts)} · {slot.antenna}"</small>
            <Holders book={book} slot={slot}/>
          </span>
        </label>
      }
    </div>
  </div>
}

view Holders(book: Book, slot: Slot) {
  live holders = book.holders(slot)

  if @holders.any(it => it.pair()?.main.id == slot.id) {
    <small class="held-main">"Main of {numbers(@holders)}"</small>
  } else if not @holders.is_empty() {
    <small class="held-backup">"Backup of {numbers(@holders)}"</small>
  }
}
