// The boxes where an operator ticks the slots in which their satellite is in view.
import editing { Draft }
import ../../share/book { Book }
import ../../share/pair { Pair }
import ../../share/slot { Slot }
import ../../share/station { Station }
import ../../share/utc
import ../../src/commands { Details }
import ./parts { numbers }

pub view SlotTicks(book: Book, deadline: Moment?, reserved: Pair?, edit draft: Draft<Details>) {
  live ticked = Set.of(@draft.in_view.filter_map(tick => tick.value()))

  // A slot that's ticked stays on the screen, so that it can be unticked. So does one that's
  // reserved, so that it can be ticked again.
  live shown = tickable(book, reserved).filter(slot => {
    @ticked.has(slot.id)
      or slot == reserved?.main
      or slot == reserved?.backup
      or (book.now < slot.starts and slot.ends <= (deadline else book.now + 12h))
  })

  // A slot that has left the book has no box to untick, so it mustn't count toward the limit.
  fn drop_unseen_ticks() {
    boxes = @shown.map(slot => slot.id).filter(id => @ticked.has(id))
    @draft.in_view.retain(tick => tick.value() is some(id) and boxes.has(id))
  }

  if @shown.is_empty() {
    <p class="empty">"The book has no slots between now and the deadline."</p>
  }
  for station in book.stations {
    slots = @shown.filter(slot => slot.station_id == station.id)
    if not slots.is_empty() {
      <StationTicks
        book={book}
        station={station}
        slots={slots}
        draft={edit @draft}
        on.tick={drop_unseen_ticks()}
      />
    }
  }
}

// Reserved slots have to stay ticked, even once they're too old for the book.
fn tickable(book: Book, reserved: Pair?) -> List<Slot> {
  pair = reserved else return book.slots
  [pair.main, pair.backup].filter(slot => not book.slots.has(slot)) + book.slots
}

view StationTicks(
  book: Book,
  station: Station,
  slots: List<Slot>,
  edit draft: Draft<Details>,
  on.tick,
) {
  <div class="station" role="group" aria-label={station.name}>
    <h3>
      {station.name}
      if station.is_down(book.now) {
        <span class="badge danger">{station.status(book.now)}</span>
      }
    </h3>
    <div class="ticks">
      for slot in slots {
        <label class="tick">
          <input
            type="checkbox"
            aria-label={book.describe(slot)}
            value={slot.id}
            checked={edit @draft.in_view}
            on.change={on.tick()}
          />
          <span>
            <b>{slot.hours()}</b>
            <small>"{utc.day(slot.starts)} · {slot.antenna}"</small>
            <Holders book={book} slot={slot}/>
          </span>
        </label>
      }
    </div>
  </div>
}

view Holders(book: Book, slot: Slot) {
  live holders = book.holders(slot)

  if @holders.any(it => it.pair()?.main.id == slot.id) {
    <small class="held-main">"Main of {numbers(@holders)}"</small>
  } else if not @holders.is_empty() {
    <small class="held-backup">"Backup of {numbers(@holders)}"</small>
  }
}
