// The pair that the app proposes, with a way to pick another, or else why there's none.
import ../../share/book { Book }
import ../../share/command { Command }
import ../../share/pair { Pair }
import ../../share/planner
import ../../src/reservations { Choice }
import ./parts { PairCards }
import ../../share/utc

pub fn choice_of(pair: Pair) -> Choice {
  Choice { main_id: pair.main.id, backup_id: pair.backup.id }
}

// The pair that the operator picked, for as long as it's on offer, and otherwise the best one.
pub fn chosen(pairs: [Pair], picked: Choice?) -> Pair? {
  if pairs.first_where(pair => choice_of(pair) == picked) is some(pair) { return pair }
  try pairs.first()
}

pub view Proposal(
  book: Book,
  command: Command,
  pairs: List<Pair>,
  picked: Choice?,
  on.pick: Choice,
) {
  <div class="stack proposal" aria-live="polite">
    if chosen(pairs, picked) is some(pair) {
      if picked is not none and choice_of(pair) != picked {
        <p class="alert warning">
          "The pair that you picked is no longer on offer. This is the best one left."
        </p>
      }
      <PairCards book={book} command={command} pair={pair}/>
      <p class="muted">
        "The backup ends {utc.span(command.request.deadline - pair.backup.ends)} before the deadline."
      </p>
      if pairs.size > 1 {
        <Alternatives book={book} pairs={pairs} current={pair} on.pick={on.pick(value)}/>
      }
    } else {
      <NoPair book={book} command={command}/>
    }
  </div>
}

view Alternatives(book: Book, pairs: List<Pair>, current: Pair, on.pick: Choice) {
  live main_ids = Set.of(pairs.map(pair => pair.main.id))
  live backups = pairs
    .filter(it => it.main.id == current.main.id)
    .map(it => it.backup)
    .sorted_by(it => it.starts)

  fn pick_main(id: Str) {
    if pairs.first_where(it => it.main.id == id) is some(best) { on.pick(choice_of(best)) }
  }

  <details>
    <summary>"Choose from {pairs.size} possible pairs"</summary>
    <div class="field-grid alternatives">
      <label>
        "Main slot"
        <select value={current.main.id} on.change={pick_main(value)}>
          for slot in book.slots if @main_ids.has(slot.id) {
            <option value={slot.id}>{book.describe(slot)}</option>
          }
        </select>
      </label>
      <label>
        "Backup"
        <select
          value={current.backup.id}
          on.change={on.pick(Choice { main_id: current.main.id, backup_id: value })}
        >
          for slot in @backups { <option value={slot.id}>{book.describe(slot)}</option> }
        </select>
      </label>
    </div>
  </details>
}

view NoPair(book: Book, command: Command) {
  <p class="alert warning">
    "There's no pair yet. It takes a free slot and a later one at a different station, both before the deadline. Tick more slots, or ask a coordinator to add some."
  </p>
  <ul class="obstacles muted">
    for slot in book.slots if command.request.in_view.has(slot.id) {
      if planner.main_obstacle(book, command, slot) is some(obstacle) {
        <li>"{book.describe(slot)} {obstacle.phrase()}."</li>
      }
    }
  </ul>
}
