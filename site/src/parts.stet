// Small pieces that several screens draw.
import icons { Icon }
import ../../share/book { Book }
import ../../share/command { Command }
import ../../share/pair { Pair }
import ../../share/slot { Slot }
import ../../share/standing { Standing }
import ../../share/utc

pub view StandingBadge(standing: Standing) {
  <span class="badge {standing.tone}">{standing.label}</span>
}

pub fn numbers(commands: [Command]) -> Text { commands.map(it => "#{it.id}").join(", ") }

pub fn titles(commands: [Command]) -> Text { commands.map(it => it.title()).join(", ") }

// Returns none once the deadline has passed or no longer matters.
pub fn time_left(book: Book, command: Command) -> Text? {
  if command.stage is :sent(_) or command.request.deadline <= book.now { return none }
  "{utc.span(command.request.deadline - book.now)} left"
}

// A main slot and its backup, whether they're reserved or only proposed.
pub view PairCards(book: Book, command: Command, pair: Pair) {
  live backup_look = backup_kind_and_caption(book, command, pair.backup)

  <div class="pair">
    <SlotCard book={book} slot={pair.main} kind="main" heading="Main slot">
      "For this command alone"
    </SlotCard>
    <SlotCard book={book} slot={pair.backup} kind={@backup_look.0} heading="Backup">
      {@backup_look.1}
    </SlotCard>
  </div>
}

fn backup_kind_and_caption(book: Book, command: Command, backup: Slot) -> (Literal, Text) {
  sharers = book.sharers(command, backup)
  match standing.user_of(book, backup.id) {
    some(user) if user.id == command.id => ("in-use", "Needed by this command")
    some(user) => ("taken", "Gone to {user.title()}")
    none if sharers.is_empty() => ("backup", "Not shared")
    none => ("backup", "Shared with {titles(sharers)}")
  }
}

view SlotCard(book: Book, slot: Slot, kind: Literal, heading: Str, children: view()) {
  <div class="slot-card {kind}" class.lost={book.is_lost(slot)}>
    <h3>
      {heading}
      if book.is_lost(slot) { <span class="badge danger">"Lost to an outage"</span> }
    </h3>
    <p class="hours">{slot.hours()} <small>" UTC, {utc.day(slot.starts)}"</small></p>
    <p class="place"><Icon name={icons.radio_tower}/>{book.place(slot)}</p>
    <p class="sharing muted">children()</p>
  </div>
}
