// A saved command's slots, with the buttons to reserve, change, release or use them.
import calls
import widgets/dialog
import ../../share/advice
import ../../share/book { Book }
import ../../share/command { Command }
import ../../share/pair { Pair }
import ../../share/planner
import ../../share/standing
import ../../src/reservations { Choice }
import ../../src/sending { Via }
import ./parts { PairCards }
import ./proposal { Proposal }

pub view CommandSlots(book: Book, command: Command, may_change: Bool) {
  live status = standing.of(book, command)
  var is_changing = false

  <div class="stack">
    <p class="alert advice {@status.tone}" role="status">{advice.about(book, command)}</p>
    if command.pair() is some(pair) {
      <div class="reserved"><PairCards book={book} command={command} pair={pair}/></div>
      if may_change {
        <div class="row">
          <Decisions book={book} command={command} pair={pair}/>
          if @status is :covered {
            <button aria-pressed={@is_changing} on.click={@is_changing = not @is_changing}>
              "Change slots"
            </button>
          }
        </div>
      }
    }
    if may_change and @status is not :overdue and (@is_changing or @status is not :covered) {
      <NewSlots book={book} command={command} on.reserve={@is_changing = false}/>
    }
  </div>
}

view Decisions(book: Book, command: Command, pair: Pair) {
  live decision = calls.deciding_on(command.version())
  live has_backup = standing.user_of(book, pair.backup.id)?.id == command.id

  action mark_sent(via: Via) {
    skip if running

    question = "Was {command.title()} sent in its {via.name} slot?"
    if await dialog.confirm(
      question,
      "This frees its other slot, and can't be undone.",
      accept: "Mark as sent",
    ) {
      await Server.sending.mark_sent(@decision.seen, via)
    }
  }

  action release() {
    skip if running

    detail = "{command.title()} will have no contact until new ones are reserved."
    if await dialog.confirm(
      "Release both slots?",
      detail,
      accept: "Release",
      is_destructive: true,
    ) {
      await Server.reservations.release(@decision.seen)
    }
  }

  if pair.main.starts <= book.now {
    <button class.primary={not book.is_lost(pair.main)} on.click={mark_sent(:main)}>
      "Sent in the main slot"
    </button>
  }
  if pair.backup.starts <= book.now and @has_backup {
    <button class="primary" on.click={mark_sent(:backup)}>"Sent in the backup"</button>
  }
  <button on.click={release()}>"Release slots"</button>
}

view NewSlots(book: Book, command: Command, on.reserve) {
  live decision = calls.deciding_on(command.version())
  live pairs = planner.pairs(book, command).filter(pair => command.stage != :reserved(pair))
  var picked: Choice? = none

  action reserve(pair: Pair) {
    skip if running

    await Server.reservations.reserve(@decision.seen, proposal.choice_of(pair))
    await on.reserve()
  }

  <div class="card stack">
    <h2>
      if command.stage is :waiting { "Proposed slots" } else { "Proposed new slots" }
    </h2>
    <Proposal book={book} command={command} pairs={@pairs} picked={edit @picked}/>
    <div class="row">
      if proposal.chosen(@pairs, @picked) is some(pair) {
        <button class="primary" on.click={reserve(pair)}>
          if command.stage is :waiting { "Reserve both slots" } else { "Move to these slots" }
        </button>
      }
      <a href="/commands/{command.id}/edit">"Tick other slots"</a>
    </div>
  </div>
}
