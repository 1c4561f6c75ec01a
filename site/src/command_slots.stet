// A saved command's slots, with the buttons to reserve, change, release or use them.
import calls
import widgets/dialog
import ../../share/advice
import ../../share/book { Book }
import ../../share/command { Command }
import ../../share/maybe_sent
import ../../share/pair { Pair }
import ../../share/plan
import ../../share/planner
import ../../share/slot { Slot }
import ../../share/standing
import ../../src/reservations { Choice }
import ../../src/room { Finding }
import ../../src/sending { Via }
import ./move_question
import ./parts { PairCards }
import ./plan_dialog { PlanDialog }
import ./proposal { Proposal }

pub view CommandSlots(book: Book, command: Command, may_change: Bool, is_coordinator: Bool) {
  live status = standing.of(book, command)
  var is_changing = false
  var finding: Finding? = none

  <div class="stack">
    <p class="alert advice {@status.tone}" role="status">{advice.about(book, command)}</p>
    if command.pair() is some(pair) {
      <div class="reserved"><PairCards book={book} command={command} pair={pair}/></div>
      if may_change {
        <div class="row">
          <Decisions book={book} command={command} pair={pair} is_coordinator={is_coordinator}/>
          if @status is :covered {
            <button aria-pressed={@is_changing} on.click={@is_changing = not @is_changing}>
              "Change slots"
            </button>
          }
        </div>
      }
    }
    if may_change and @status is not :overdue and (@is_changing or @status is not :covered) {
      <NewSlots
        book={book}
        command={command}
        on.reserve={@is_changing = false}
        on.find={@finding = value}
      />
    }
    if @finding is some(finding) {
      <PlanDialog book={book} command={command} finding={finding} on.close={@finding = none}/>
    }
  </div>
}

view Decisions(book: Book, command: Command, pair: Pair, is_coordinator: Bool) {
  live decision = calls.deciding_on(command.version())
  live has_backup = standing.user_of(book, pair.backup.id)?.id == command.id

  action mark_sent(via: Via, slot: Slot) {
    skip if running

    question = "Was {command.title()} sent in its {via.name} slot?"
    was_down = book.downtime(slot)
    warning = match was_down {
      :nothing => ""
      :part => "{book.station_name(slot)} was down for part of that slot. "
      :throughout => "{book.station_name(slot)} was down throughout that slot. "
    }

    if await dialog.confirm(
      question,
      "{warning}This frees its other slot, and can't be undone.",
      accept: "Mark as sent",
    ) {
      await Server.sending.mark_sent(@decision.seen, via, was_told: was_down)
    }
  }

  action release() {
    skip if running

    begun = maybe_sent.slots(book, command)
    warning = if begun.is_empty() { "" } else { "{maybe_sent.warning(book, command, begun)} " }
    detail = "{warning}{command.title()} will have no contact until new ones are reserved."
    if await dialog.confirm(
      "Release both slots?",
      detail,
      accept: "Release",
      is_destructive: true,
    ) {
      await Server.reservations.release(@decision.seen, asked_about: begun.map(slot => slot.id))
    }
  }

  if pair.main.starts <= book.now {
    <SentButton
      book={book}
      slot={pair.main}
      name="main slot"
      is_coordinator={is_coordinator}
      on.click={mark_sent(:main, pair.main)}
    />
  }
  if pair.backup.starts <= book.now and @has_backup {
    <SentButton
      book={book}
      slot={pair.backup}
      name="backup"
      is_coordinator={is_coordinator}
      on.click={mark_sent(:backup, pair.backup)}
    />
  }
  <button on.click={release()}>"Release slots"</button>
}

view SentButton(book: Book, slot: Slot, name: Str, is_coordinator: Bool, on.click) {
  if is_coordinator or book.downtime(slot) is not :throughout {
    <button class.primary={not book.is_lost(slot)} on.click={on.click()}>
      "Sent in the {name}"
    </button>
  } else {
    <p class="ask muted">
      "{book.station_name(slot)} was down throughout the {name}. "
      "If the command did go up in it, ask a coordinator to mark it as sent."
    </p>
  }
}

view NewSlots(book: Book, command: Command, on.reserve, on.find: Finding) {
  live decision = calls.deciding_on(command.version())
  live pairs = planner.pairs(book, command).filter(pair => command.stage != :reserved(pair))
  var picked: Choice? = none

  action reserve(pair: Pair) {
    skip if running

    asked_about = (await move_question.ask(book, command)) else return
    await Server.reservations.reserve(
      @decision.seen,
      proposal.choice_of(pair),
      asked_about: asked_about,
    )
    await on.reserve()
  }

  <div class="card stack">
    <h2>
      if command.stage is :waiting { "Proposed slots" } else { "Proposed new slots" }
    </h2>
    <Proposal
      book={book}
      command={command}
      pairs={@pairs}
      picked={@picked}
      on.pick={@picked = value}
    />
    <div class="row">
      if proposal.chosen(@pairs, @picked) is some(pair) {
        <button class="primary" on.click={reserve(pair)}>
          if command.stage is :waiting { "Reserve both slots" } else { "Move to these slots" }
        </button>
      } else if plan.needs_room(book, command) {
        <button class="primary" on.click={await on.find(await Server.room.find_plan(command.id))}>
          "Make room"
        </button>
      }
      <a href="/commands/{command.id}/edit">"Tick other slots"</a>
    </div>
  </div>
}
