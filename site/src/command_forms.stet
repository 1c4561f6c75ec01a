// The screens for entering a command and for editing one.
import drafts
import editing { Draft }
import router
import time
import ../../share/book { Book }
import ../../share/command { Command, Request }
import ../../share/pair { Pair }
import ../../share/planner
import ../../share/utc
import ../../src/board
import ../../src/commands { Details }
import ../../src/reservations { Choice }
import ./layout { Field, Shell }
import ./proposal { Proposal }
import ./slot_ticks { SlotTicks }

// The picked pair is in the draft so that it's kept with the rest.
data NewCommand { details: Details, picked: Choice? = none }

view NewCommandScreen() at "/new" in Shell {
  live book = await Server.board.current()
  var draft =
    Draft<NewCommand>.blank().preset((edit new) => new.details.date.set(time.date(@book.now)))
  live picked = @draft.picked.value()
  live command = unsaved_command(@draft.details)
  live pairs = @command.map(it => planner.pairs(@book, it)) else []
  live choice = proposal.chosen(@pairs, @picked).map(proposal.choice_of)

  fn save(entered: NewCommand) -> Int { await Server.commands.add(@choice, entered.details) }

  <title>"New command"</title>
  <main class="flow">
    <h1>"New avoidance command"</h1>
    <form
      class="with-aside"
      edits={edit @draft}
      key={1}
      on.submit={
        id = await save(form)
        form.reset()
        router.push("/commands/{id}")
      }
    >
      <div class="stack">
        <drafts.Autosave name="new command"/>
        <CommandFields book={@book} draft={edit @draft.details}/>
      </div>
      <aside class="card stack">
        <h2>"Proposed slots"</h2>
        if @command is some(command) and not command.request.in_view.is_empty() {
          <Proposal
            book={@book}
            command={command}
            pairs={@pairs}
            picked={@picked}
            on.pick={@draft.picked.set(value)}
          />
        } else {
          <p class="muted">
            "Give a deadline and tick some slots, and a main slot and a backup will appear here."
          </p>
        }
        <button class.primary={@choice is not none}>
          if @choice is none { "Save without slots" } else { "Reserve both slots" }
        </button>
      </aside>
    </form>
  </main>
}

view EditCommandScreen(id: Int) at "/commands/{id}/edit" in Shell {
  live book = await Server.board.current()
  live file = await Server.commands.one(id)
  var draft = Draft.of(@file.details)

  <title>"Edit {@file.command.title()}"</title>
  <main class="flow">
    <h1>"Edit {@file.command.title()}"</h1>
    <form
      class="full-width"
      edits={edit @draft}
      key={id}
      on.submit={
        await Server.commands.update(id, form)
        router.push("/commands/{id}")
      }
    >
      <drafts.Autosave name="edit command"/>
      <CommandFields book={@book} draft={edit @draft} reserved={@file.command.pair()}/>
      <footer>
        <button
          type="button"
          on.click={
            form.reset()
            router.push("/commands/{id}")
          }
        >
          "Cancel"
        </button>
        <button class="primary">"Save"</button>
      </footer>
    </form>
  </main>
}

view CommandFields(book: Book, edit draft: Draft<Details>, reserved: Pair? = none) {
  <div class="stack">
    <div class="field-grid">
      <Field label="Satellite" value={edit @draft.satellite} required autofocus/>
      <Field label="Deadline date (UTC)" type="date" value={edit @draft.date} required/>
      <Field label="Deadline time (UTC)" placeholder="HH:MM" value={edit @draft.clock} required/>
    </div>
    <hgroup>
      <h2>"When is it in view?"</h2>
      <p>
        "Tick every slot in which the satellite can be reached. It's now {utc.clock(book.now)} UTC."
      </p>
    </hgroup>
    <SlotTicks book={book} deadline={deadline_of(@draft)} reserved={reserved} draft={edit @draft}/>
    <label>
      "Maneuver notes"
      <textarea aria-label="Maneuver notes" value={edit @draft.notes}></textarea>
      <small>"Optional. Only this command's operator and the coordinators can read them."</small>
    </label>
  </div>
}

fn deadline_of(draft: Draft<Details>) -> Moment? {
  (try draft.date.value()).at(try draft.clock.value())
}

// The planner needs only the deadline and the ticks, and a number that no saved command has.
fn unsaved_command(draft: Draft<Details>) -> Command? {
  request = Request {
    satellite: "New",
    deadline: try deadline_of(draft),
    in_view: try draft.in_view.value(),
  }

  Command { id: 0, operator_id: "", request }
}
