// What "Make room" found. The plan stays as it was found while the book changes behind it, so that
// the button applies just what's shown.
import fields
import extra/data_table
import widgets/dialog
import ../../share/book { Book }
import ../../share/command { Command }
import ../../share/pair { Pair }
import ../../share/plan { Plan }
import ../../src/room { Finding }
import ./move_question

pub view PlanDialog(book: Book, command: Command, finding: Finding, on.close) {
  <dialog.Dialog aria-label="A plan to make room" class="plan" on.close={on.close()}>
    <form
      on.submit={
        if finding.outcome is :found(shown) {
          asked_about = (await move_question.ask(book, command)) else return
          await Server.room.apply(shown, asked_about: asked_about)
        }

        on.close()
      }
    >
      <h2>"Make room for {command.title()}"</h2>
      match finding.outcome {
        :no_plan => <p class="verdict">"Moving up to three commands won't help."</p>
        :gave_up => <p class="verdict">
          "The search gave up, as there are too many ways to move these commands. "
          "There may still be a plan. Try with fewer ticks, or move commands by hand."
        </p>
        :found(shown) => {
          <p class="verdict">
            "This plan moves {shown.others.size.with_noun("other command", "other commands")}, "
            "and every command in it will be Covered. Nothing has been saved yet."
          </p>
          <Moves book={book} shown={shown}/>
          if not finding.may_apply {
            <p class="alert warning">
              "It moves another operator's command, so ask a coordinator to apply it."
            </p>
          }
        }
      }
      <footer>
        <button type="button" on.click={on.close()}>"Close"</button>
        if finding.may_apply { <button class="primary">"Apply this plan"</button> }
      </footer>
    </form>
  </dialog.Dialog>
}

data MoveRow { position: Int, title: Text, operator: Text }

MoveRow is fields.Fields

view Moves(book: Book, shown: Plan) {
  live moves = shown.moves()
  live rows = List.filled_by(@moves.size, position => MoveRow {
    position,
    title: @moves[position].command.title(),
    operator: book.operator_names.get(@moves[position].command.operator_id) else "",
  })

  live columns = [
    data_table.column("title", "Command", sortable: false),
    data_table.column("old", "Old slots", has_data: false),
    data_table.column("new", "New slots", has_data: false),
  ]
  live table = data_table.table(@rows, row => "{row.position}", @columns)

  <data_table.Table table={@table} label="Moves">
    view cell(row, field) {
      move = @moves[row.position]
      <div class="cell">
        match field {
          "title" => {
            <b>{row.title}</b>
            <small>{row.operator}</small>
          }
          "old" => <Slots book={book} pair={move.command.pair()} was={move.command.pair()}/>
          else => <Slots book={book} pair={move.to} was={move.command.pair()}/>
        }
      </div>
    }
  </data_table.Table>
}

// A slot stands out if it isn't what it was.
view Slots(book: Book, pair: Pair?, was: Pair?) {
  if pair is some(slots) {
    <span class.new={slots.main != was?.main}>"Main: {book.describe(slots.main)}"</span>
    <span class.new={slots.backup != was?.backup}>"Backup: {book.describe(slots.backup)}"</span>
  } else {
    <span class="muted">"None"</span>
  }
}
