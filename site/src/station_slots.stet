// A station's table of slots, and the coordinator's form for adding to it.
import fields
import time
import extra/data_table
import widgets/dialog
import widgets/toasts
import ../../share/book { Book }
import ../../share/slot { Slot }
import ../../share/utc
import ../../src/slots
import ./layout { Field }
import ./slot_usage

pub view NewSlotsForm(station_id: Text, now: Moment) {
  // allow(unchecked-edit): it only suggests today's date, and replaces nothing.
  <form
    class="card"
    on.submit={
      await Server.slots.add(station_id, form)
      form.reset()
      toasts.show("Added to the book.", kind: :success)
    }
  >
    <h2>"Add slots"</h2>
    <div class="field-grid">
      <Field label="Antenna" name="antenna" required/>
      <Field label="Date (UTC)" name="date" type="date" value="{time.date(now)}" required/>
      <Field label="Start (UTC)" name="start" placeholder="HH:MM" required/>
      <Field label="Minutes long" name="minutes" inputmode="numeric" value="10" required/>
      <Field label="How many" name="count" inputmode="numeric" value="1" required/>
      <Field label="Every (minutes)" name="minutes_apart" inputmode="numeric" value="95" required/>
    </div>
    <footer><button class="primary">"Add slots"</button></footer>
  </form>
}

data SlotRow { slot: Slot, usage: Text }

SlotRow is fields.Fields

pub view SlotTable(book: Book, station_id: Text, may_remove: Bool) {
  live rows = book.slots_left_at(station_id)
    .map(slot => SlotRow { slot, usage: slot_usage.of(book, slot).summary() })
  live columns = [
    data_table.column("slot.starts", "When (UTC)"),
    data_table.column("slot.antenna", "Antenna"),
    data_table.column("usage", "Use"),
  ]
  live table = data_table.table(@rows, row => row.slot.id, @columns, selectable: may_remove)

  action remove_selected() {
    skip if running

    ids = @table.rows_when_selected().map(row => row.slot.id)
    question = "Remove {ids.size.with_noun("slot", "slots")}?"
    if await dialog.confirm(question, accept: "Remove", is_destructive: true) {
      await Server.slots.remove(ids)
      @table.clear_selection()
    }
  }

  <data_table.Table table={@table} label="Antenna slots" empty="There are no slots to come.">
    view cell(row, field) {
      match field {
        "slot.starts" => "{utc.day(row.slot.starts)} {row.slot.hours()}"
        else => "{@table.cell_text(row, field)}"
      }
    }
  </data_table.Table>
  if not @table.selected.is_empty() {
    <div><button class="danger" on.click={remove_selected()}>"Remove selected"</button></div>
  }
  <data_table.Footer table={@table}/>
}
