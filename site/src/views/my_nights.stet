// The kept nights, each of which can be opened or deleted.
import fields
import icons { Icon }
import extra/data_table
import widgets/dialog
import widgets/toasts
import ../logbook
import ../rules/clock
import ../rules/night { Night }
import ../shelf

data Row { id: Text }
Row is fields.Fields

// Gives false if the observer would rather stay in the example.
pub fn may_leave_example(question: Str) -> Bool {
  if not logbook.has_practice_entries { return true }
  await dialog.confirm(
    question,
    detail: "The example isn't kept, so this drops your practice entries.",
    accept: "Clear the log",
    is_destructive: true,
  )
}

// Gives false if the observer thinks better of it.
pub fn ask_to_open(id: Text) -> Bool {
  if not await may_leave_example("Open that night?") { return false }
  logbook.open_night(id)
  true
}

pub view MyNights(on.close) {
  // The checks are only counted for the rows that are drawn, so nothing sorts by them.
  live columns = [
    data_table.column("night", "Night", cell_class: "card-top", has_data: false),
    data_table.column("entries", "Entries", numeric: true, has_data: false),
    data_table.column("checks", "Open checks", numeric: true, has_data: false),
    data_table.actions_column("Actions"),
  ]
  live rows = shelf.season.listed().map(id => Row { id })
  live table = data_table.table(@rows, row => row.id, @columns)

  action open(id: Text) {
    skip if running

    if await ask_to_open(id) { await on.close() }
  }

  <dialog.Dialog
    id="nights"
    class="wide-dialog"
    aria-labelledby="nights-title"
    on.close={on.close()}
  >
    // "Close" is at the top, since a toast would cover it at the bottom.
    <header>
      <h2 id="nights-title">"My nights"</h2>
      <button type="button" on.click={on.close()}>"Close"</button>
    </header>
    <data_table.Table
      table={@table}
      class="nights"
      label="Nights"
      empty="No nights are kept yet. Each of your own is kept from its first entry."
    >
      view cell(row, field) {
        log = shelf.season.kept.get(row.id) else return
        <Cell id={row.id} night={log.night} field={field} on.open={open(row.id)}/>
      }
    </data_table.Table>
    if @table.page_count > 1 { <data_table.Footer table={@table} class="pages"/> }
  </dialog.Dialog>
}

view Cell(id: Text, night: Night, field: Str, on.open) {
  match field {
    "night" => <span class="name">
      <button class="link date" aria-current={logbook.open_id == id} on.click={on.open()}>
        {clock.night_text(night.evening)}
      </button>
      <small class="muted">
        {clock.offset_text(night.offset)}
        if logbook.open_id == id { ", open now" }
      </small>
    </span>
    "entries" => <span class="entries">{night.entries.size}</span>
    "checks" => <CheckCount id={id} night={night}/>
    else => <button
      class="ghost icon small"
      aria-label="Delete {clock.night_text(night.evening)}"
      on.click={ask_to_delete(id, night)}
    >
      <Icon name={icons.trash_2}/>
    </button>
  }
}

view CheckCount(id: Text, night: Night) {
  live count = logbook.findings_of(id, night).size

  <span class="checks" class.badge={@count > 0} class.warning={@count > 0}>{@count}</span>
}

action ask_to_delete(id: Text, night: Night) {
  skip if running

  name = clock.night_text(night.evening)
  if await dialog.confirm(
    "Delete the night of {name}?",
    detail: "It has {night.entries.size.with_noun("entry", "entries")}.",
    accept: "Delete",
    is_destructive: true,
  ) {
    logbook.delete_night(id)
    toasts.show("Deleted {name}. Undo brings it back.")
  }
}
