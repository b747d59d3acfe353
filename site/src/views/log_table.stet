// Every entry of the night, with what was worked out from it.
import fields
import icons { Icon }
import extra/data_table
import widgets/toasts
import ../logbook
import ../rules/clock
import ../rules/night { Entry, Night }
import ../rules/series { series_of }
import ../rules/standing { Standing, standing_of }
import ./composer

// The table sorts by these fields. The time's column has the instant, so that it sorts in true
// order.
data Row { id: Int, instant: Int, star: Text, standing: Standing }
Row is fields.Fields

fn rows_of(night: Night) -> List<Row> {
  all_series = series_of(night)
  night.in_order().map(entry => Row {
    id: entry.id,
    instant: night.instant_of(entry),
    star: entry.seen.star.title,
    standing: standing_of(entry, night, all_series),
  })
}

pub view LogTable() {
  live columns = [
    data_table.column("instant", "Time", cell_class: "card-top"),
    data_table.column("star", "Star", cell_class: "card-top"),
    data_table.column("sighting", "As written", has_data: false),
    data_table.column("reading", "Magnitude", numeric: true, has_data: false),
    data_table.column(
      "julian",
      "Julian date",
      numeric: true,
      cell_class: "wide-only",
      has_data: false,
    ),
    data_table.column("standing", "Check"),
    data_table.actions_column("Actions", width: 132),
  ]
  live rows = rows_of(logbook.current)
  live table = data_table.table(@rows, row => "{row.id}", @columns, default_sort: "instant")

  <section class="panel" id="log" tabindex="-1" aria-labelledby="log-title">
    <header><h2 id="log-title">"Log"</h2></header>
    <data_table.Table
      table={@table}
      label="Entries"
      empty="Nothing is logged yet. Add what you saw, in any order."
    >
      view cell(row, field) {
        entry = logbook.current.entry(row.id) else return
        <Cell entry={entry} standing={row.standing} field={field}/>
      }
    </data_table.Table>
    if @table.page_count > 1 { <data_table.Footer table={@table}/> }
  </section>
}

view Cell(entry: Entry, standing: Standing, field: Str) {
  seen = entry.seen

  match field {
    "instant" => <span class="time">{clock.time_text(seen.time)}</span>
    "star" => <span class="star" data-star={seen.star.name}>{seen.star.title}</span>
    "sighting" => <span class="sighting">
      <span class="notation" class.struck={entry.is_set_aside}>{seen.sighting.notation()}</span>
      <small class="neighbors muted">
        {seen.sighting.letters().map(letter => seen.star.label_of(letter)).join(", ")}
      </small>
    </span>
    "reading" => <strong class="reading" class.struck={entry.is_set_aside}>
      {entry.reading()?.text() else "none"}
    </strong>
    "julian" => <span class="julian">"{clock.julian_date(logbook.current.instant_of(entry))}"</span>
    "standing" => <span class="standing status {standing.tone}">{standing.label}</span>
    else => <Actions entry={entry}/>
  }
}

view Actions(entry: Entry) {
  live name = entry.seen.name()
  live toggle = if entry.is_set_aside { "Put back" } else { "Set aside" }

  fn remove() {
    toasts.show("Removed {@name}. Undo brings it back.")
    logbook.remove(entry.id)
  }

  <span class="actions">
    <button
      class="ghost icon small"
      aria-label="Correct {@name}"
      data-tip="Correct"
      on.click={composer.begin_correcting(entry)}
    >
      <Icon name={icons.pencil}/>
    </button>
    <button
      class="ghost icon small"
      aria-label="{@toggle} {@name}"
      data-tip={@toggle}
      on.click={logbook.set_aside([entry.id], not entry.is_set_aside)}
    >
      <Icon name={if entry.is_set_aside { icons.eye } else { icons.eye_off }}/>
    </button>
    <button
      class="ghost icon small"
      aria-label="Remove {@name}"
      data-tip="Remove"
      on.click={remove()}
    >
      <Icon name={icons.trash_2}/>
    </button>
  </span>
}
