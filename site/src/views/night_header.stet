// Which night this is, who observed it, and by what clock.
import time
import ../device
import ../logbook
import ../rules/clock { Evening }

// Every half hour, and the few zones that are on a quarter.
const usual_offsets: List<Int> =
  (List.filled_by(53, i => (i - 24) * 30) + [345, 525, 765, 825]).sorted()

pub view NightHeader() {
  live night = logbook.current

  // Long ago, a device's zone may have had an offset that none has now.
  live offsets =
    (usual_offsets.filter(offset => offset != @night.offset) + [Int(@night.offset)]).sorted()

  <header class="night">
    <hgroup>
      <p>"The night of"</p>
      <h1>{clock.night_text(@night.evening)}</h1>
    </hgroup>
    <div class="fields">
      <EveningField key={logbook.open_id}/>
      <label>
        "Your clock"
        <select value={@night.offset} on.change={logbook.set_offset(value)}>
          for offset in @offsets {
            <option value={offset}>{clock.offset_text(offset)}</option>
          }
        </select>
      </label>
      <label>
        "Observer"
        <input
          value={@night.observer else ""}
          on.input={logbook.set_observer(value)}
          autocomplete="name"
          placeholder="Your name"
          maxlength="60"
        />
      </label>
    </div>
  </header>
  if device.do_clocks_change(@night) {
    <p class="alert warning">
      "The clocks change during this night. Every time is read as {clock.offset_text(@night.offset)}, "
      "so type the later ones as a watch that wasn't changed would show them."
    </p>
  }
}

// A date passes through others while it's typed, so it's only taken after a pause, or on leaving.
view EveningField() {
  var typed: time.Date? = logbook.current.evening

  // Another night may be opened before the date is taken, and mustn't be given it.
  var night_id = logbook.open_id

  task follow_night {
    restart on logbook.current.evening

    @typed = logbook.current.evening
  }

  action take_after_pause() {
    restart if running

    await sleep(600ms)
    take_date()
  }

  fn take_date() {
    if logbook.open_id != @night_id { return }
    if @typed is some(date) and Evening.of(date) is some(evening) { logbook.move_to(evening) }
  }

  <label>
    "Evening of"
    <input
      type="date"
      min="1900-01-01"
      max="2999-12-31"
      value={edit @typed}
      on.input={take_after_pause()}
      on.blur={
        take_date()
        @typed = logbook.current.evening
      }
    />
  </label>
}
