// When to remind the observer that the open log is an old one. Someone who comes back another night
// could easily type into it.
import ./device
import ./rules/clock { Instant }
import ./rules/night { Night }
import ./shelf

// What the device's clock said when it was last read.
var last_read = device.now()

// The log that the reminder is held for, though it has a fresh entry. A Bool wouldn't do, since the
// reminder goes when this log changes, and is back if that's undone or the night is opened again.
var held_for: Night? = none

pub live is_shown = is_due_at(@last_read) or @held_for == shelf.saved_night

fn is_due_at(now: Instant) -> Bool {
  shelf.saved_night.is_left_over(device.latest_evening(now), now)
}

// A new entry ends the reminder. So one that's due, but hasn't shown yet, is held through it.
pub fn hold_through(add_entries: fn()) {
  is_unseen = is_due_at(device.now()) and not @is_shown
  add_entries()
  if is_unseen { @held_for = shelf.saved_night }
}

task read_clock_each_minute {
  run while not shelf.season.is_example()

  loop {
    @last_read = device.now()
    await sleep(1m)
  }
}

// Timers stand still while the computer sleeps, so the clock is also read at any sign of someone.
task read_clock_on_return {
  loop {
    await Window.wait_for(["visibilitychange", "focus", "click"])
    await read_clock_after_press()
  }
}

// A key that's pressed in a dialog never reaches the window, but this hears it.
task read_clock_on_key {
  loop {
    if await Window.wait_for_input(false) { await read_clock_after_press() }
  }
}

// The press acts first, so that `hold_through` can tell whether the reminder was there to be seen.
fn read_clock_after_press() {
  await sleep(0ms)
  @last_read = device.now()
}
