// The night that's being typed up, which is saved in the browser. Every change to it can be undone.
import json { Json }
import storage
import extra/undo
import widgets/toasts
import ./device
import ./rules/checks { Finding }
import ./rules/clock { Evening, Offset }
import ./rules/dates
import ./rules/example { example_night }
import ./rules/night { Night, Observation, Zone }

data Saved { night: Night, is_example: Bool }
Saved is Json

var history = undo.History<Saved>.new(max_steps: 200)

// Undoing after another tab's change would erase that change.
live store = storage.slot("night", first_visit(), on.outside_change: @history.clear())
live saved_observer = storage.slot("observer", Text(""))

pub live current = @store.value.night
pub live zone = zone_on(dates.slips_from(@current.evening))
pub live findings = checks.open_findings(@current, @zone)
pub live is_example = @store.value.is_example
pub live is_unreadable = @store.is_unreadable
pub live observer = @saved_observer.value
pub live can_undo = @history.can_undo()
pub live can_redo = @history.can_redo()

// The example's own entries were all typed on its night, so any others are the observer's.
pub live has_own_entries =
  @current.entries.any(entry => not @is_example or entry.typed_at != example.typed_at())

// A night that's on the device's clock stays on it, which matters if summer time lies between. It
// isn't on that clock if the device has gone to another zone since.
fn zone_on(evenings: [Evening]) -> Zone {
  if @is_example or @current.is_clock_chosen { return Zone {} }
  if @current.offset != device.offset_on(@current.evening) { return Zone {} }
  Zone { offsets: Map.of(evenings, evening => (evening, device.offset_on(evening))) }
}

fn first_visit() -> Saved { Saved { night: example_night(), is_example: true } }

fn change<R: Owned>(make_change: pure fn(edit Night) -> R) -> R {
  before = copy @store.value
  answer = @store.change(saved => make_change(edit saved.night))
  if @store.value != before { @history.record(before) }
  answer
}

fn replace_with(saved: Saved) {
  @history.record(@store.value)
  @store.set(saved)
}

pub fn start_new_night() {
  replace_with(Saved { night: device.new_night(), is_example: false })
}

pub fn show_example() { replace_with(first_visit()) }

pub fn move_to(evening: Evening) {
  offset = @current.moved_to(evening, zone_on([evening])).offset
  change(it => (it.evening, it.offset) = (evening, offset))
}

pub fn set_offset(offset: Offset) {
  is_chosen = offset != device.offset_on(@current.evening)
  change(it => (it.offset, it.is_clock_chosen) = (offset, is_chosen))
}

pub fn add(observations: [Observation]) {
  now = device.now()
  change(it => for seen in observations { it.add(seen, now) })
}

pub fn correct(id: Int, seen: Observation) {
  now = device.now()
  if not change(it => it.correct(id, seen, now)) {
    toasts.show("That line is already in the log, but it's set aside.", kind: :error)
  }
}

pub fn remove(id: Int) { change(it => it.remove(id)) }

pub fn set_aside(ids: [Int], is_set_aside: Bool) {
  change(it => for id in ids { it.set_aside(id, is_set_aside) })
}

pub fn overrule(finding: Finding) {
  key = finding.key(@current)
  change(it => it.accepted.push(copy key))
}

pub fn set_observer(name: Text) { @saved_observer.set(name) }

pub fn undo_change() {
  var saved = copy @store.value
  if @history.undo(edit saved) { @store.set(saved) }
}

pub fn redo_change() {
  var saved = copy @store.value
  if @history.redo(edit saved) { @store.set(saved) }
}
