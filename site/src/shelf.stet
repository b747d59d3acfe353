// Where the season is saved in the browser. Each kept night is a record of its own, so that one
// which can't be read spoils no other.
import page
import storage
import extra/undo
import ./old_saves
import ./rules/example { example_night }
import ./rules/season { Desk, Log, Season, example_desk }

var history = undo.History<Season>.new(max_steps: 200)

// Whether the latest step is one of typing, which more typing adds to.
var is_step_typed = false

// Undoing after another tab's change would erase that change.
live records = storage.records<Log>("nights", on.outside_change: @history.clear())
live desk = storage.slot("desk", example_desk(example_night()), on.outside_change: @history.clear())

// Nothing may be changed sooner, or Undo would go back to a season that lacked the saved nights.
pub var is_ready = false

pub live season = Season(@records.all, @desk.value)
pub live saved_night = @season.open_log().night
pub live can_undo = @history.can_undo()
pub live can_redo = @history.can_redo()
pub live unreadable_count = @records.unreadable.size
pub live is_unavailable = @records.is_unavailable

pub live is_desk_unreadable =
  @desk.is_unreadable or (old_saves.is_night_unreadable and @desk.found is none)

task load {
  await until not @records.is_loading
  found = copy old_saves.only_night
  if found is some(saved) { save(saved.taken_into(@season)) }
  @is_ready = true

  // The old copy stays until the new one is safe.
  if found is none or @desk.has_failed { return }
  await until @records.is_saved
  if old_saves.only_night == found { old_saves.forget_only_night() }
}

// Makes a change as one step that can be undone.
pub fn change(is_typing: Bool = false, make_change: fn(edit Season)) {
  before = clear_of_unreadable(@season)
  var after = copy before
  make_change(edit after)
  if after == before { return }
  record_step(before, is_typing)
  save(after)
}

// The empty log that stands in for a night which couldn't be read mustn't be saved over it, so it's
// given an id of its own.
fn clear_of_unreadable(take found: Season) -> Season {
  id = found.desk.id else return found
  is_unreadable = @records.is_unavailable or @records.unreadable.has(id)
  if found.kept.has(id) or not is_unreadable { return found }
  Season(found.kept, Desk { ..found.desk, id: page.uuid() })
}

// Typing that follows typing shares its step.
fn record_step(take before: Season, is_typing: Bool) {
  if not (is_typing and @is_step_typed and @can_undo) { @history.record(before) }
  @is_step_typed = is_typing
}

// Only the nights that differ are written, and they're stored all or none.
fn save(next: Season) {
  before = copy @season
  for id, log in next.kept {
    if before.kept.get(id) != log { @records.set(id, log) }
  }

  for id, _ in before.kept {
    if not next.kept.has(id) { @records.remove(id) }
  }

  if next.desk != before.desk or @desk.found is none or @desk.has_failed { @desk.set(next.desk) }
}

pub fn undo_change() {
  var next = copy @season
  if @history.undo(edit next) { save(next) }
  @is_step_typed = false
}

pub fn redo_change() {
  var next = copy @season
  if @history.redo(edit next) { save(next) }
}
