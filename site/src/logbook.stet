// The night that's being typed up, and the changes that can be made to it. Each can be undone.
import page
import widgets/toasts
import ./device
import ./night_clock
import ./old_saves
import ./rules/checks { Finding }
import ./rules/clock { Evening, Offset }
import ./rules/curve
import ./rules/example { example_night }
import ./rules/jump
import ./rules/night { Night, Observation }
import ./rules/season { Season }
import ./shelf

live slow_points = curve.points_of(shelf.season, jump.slow_star)

// This is none for the example.
pub live open_id = shelf.season.desk.id
pub live is_example = shelf.season.is_example()
pub live current = old_saves.with_shared_name(shelf.saved_night)
pub live zone = night_clock.zone_of(@current, @is_example)
pub live findings = findings_of(@open_id, @current)

// The example's own entries were all typed on its night, so any others are the observer's.
pub live has_practice_entries =
  @is_example and @current.entries.any(entry => entry.typed_at != example.typed_at())

// The checks that a night has when it's open.
pub fn findings_of(id: Text?, night: Night) -> List<Finding> {
  checks.open_findings(night, night_clock.zone_of(night, id is none))
    + checks.across_nights(night, id, shelf.season, @slow_points)
}

fn change<R: Owned>(is_typing: Bool = false, make_change: fn(edit Night) -> R) -> R {
  // This starts from the night as it was saved, so the old shared name is never written into it.
  var changed = copy shelf.saved_night
  answer = make_change(edit changed)
  shelf.change(is_typing: is_typing, season => season.set_night(changed))
  answer
}

fn begin_empty_log(edit season: Season) {
  empty = device.new_night()
  season.begin(page.uuid(), empty.evening, empty.offset)
}

pub fn start_new_night() { shelf.change(begin_empty_log) }

pub fn show_example() { shelf.change(season => season.show_example(example_night())) }

pub fn open_night(id: Text) { shelf.change(season => season.open(id)) }

pub fn delete_night(id: Text) {
  shelf.change(season => {
    // The empty log is begun first, since it takes after the night that's open.
    if season.desk.id == id { begin_empty_log(edit season) }
    season.delete(id)
  })
}

pub fn join_nights() { shelf.change(season => season.join()) }

pub fn move_to(evening: Evening) {
  change(it => night_clock.move_to(edit it, evening, @is_example))
}

pub fn set_offset(offset: Offset) { change(it => night_clock.set_offset(edit it, offset)) }

pub fn add(observations: [Observation]) {
  now = device.now()
  change(it => for seen in observations { it.add(seen, now) })
}

pub fn correct(id: Int, seen: Observation) {
  if not change(it => it.correct(id, seen)) {
    toasts.show("That line is already in the log, but it's set aside.", kind: :error)
  }
}

pub fn remove(id: Int) { change(it => it.remove(id)) }

pub fn set_aside(ids: [Int], is_set_aside: Bool) {
  change(it => for id in ids { it.set_aside(id, is_set_aside) })
}

pub fn overrule(finding: Finding) {
  key = finding.key(@current)
  change(it => it.accepted.push(copy key))
}

pub fn set_observer(name: Text) { change(is_typing: true, it => it.observer = copy name) }
