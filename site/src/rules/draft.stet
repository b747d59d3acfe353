// An observation while it's being filled in.
import ./chart { Letter, Star }
import ./clock
import ./magnitude { Steps }
import ./night { Night, Observation }
import ./sighting { Comparison, Sighting }

pub data Draft {
  star: Star,
  time: Text = "",
  was_seen: Bool = true,
  brighter: Letter? = none,
  fainter: Letter? = none,
  from_brighter: Int? = 5,
  from_fainter: Int? = 5,
  limit: Letter? = none,
}

pub table Problem | advice: Str {
  time            | "Give the time on your clock, such as 23:40 or 1:15 am."
  neighbors       | "Choose a neighbor that looked brighter, and one that looked fainter."
  same_neighbor   | "The star has to lie between two different neighbors."
  steps           | "Give whole numbers of steps that add up to between 1 and 20."
  limit           | "Choose the faintest neighbor that you could see."
  duplicate       | "That's already in the log."
}

pub fn draft_of(seen: Observation) -> Draft {
  blank = Draft { star: seen.star, time: clock.time_text(seen.time) }
  match seen.sighting {
    :fainter_than(limit) => Draft { ..blank, was_seen: false, limit }
    :between(comparison) => Draft {
      ..blank,
      brighter: comparison.brighter,
      fainter: comparison.fainter,
      from_brighter: comparison.steps.from_brighter,
      from_fainter: comparison.steps.from_fainter,
    }
  }
}

pub fn Draft.chosen(self) -> List<Letter> {
  slots: List<Letter?> = if @was_seen { [@brighter, @fainter] } else { [@limit] }
  slots.filter_map(slot => slot)
}

// Choosing on the chart fills in the brighter neighbor and then the fainter, and a third choice
// starts again. They aren't sorted, since the order that was seen is what exposes a wrong star.
pub fn Draft.choose(edit self, letter: Letter) {
  if not @was_seen {
    @limit = letter
  } else if @brighter == letter {
    @brighter = none
  } else if @fainter == letter {
    @fainter = none
  } else if @brighter is none {
    @brighter = letter
  } else if @fainter is none {
    @fainter = letter
  } else {
    (@brighter, @fainter) = (letter, none)
  }
}

pub fn Draft.steps(self) -> Steps? { magnitude.steps_of(try @from_brighter, try @from_fainter) }

pub fn Draft.sighting(self) -> Sighting {
  // Neighbors and steps that were filled in before "Not seen" was chosen never make an estimate.
  claim if succeeds { (result is :fainter_than(_)) == not @was_seen }

  if not @was_seen { return :fainter_than(@limit else fail Problem.limit) }
  brighter = @brighter else fail Problem.neighbors
  fainter = @fainter else fail Problem.neighbors
  if brighter == fainter { fail Problem.same_neighbor }
  :between(Comparison { brighter, steps: @steps() else fail Problem.steps, fainter })
}

pub fn Draft.sighting_so_far(self) -> Sighting? {
  @sighting() catch _ { return none }
}

// `original` is the observation that's being corrected, if any, which may be saved unchanged.
pub fn Draft.finish(self, night: Night, original: Observation?) -> Observation {
  time = clock.parse_time(@time) else fail Problem.time
  seen = Observation { star: @star, time, sighting: @sighting() }
  if original != seen and night.has(seen) { fail Problem.duplicate }
  seen
}
