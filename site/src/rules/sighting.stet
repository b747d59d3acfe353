// What the observer saw, and what that says about the star's brightness.
import json { Json }
import ./chart { Letter, Star }
import ./magnitude { Magnitude, Steps, interpolate }
import ./marks

// The neighbors are kept as they were written down, even if the chart says that they're the wrong
// way round, since that's a mistake for the observer to settle.
pub data Comparison { brighter: Letter, steps: Steps, fainter: Letter } where brighter != fainter

pub type Sighting = between(Comparison) | fainter_than(Letter)
pub Sighting is Json

// A limit has a case of its own, so that no code can take it for an estimate.
pub type Reading = estimate(Magnitude) | limit(Magnitude)

pub fn Sighting.letters(self) -> List<Letter> {
  match self {
    :between(comparison) => [comparison.brighter, comparison.fainter]
    :fainter_than(limit) => [limit]
  }
}

pub fn Sighting.uses(self, letter: Letter) -> Bool { @letters().has(letter) }

pub fn Comparison.with_steps_swapped(self) -> Comparison {
  Comparison { ..self, steps: @steps.swapped() }
}

pub fn Comparison.with_neighbors_swapped(self) -> Comparison {
  Comparison { brighter: @fainter, steps: @steps, fainter: @brighter }
}

// The comparison as it reads from right to left.
pub fn Comparison.mirrored(self) -> Comparison { @with_neighbors_swapped().with_steps_swapped() }

// Both of the mends for a reversed scale give an estimate. Mirroring keeps each count of steps
// beside its letter, and swapping the letters leaves the counts where they were.
pub proof fn a_reversed_scale_can_be_mended(reversed: Comparison, star: Star) {
  require reversed.estimate(star) is none

  spec mirrored = reversed.mirrored()
  spec swapped = reversed.with_neighbors_swapped()
  claim mirrored.estimate(star) is not none and swapped.estimate(star) is not none
  claim mirrored.brighter == reversed.fainter and mirrored.fainter == reversed.brighter
  claim mirrored.steps.from_brighter == reversed.steps.from_fainter
  claim mirrored.steps.from_fainter == reversed.steps.from_brighter
  claim swapped == Comparison { ..mirrored, steps: reversed.steps }
}

// Gives none if the scale is reversed, so that the "brighter" neighbor is really the fainter.
pub fn Comparison.estimate(self, star: Star) -> Magnitude? {
  spec brighter = star.magnitude_of(@brighter)
  spec fainter = star.magnitude_of(@fainter)
  claim (result is none) == (brighter > fainter)
  claim if result is some(estimate) { brighter <= estimate <= fainter }

  // It's as far along the gap as the observer's steps from the brighter neighbor say, to the
  // nearest hundredth.
  spec total = @steps.from_brighter + @steps.from_fainter
  spec gap = fainter.units - brighter.units
  claim if result is some(estimate) {
    -total <= 2 * ((estimate.units - brighter.units) * total - gap * @steps.from_brighter) <= total
  }

  // The scale never runs backward: a star that looked nearer to one neighbor isn't put nearer to
  // the other.
  claim if result is some(estimate) and @steps.from_brighter < @steps.from_fainter {
    estimate.units - brighter.units < fainter.units - estimate.units
  }

  claim if result is some(estimate) and @steps.from_brighter > @steps.from_fainter {
    estimate.units - brighter.units > fainter.units - estimate.units
  }

  (from, to) = (star.magnitude_of(@brighter), star.magnitude_of(@fainter))
  if from < to { interpolate(from, to, @steps) } else { none }
}

pub fn Sighting.reading(self, star: Star) -> Reading? {
  claim match self {
    :fainter_than(letter) => result == some(Reading.limit(star.magnitude_of(letter)))
    :between(comparison) => match result {
      some(:estimate(estimate)) => comparison.estimate(star) == estimate
      some(:limit(_)) => false
      none => comparison.estimate(star) is none
    }
  }

  match self {
    :between(comparison) => Reading.estimate(try comparison.estimate(star))
    :fainter_than(letter) => Reading.limit(star.magnitude_of(letter))
  }
}

pub fn Sighting.comparison(self) -> Comparison? {
  if self is :between(comparison) { comparison } else { none }
}

// The shorthand of an observer's notebook: "B(3)V(2)D", or "<E" for a star that wasn't seen.
pub fn Sighting.notation(self) -> Text {
  match self {
    :between(comparison) => comparison.notation()
    :fainter_than(letter) => "<{letter.label}"
  }
}

pub fn Comparison.notation(self) -> Text {
  "{@brighter.label}({@steps.from_brighter})V({@steps.from_fainter}){@fainter.label}"
}

// The number alone, which for a limit isn't the star's brightness.
pub fn Reading.magnitude(self) -> Magnitude {
  claim self == :estimate(result) or self == :limit(result)

  match self {
    :estimate(number) | :limit(number) => number
  }
}

// Such as "9.12" or "<12.8".
pub fn Reading.text(self) -> Text {
  match self {
    :estimate(estimate) => "{estimate}"
    :limit(limit) => marks.write(limit, :limit)
  }
}
