// The arithmetic of brightness. A smaller magnitude is a brighter star.

// Magnitudes are exact hundredths, so no rounding error can push one past a neighbor.
pub type Magnitude = Decimal(2) where 0 <= it <= 20

pub const max_steps = 20

pub type StepCount = Int where 0 <= it <= max_steps

// How the observer divided the gap between two neighbors. In B(3)V(2)D, the variable was three
// steps from the brighter neighbor and two from the fainter.
pub data Steps { from_brighter: StepCount, from_fainter: StepCount }
  where 1 <= from_brighter + from_fainter <= max_steps

pub fn steps_of(from_brighter: Int, from_fainter: Int) -> Steps? {
  (first, second) = (try StepCount.of(from_brighter), try StepCount.of(from_fainter))
  if 1 <= first + second <= max_steps {
    Steps { from_brighter: first, from_fainter: second }
  } else {
    none
  }
}

pub fn Steps.total(self) -> Int { @from_brighter + @from_fainter }

pub fn Steps.swapped(self) -> Steps {
  Steps { from_brighter: @from_fainter, from_fainter: @from_brighter }
}

pub fn interpolate(brighter: Magnitude, fainter: Magnitude, steps: Steps) -> Magnitude {
  require brighter < fainter
  claim brighter <= result <= fainter

  // Each neighbor pulls as hard as the variable is far from the other, to the nearest hundredth.
  spec total = steps.from_brighter + steps.from_fainter
  spec weighted = brighter.units * steps.from_fainter + fainter.units * steps.from_brighter
  claim -total <= 2 * (result.units * total - weighted) <= total

  gap = fainter.units - brighter.units
  Magnitude.units(
    brighter.units + (2 * gap * steps.from_brighter + steps.total()) / (2 * steps.total())
  )
}

// The mean to the nearest tenth, which is as fine as the eye can judge. A half goes to the fainter.
pub fn average(magnitudes: [Magnitude]) -> Magnitude {
  require not magnitudes.is_empty()
  spec count = magnitudes.size
  claim result.units % 10 == 0
  claim -5 * count < result.units * count - magnitudes.sum(it => it.units) <= 5 * count

  total = magnitudes.sum(it => it.units)
  Magnitude.units((total + 5 * magnitudes.size) / (10 * magnitudes.size) * 10)
}

pub fn distance(a: Magnitude, b: Magnitude) -> Magnitude { max(a, b) - min(a, b) }

// Writes a magnitude as a chart does, such as "8.4".
pub fn in_tenths(magnitude: Magnitude) -> Text {
  tenths = (magnitude.units + 5) / 10
  "{tenths / 10}.{tenths % 10}"
}
