// A series whose looks disagree: a diagram of them, the likeliest cause, and what to do about it.
import ../logbook
import ../rules/blame { Cause }
import ../rules/clock
import ../rules/magnitude { Magnitude }
import ../rules/series { Look, Series }
import ../rules/verdict
import ./composer
import ./finding_card { CorrectButton, FindingCard, RewriteButton }

// The diagram's scale runs between these, in the units of its viewBox.
const scale_left = 62.0
const scale_width = 216.0
const row_height = 24

pub view Disagreement(series: Series) {
  live causes = blame.causes_of(series)

  <FindingCard
    finding={:disagreement(series)}
    title={verdict.title(series, @causes)}
    stand_by="Report as uncertain"
  >
    <Diagram series={series} cause={@causes.first()}/>
    <p>
      "{verdict.summary(series)} {verdict.explanation(series, @causes)}"
      if verdict.rivals(@causes) is some(rivals) { " {rivals}" }
    </p>
    view fixes() {
      if @causes.first() is some(cause) {
        <Fixes series={series} cause={cause}/>
      } else {
        for entry in series.entries() key entry.id { <CorrectButton entry={entry}/> }
      }
    }
  </FindingCard>
}

view Fixes(series: Series, cause: Cause) {
  live spoiled = series.entries().filter(entry => cause.touches(entry)).map(entry => entry.id)

  if cause.neighbor() is some(letter) {
    <button class="small" on.click={logbook.set_aside(@spoiled, true)}>
      "Set aside {@spoiled.size.with_noun("look", "looks")} with {letter.label}"
    </button>
    <button class="ghost small" on.click={composer.show_chart(series.star)}>"See the chart"</button>
  } else if cause is :steps_reversed(entry) and entry.seen.sighting is :between(comparison) {
    <RewriteButton
      entry={entry}
      comparison={comparison.with_steps_swapped()}
      verb="Swap the steps"
    />
  }
}

// Each look is a row, drawn between its neighbors on a scale that they all share.
view Diagram(series: Series, cause: Cause?) {
  live used = series.looks
    .flat_map(look => look.entry.seen.sighting.letters())
    .map(letter => series.star.magnitude_of(letter))
  live range = (@used.min() else 0, @used.max() else 0)

  <svg
    class="diagram"
    data-star={series.star.name}
    viewBox="0 0 340 {series.looks.size * row_height + 8}"
    role="img"
    aria-label="Each look between its neighbors, with brighter on the left"
  >
    for i, look in series.looks key look.entry.id {
      <Row look={look} cause={cause} range={@range} y={i * row_height + 16}/>
    }
  </svg>
}

// Looks that disagree use at least two neighbors between them, so the range is never empty.
fn place(brightness: Magnitude, range: (Magnitude, Magnitude)) -> F64 {
  scale_left
    + scale_width * F64(brightness.units - range.0.units) / F64(range.1.units - range.0.units)
}

view Row(look: Look, cause: Cause?, range: (Magnitude, Magnitude), y: Int) {
  seen = look.entry.seen
  letters = seen.sighting.letters()
  x = place(look.reading.magnitude(), range)
  ends = letters.map(letter => place(seen.star.magnitude_of(letter), range))

  <g
    class="look"
    class.suspect={cause is some(likeliest) and likeliest.touches(look.entry)}
    transform="translate(0 {y})"
  >
    <text class="time" x="8">{clock.time_text(seen.time)}</text>
    <line
      x1={ends[0]}
      x2={ends.get(1) else (scale_left + scale_width + 10.0)}
      class.open={not look.was_seen()}
    />
    for i, letter in letters key i {
      <text
        class="letter"
        class.blamed={cause?.neighbor() == letter}
        x={if i == 0 { ends[i] - 9.0 } else { ends[i] + 9.0 }}
      >
        {letter.label}
      </text>
    }
    if look.was_seen() { <circle cx={x} r="4.5"/> }
    <text class="figure" x="332">{look.reading.text()}</text>
  </g>
}
