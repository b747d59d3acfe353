// A variable's chart, on which its neighbors can be chosen. It can also show the same field as an
// eyepiece would, so that someone with no notebook has a sky to practice on.
import ../logbook
import ../rules/blame { Cause }
import ../rules/chart { Letter, Spot, Star, chart_size }
import ../rules/checks
import ../rules/clock
import ../rules/draft { Draft }
import ../rules/magnitude { Magnitude }
import ../rules/sky { middle }

pub view StarChart(draft: Draft, on.choose: Letter) {
  var is_eyepiece = false

  live star = draft.star
  live unlettered = sky.unlettered(@star)
  live suspicions = checks.suspicions(logbook.findings, @star)
  live time = clock.parse_time(draft.time) else 0
  live variable = if @is_eyepiece {
    sky.in_eyepiece(@star, clock.instant_of(logbook.current.evening, @time, logbook.current.offset))
  } else {
    estimate_in(draft)
  }

  <figure>
    <div class="field" class.eyepiece={@is_eyepiece}>
      <svg
        viewBox="0 0 {chart_size} {chart_size}"
        role="img"
        aria-label="The stars around {@star.title}"
      >
        <circle class="rim" cx={middle} cy={middle} r={middle - 8}/>
        <circle class="grid" cx={middle} cy={middle} r={middle / 2 - 4}/>
        <text class="compass" x={middle} y="26">"north"</text>
        <text class="compass" x="28" y={middle + 4}>"east"</text>
        for i, letter in draft.chosen() key i {
          spot = chart.neighbor(@star, letter)
          <line class="link" x1={middle} y1={middle} x2={spot.x} y2={spot.y}/>
        }
        for i, spot in @unlettered key i { <Dot star={@star} spot={spot}/> }
        for letter in Letter.all { <Dot star={@star} spot={chart.neighbor(@star, letter)}/> }
        if not @is_eyepiece {
          for i, cause in @suspicions key i { <Suspect star={@star} cause={cause}/> }
        }
        <circle class="variable-ring" cx={middle} cy={middle} r="15"/>
        if @variable is some(brightness) {
          <circle
            class="dot variable"
            cx={middle}
            cy={middle}
            r={sky.dot_radius(@star, brightness)}
          />
        }
      </svg>
      for letter in Letter.all {
        <NeighborButton
          star={@star}
          letter={letter}
          is_chosen={draft.chosen().has(letter)}
          on.choose={on.choose(letter)}
        />
      }
    </div>
    <figcaption>
      <div>
        <strong>{@star.title}</strong>
        <small>
          if @is_eyepiece {
            "A sky to practice on, as it was at {clock.time_text(@time)}"
          } else {
            {@star.kind}
          }
        </small>
      </div>
      <button
        type="button"
        class="small"
        aria-pressed={@is_eyepiece}
        on.click={@is_eyepiece = not @is_eyepiece}
      >
        "Eyepiece"
      </button>
    </figcaption>
  </figure>
}

fn estimate_in(draft: Draft) -> Magnitude? {
  comparison = try (try draft.sighting_so_far()).comparison()
  comparison.estimate(draft.star)
}

view Dot(star: Star, spot: Spot) {
  <circle class="dot" cx={spot.x} cy={spot.y} r={sky.dot_radius(star, spot.magnitude)}/>
}

// Rings the neighbor that the checks suspect, and the star that may have been taken for it.
view Suspect(star: Star, cause: Cause) {
  spot = chart.neighbor(star, cause.neighbor() else return)

  <circle class="suspect" cx={spot.x} cy={spot.y} r="12"/>
  if cause is :lookalike(_, other) {
    <circle class="lookalike" cx={other.x} cy={other.y} r="12"/>
    <text
      class="lookalike-label"
      x={other.x}
      y={if other.y < spot.y { other.y - 19 } else { other.y + 28 }}
    >
      "{magnitude.in_tenths(other.magnitude)}, this one?"
    </text>
  }
}

view NeighborButton(star: Star, letter: Letter, is_chosen: Bool, on.choose) {
  spot = chart.neighbor(star, letter)

  <button
    type="button"
    class="plain neighbor"
    style.left="{percent(spot.x)}%"
    style.top="{percent(spot.y)}%"
    aria-label="Neighbor {star.label_of(letter)}"
    aria-pressed={is_chosen}
    on.click={on.choose()}
  >
    <span><b>{letter.label}</b> <i>{magnitude.in_tenths(spot.magnitude)}</i></span>
  </button>
}

fn percent(position: Int) -> F64 { 100.0 * F64(position) / F64(chart_size) }
