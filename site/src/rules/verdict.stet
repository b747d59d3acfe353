// Puts the causes of a disagreement into words, without sounding surer than the evidence is.
import ./blame { Cause }
import ./chart { Spot }
import ./clock
import ./magnitude { in_tenths }
import ./series { Series, mismatch, tolerance }

pub fn title(series: Series, causes: [Cause]) -> Text {
  cause = causes.first() else return "The looks at {series.star.short} disagree"
  match cause {
    :lookalike(letter, _) | :misjudged(letter, _) =>
      "{series.star.short}: neighbor {letter.label} may be mistaken"
    :steps_reversed(entry) => "{entry.seen.name()}: the steps may be reversed"
  }
}

pub fn summary(series: Series) -> Text {
  "These looks differ by {mismatch(series.readings())}, and should be within {tolerance}."
}

pub fn explanation(series: Series, causes: [Cause]) -> Text {
  cause =
    causes.first() else return "No single neighbor explains it, so check each against your notes."
  star = series.star
  match cause {
    :lookalike(letter, spot) => {
      side = direction(chart.neighbor(star, letter), spot)
      "A star of magnitude {in_tenths(spot.magnitude)} lies just {side} of {star.label_of(letter)}. "
        + "If you used that one, they agree."
    }
    :misjudged(letter, seen_as) => "They agree if the star that you took for {star.label_of(letter)} was about {in_tenths(seen_as)}."
    :steps_reversed(_) => "They agree if that look's steps were counted from the other end."
  }
}

// Names the other causes that fit, or gives none if there aren't any.
pub fn rivals(causes: [Cause]) -> Text? {
  likeliest = name(try causes.first())
  var others = List<Text>()
  for cause in causes {
    if name(cause) != likeliest and not others.has(name(cause)) { others.push(name(cause)) }
  }

  if others.is_empty() { return none }
  "It could also be {others.join(" or ")}."
}

fn name(cause: Cause) -> Text {
  match cause {
    :lookalike(letter, _) | :misjudged(letter, _) => "neighbor {letter.label}"
    :steps_reversed(entry) => "reversed steps at {clock.time_text(entry.seen.time)}"
  }
}

// A chart of the sky has east on the left. Every lookalike lies on a diagonal from its neighbor.
fn direction(from: Spot, to: Spot) -> Text {
  (if to.y < from.y { "north" } else { "south" }) + (if to.x < from.x { "east" } else { "west" })
}
