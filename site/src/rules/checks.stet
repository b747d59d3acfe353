// Gathers everything about a night that the observer should look at before sending it.
import ./blame { Cause }
import ./chart { Star }
import ./clock
import ./curve { Point }
import ./dates { DateDoubt }
import ./jump { Jump }
import ./keys
import ./night { Entry, Night, Zone }
import ./seam
import ./season { Season }
import ./series { Series, look_at, series_of }
import ./sighting { Comparison }

pub type Finding =
  | date(DateDoubt)
  | daytime(Entry)
  | reversed(Entry, Comparison)
  // A series, or the worst pair of looks across the end of one.
  | disagreement(Series)
  // These series of one star missed its forecast.
  | surprise(Star, List<Series>)
  // The kept nights with these ids have the same evening.
  | same_evening(List<Text>)
  | jump(Jump)

// The findings that haven't been mended or overruled. The date comes first, since it affects the
// rest, and while it's in doubt it stands in for the forecasts that were missed.
pub fn open_findings(night: Night, zone: Zone) -> List<Finding> {
  // No entry drops out of the report without the observer being told, whatever's been overruled.
  claim every entry in night.entries {
    if not entry.is_set_aside and look_at(night, entry) is none { insists_on(result, entry, night) }
  }

  var findings = List<Finding>()
  if dates.open_doubt(night, zone) is some(doubt) { findings.push(:date(doubt)) }
  is_date_in_doubt = not findings.is_empty()

  findings.append(slips(night))
  for series in disagreements(night) {
    invariant every entry in night.entries {
      if not entry.is_set_aside and look_at(night, entry) is none {
        insists_on(findings, entry, night)
      }
    }

    findings.push(:disagreement(series))
  }

  if not is_date_in_doubt { findings.append(surprises_by_star(night)) }
  findings.filter(finding => finding.is_open(night))
}

// The open findings that come from holding a night against the other kept ones. No report depends
// on these. `id` is the night's, which is none for the example. `slow_points` are the season's
// for the slow star, which are passed in so that they're worked out once for all the nights.
pub fn across_nights(
  night: Night,
  id: Text?,
  season: Season,
  slow_points: [Point],
) -> List<Finding> {
  claim if id is none { result.is_empty() }

  // Another log of the evening is always pointed out, until that's overruled.
  claim if id is some(own) {
    others = season.others_on(night.evening, own)
    result.has(:same_evening(others))
      == (not others.is_empty() and not night.accepted.has(Finding.same_evening(others).key(night)))
  }

  claim if id is some(own) {
    every it in jump.jumps_in(own, slow_points) {
      result.has(:jump(it)) or night.accepted.has(Finding.jump(it).key(night))
    }
  }

  own_id = id else return []
  others = season.others_on(night.evening, own_id)
  var findings = List<Finding>()
  if not others.is_empty() { findings.push(:same_evening(others)) }
  findings.append(jump.jumps_in(own_id, slow_points).map(it => Finding.jump(it)))
  findings.filter(finding => finding.is_open(night))
}

spec fn insists_on(findings: [Finding], entry: Entry, night: Night) -> Bool {
  any finding in findings {
    finding.entries().has(entry) and not finding.can_be_overruled(night)
  }
}

fn slips(night: Night) -> List<Finding> {
  claim every entry in night.entries { has_slips_of(result, entry) }

  var findings = List<Finding>()
  entries = night.in_order()
  for done, entry in entries {
    invariant every earlier in entries[..done] { has_slips_of(findings, earlier) }

    if entry.is_set_aside { continue }
    if clock.is_daytime(entry.seen.time) { findings.push(:daytime(entry)) }
    if entry.seen.sighting is :between(comparison) and entry.reading() is none {
      findings.push(:reversed(entry, comparison))
    }
  }

  findings
}

spec fn has_slips_of(findings: [Finding], entry: Entry) -> Bool {
  if entry.is_set_aside { return true }
  (if clock.is_daytime(entry.seen.time) { findings.has(:daytime(entry)) })
    and if entry.seen.sighting is :between(comparison) and entry.reading() is none {
      findings.has(:reversed(entry, comparison))
    }
}

// Two series that conflict are shown by their worst pair of looks, as if that were a series.
fn disagreements(night: Night) -> List<Series> {
  all_series = series_of(night)
  var found = List<Series>()
  for at, series in all_series {
    if not series.agrees() { found.push(series) }
    for later in all_series[at + 1..] {
      (first, second) = seam.worst_pair(series, later) else continue
      pair = Series { star: series.star, looks: [first, second] }
      if not pair.agrees() { found.push(pair) }
    }
  }

  found
}

fn surprises_by_star(night: Night) -> List<Finding> {
  surprises = dates.surprises(night)
  Star.all.filter_map(star => {
    missed = surprises.filter(series => series.star == star)
    if missed.is_empty() { none } else { Finding.surprise(star, missed) }
  })
}

// The likeliest cause of each of a star's disagreements.
pub fn suspicions(findings: [Finding], star: Star) -> List<Cause> {
  findings.filter_map(finding => match finding {
    :disagreement(series) if series.star == star => copy blame.causes_of(series).first()
    else => none
  })
}

// The observer may stand by something that's unlikely, but not by something that's impossible.
pub fn Finding.can_be_overruled(self, night: Night) -> Bool {
  match self {
    :date(doubt) => doubt.can_be_overruled()
    :daytime(entry) => not night.is_in_future(entry)
    :reversed(_, _) => false
    :disagreement(_) | :surprise(_, _) | :same_evening(_) | :jump(_) => true
  }
}

pub fn Finding.is_across_nights(self) -> Bool { self is :same_evening(_) | :jump(_) }

fn Finding.is_open(self, night: Night) -> Bool {
  not (@can_be_overruled(night) and night.accepted.has(@key(night)))
}

pub fn Finding.entries(self) -> List<Entry> {
  match self {
    :date(doubt) => doubt.early_entries()
    :daytime(entry) | :reversed(entry, _) => [entry]
    :disagreement(series) => series.entries()
    :surprise(_, missed) => missed.flat_map(series => series.entries())
    :same_evening(_) => []
    :jump(it) => it.later.line.entries()
  }
}

// This is what's saved when the finding is overruled.
pub fn Finding.key(self, night: Night) -> Text {
  // These two are the very keys that `dates` looks for.
  claim if self is :daytime(entry) { result == keys.daytime(entry) }
  claim if self is :date(doubt) and doubt.can_be_overruled() { result == keys.date(night, []) }

  match self {
    :date(doubt) => doubt.key(night)
    :daytime(entry) => keys.daytime(entry)
    :reversed(entry, _) => keys.reversed(entry)
    :disagreement(_) => keys.disagreement(@entries())
    :surprise(_, _) => keys.surprise(night, @entries())
    :same_evening(others) => keys.same_evening(night, others)
    :jump(it) => keys.jump(it.earlier.evening, it.earlier.line, it.later.evening, it.later.line)
  }
}
