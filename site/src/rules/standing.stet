// How each entry has fared in the checks, in a word or two.
import ./clock
import ./night { Entry, Night }
import ./series { Series }

pub table Standing | label: Str      | tone: Literal {
  set_aside        | "Set aside"     | "muted"
  reversed         | "Reversed"      | "danger"
  future           | "In the future" | "danger"
  daytime          | "Daytime"       | "warning"
  disagrees        | "Disagrees"     | "warning"
  agrees           | "Agrees"        | "success"
  single           | "Single look"   | "muted"
}

// `all_series` is the night's, which is passed in so that it's worked out once for the whole log.
pub fn standing_of(entry: Entry, night: Night, all_series: [Series]) -> Standing {
  if entry.is_set_aside { return :set_aside }
  if entry.reading() is none { return :reversed }
  if night.is_in_future(entry) { return :future }
  if clock.is_daytime(entry.seen.time) { return :daytime }

  series = all_series.first_where(it => it.looks.any(look => look.entry.id == entry.id))
    else panic("every usable entry is in a series")
  if not series.is_sure() { :disagrees } else if series.looks.size == 1 { :single } else { :agrees }
}
