import time
import ./clock { Evening }
import ./example { example_night }
import ./night { Night, Zone }
import ./notebook
import ./season { Season, example_desk }
import ./series { Series, series_of }

pub fn evening(text: Str) -> Evening { time.Date.parse(text) else panic("that isn't a date") }

// Noon on the day after the usual night, when all of that night is in the past.
pub fn next_noon() -> clock.Instant { clock.instant_of(evening("2026-12-12"), clock.noon, 0) }

// A zone with no summer time.
pub const one_clock = Zone {}

// A night on Universal Time. Its entries' ids count from 1.
pub fn night_of(
  lines: [Str],
  on: Str = "2026-12-11",
  typed_at: clock.Instant = next_noon(),
) -> Night {
  var night = Night(evening(on), 0)
  for line in lines {
    night.add(notebook.parse_line(line) catch _ { panic("that line can't be read") }, typed_at)
  }

  night
}

// A night that was typed up long afterward, so that nothing in it is in the future.
pub fn night_on(date: Str, lines: [Str], offset: clock.Offset = 0) -> Night {
  var night = night_of(lines, on: date, typed_at: 1_000_000_000)
  night.offset = offset
  night
}

pub fn only_series(lines: [Str]) -> Series {
  [only] = series_of(night_of(lines)) else panic("these should be one series")
  only
}

// The nights are begun in turn, with ids that count from "1", and the last is open.
pub fn season_of(nights: [Night]) -> Season {
  var season = Season(Map(), example_desk(example_night()))
  for i, night in nights {
    season.begin("{i + 1}", night.evening, night.offset)
    season.set_night(night)
  }

  season
}
