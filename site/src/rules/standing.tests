import ./helpers { next_noon, night_of }
import ./series { series_of }

test "an entry's standing is the worst thing that's known of it" {
  lines = [
    "R Luc 22:00 D3V2B",
    "R Luc 10:00 D3V2B",
    "R Luc 10:30 B3V2D",
    "R Luc 15:00 B3V2D",
    "W Fus 22:00 A1V1B",
    "W Fus 22:05 E1V1F",
    "SS Ard 22:00 <E",
    "SS Ard 22:05 <F",
    "SS Ard 01:00 <F",
  ]
  var night = night_of(lines, typed_at: next_noon() - 9 * 60)
  night.set_aside(1, true)
  expect night.entries.map(entry => standing_of(entry, night, series_of(night)))
    == [:set_aside, :reversed, :future, :daytime, :disagrees, :disagrees, :agrees, :agrees, :single]
}
