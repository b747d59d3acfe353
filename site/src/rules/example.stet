// The night that a first visit shows. It has three mistakes in it for the checks to find: the date
// is a day early, the star beside C was used for R Lucernae, and the 01:25 entry is backwards.
import time
import ./clock
import ./night { Night }
import ./notebook

const lines: List<Text> = [
  "W Fus 21:15 A(1)V(1)C",
  "W Fus 21:20 A(2)V(3)D",
  "U Lut 21:40 A(3)V(2)B",
  "U Lut 22:45 B(4)V(4)D",
  "U Lut 23:35 D(1)V(1)E",
  "R Luc 23:50 D(4)V(7)E",
  "R Luc 23:56 C(1)V(5)F",
  "R Luc 00:04 D(1)V(4)F",
  "U Lut 00:25 E(1)V(2)F",
  "U Lut 01:25 E(2)V(3)D",
  "U Lut 02:20 B(2)V(3)D",
  "SS Ard 02:35 <E",
  "SS Ard 02:40 <F",
]

const offset = 60

pub fn typed_at() -> clock.Instant { clock.instant_of(december(11), 3 * 60 + 5, offset) }

pub fn example_night() -> Night {
  var night = Night(december(10), offset)
  for line in lines {
    night.add(notebook.parse_line(line) catch _ { panic("the example has a bad line") }, typed_at())
  }

  night
}

fn december(day: Int) -> clock.Evening {
  time.Date.of(2026, 12, day) else panic("December has no such day")
}
