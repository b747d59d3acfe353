// The association's charts. Every star on them is invented.
import json { Json }
import ./magnitude { Magnitude }

// Two looks at a star count as repeats if they're within `repeat_minutes` of each other. That's
// short for U Lutrae, which really does change within the hour.
pub table Star | title: Str   | short: Str | kind: Str                                         | repeat_minutes: Int {
  r_lucernae   | "R Lucernae" | "R Luc"    | "A red giant that swells and fades over 287 days" | 30
  w_fusi       | "W Fusi"     | "W Fus"    | "A Cepheid that pulses every 4.6 days, like clockwork" | 30
  u_lutrae     | "U Lutrae"   | "U Lut"    | "A pair in which one eclipses the other every 2.9 days" | 10
  ss_ardeae    | "SS Ardeae"  | "SS Ard"   | "A dwarf nova, out of sight until it erupts"      | 30
}

pub Star is Json

// Each chart has six steady neighbors, lettered from the brightest to the faintest.
pub table Letter | label: Str {
  a              | "A"
  b              | "B"
  c              | "C"
  d              | "D"
  e              | "E"
  f              | "F"
}

pub Letter is Json

// A chart is a square of this size, with the variable in the middle and north at the top.
pub const chart_size = 400

pub data Spot { x: Int, y: Int, magnitude: Magnitude }

fn spot(x: Int, y: Int, magnitude: Magnitude) -> Spot { Spot { x, y, magnitude } }

pub table neighbor(star: Star, letter: Letter) -> Spot {
  :r_lucernae | :a => spot(92, 104, 7.2)
  :r_lucernae | :b => spot(286, 96, 8.1)
  :r_lucernae | :c => spot(112, 252, 8.9)
  :r_lucernae | :d => spot(290, 232, 9.8)
  :r_lucernae | :e => spot(212, 312, 10.9)
  :r_lucernae | :f => spot(182, 132, 12.1)
  :w_fusi     | :a => spot(310, 290, 6.6)
  :w_fusi     | :b => spot(120, 90, 7.0)
  :w_fusi     | :c => spot(272, 130, 7.4)
  :w_fusi     | :d => spot(96, 226, 7.8)
  :w_fusi     | :e => spot(180, 306, 8.2)
  :w_fusi     | :f => spot(300, 204, 8.6)
  :u_lutrae   | :a => spot(84, 286, 8.3)
  :u_lutrae   | :b => spot(236, 76, 8.8)
  :u_lutrae   | :c => spot(306, 250, 9.3)
  :u_lutrae   | :d => spot(118, 148, 9.9)
  :u_lutrae   | :e => spot(208, 292, 10.4)
  :u_lutrae   | :f => spot(280, 158, 11.0)
  :ss_ardeae  | :a => spot(300, 108, 10.1)
  :ss_ardeae  | :b => spot(84, 178, 10.8)
  :ss_ardeae  | :c => spot(252, 310, 11.5)
  :ss_ardeae  | :d => spot(164, 100, 12.2)
  :ss_ardeae  | :e => spot(138, 272, 12.8)
  :ss_ardeae  | :f => spot(274, 214, 13.4)
}

// An unlettered star that lies close enough to a neighbor to be taken for it.
pub table lookalike(star: Star, letter: Letter) -> Spot? {
  :r_lucernae | :b => spot(264, 70, 9.0)
  :r_lucernae | :c => spot(84, 278, 9.9)
  :r_lucernae | :e => spot(184, 334, 11.8)
  :w_fusi     | :b => spot(90, 110, 7.7)
  :w_fusi     | :e => spot(152, 328, 9.0)
  :u_lutrae   | :c => spot(286, 282, 8.5)
  :u_lutrae   | :d => spot(92, 124, 10.8)
  :ss_ardeae  | :b => spot(62, 206, 11.7)
  :ss_ardeae  | :c => spot(222, 330, 12.4)
  _           | _  => none
}

pub fn Star.magnitude_of(self, letter: Letter) -> Magnitude { neighbor(self, letter).magnitude }

// A neighbor as the chart labels it, such as "B 8.1".
pub fn Star.label_of(self, letter: Letter) -> Text {
  "{letter.label} {magnitude.in_tenths(@magnitude_of(letter))}"
}

// A slip in the tables above could make a chart that misleads, so these rule that out.
claim every star: Star {
  every one: Letter {
    every other: Letter {
      (Int(one) < Int(other)) == (star.magnitude_of(one) < star.magnitude_of(other))
    }
  }
}

claim every star: Star {
  every letter: Letter { star.magnitude_of(letter).units % 10 == 0 }
}

// The checks say that a lookalike lies "just southeast" of its neighbor, or on another diagonal.
claim every star: Star {
  every letter: Letter {
    if lookalike(star, letter) is some(other) {
      20 <= (other.x - neighbor(star, letter).x).abs() <= 40
        and 20 <= (other.y - neighbor(star, letter).y).abs() <= 40
    }
  }
}
