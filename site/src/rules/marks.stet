// How a magnitude is written for the association: in tenths, with a mark unless it's sure.
import ./magnitude { Magnitude }

pub table Kind | label: Str     | before: Str | after: Str {
  sure         | "Sure"         | ""          | ""
  uncertain    | "Uncertain"    | ""          | ":"
  limit        | "Fainter than" | "<"         | ""
}

pub fn write(number: Magnitude, kind: Kind) -> Text {
  "{kind.before}{magnitude.in_tenths(number)}{kind.after}"
}
