import ./helpers { night_of }

test "the report has a line for each series, in true order" {
  var night = night_of([
    "SS Ard 00:40 <E",
    "R Luc 23:00 D4V7E",
    "R Luc 23:06 D1V5F",
    "R Luc 23:20 <A",
    "SS Ard 00:45 <F",
    "W Fus 01:30 A1V1B",
    "W Fus 01:34 B1V1C",
    "W Fus 03:00 C1V1A",
    "U Lut 23:02 A1V1B",
  ])
  night.offset = 60
  expect write(night, " Ada Okafor ") == """
    LAMPLIGHTERS' VARIABLE STAR ASSOCIATION
    Observer  Ada Okafor
    Night     11–12 December 2026, clock on UTC+1

    Star    Julian date   UT                Mag    N  Neighbors  Remarks
    U Lut   2461386.4181  2026-12-11 22:02  8.6    1  AB         forecast 9.6
    R Luc   2461386.4188  2026-12-11 22:03  10.2   2  DEF
    SS Ard  2461386.4896  2026-12-11 23:45  <13.4  1  F          not seen
    W Fus   2461386.5222  2026-12-12 00:32  7.0:   2  ABC        looks differ by 0.40

    The night's date is in doubt.
    Left out: 1 of 9 entries in the log.

    < fainter than    : uncertain    N looks behind the figure

    """
}

expect write(night_of([]), "").contains("Observer  (not given)")
expect write(night_of([]), "").contains("There's nothing to report yet.")
