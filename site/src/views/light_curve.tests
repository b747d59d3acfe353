import test_tabs { BrowserTab, css, open_tab, role, wait }
import ./helpers { delete_night, log_lines, log_night, log_three_nights, open_in, set_evening }

with test_tabs

const four_points: List<Text> = [
  "<13.4 at 2027-02-21 01:30 UT",
  "11.2 at 2027-02-24 23:50 UT",
  "11.1 at 2027-02-25 00:30 UT",
  "11.8: at 2027-02-27 22:03 UT",
]

fn open_curve() -> BrowserTab {
  tab = open_tab("/")
  _ = log_three_nights(tab)
  tab.type("Star to plot", "SS Ardeae")
  tab
}

fn points(tab: BrowserTab) -> List<Text> {
  List.filled_by(
    tab.count(css("#curve .point")),
    i => tab.name_of(css("#curve .point:nth-of-type({i + 1})")),
  )
}

test "each line is a point of its own kind, later to the right and brighter upward" {
  set_time_limit(120s)
  tab = open_curve()
  expect points(tab) == four_points
  for i, kind in ["limit", "sure", "sure", "uncertain"] {
    expect tab.name_of(css("#curve .{kind}.point:nth-of-type({i + 1})")) == four_points[i]
  }

  [limit, first, second, last] =
    tab.bounding_boxes(css("#curve .point")) else panic("there should be four")
  expect limit.x < first.x < second.x < last.x and second.y < first.y < last.y < limit.y

  // The last point is 11.8 at 2461464.4188.
  expect tab.texts(css("#curve .julian")) == ["2461457", "2461459", "2461461", "2461463", "2461465"]
  expect tab.texts(css("#curve .level")) == ["11.0", "11.5", "12.0", "12.5", "13.0", "13.5"]
  field = tab.bounding_box(css("#curve .field"))
  expect ((last.x + last.width / 2.0 - field.x) - field.width * 7.4188 / 8.0).abs() < 1.0
  expect ((last.y + last.height / 2.0 - field.y) - field.height * 0.8 / 2.5).abs() < 1.0

  // Even the two that are close together can each be pressed, and the plot fits a phone.
  tab.resize(360, 740)
  for point in four_points { tab.click(point) }
  expect not tab.overflows_horizontally(css("html"))
}

test "a point opens its night, and the curve follows what's set aside, deleted and undone" {
  tab = open_curve()
  tab.hover(four_points[3])
  wait(1s)
  expect tab.texts(role(:tooltip)) == four_points[3..]
  tab.click(four_points[0])
  expect tab.texts(css("h1")) == ["20–21 February 2027"]
  tab.click("Set aside SS Ard at 01:30")
  expect points(tab) == four_points[1..]
  delete_night(tab, 1)
  expect points(tab) == four_points[3..]
  tab.click("Undo")
  expect points(tab) == four_points[1..]

  tab.click("New night")
  set_evening(tab, "2027-02-09")
  tab.click("Within 15 days")
  expect points(tab) == four_points[1..3]
  set_evening(tab, "2027-03-11")
  expect points(tab) == four_points[1..]
  set_evening(tab, "2027-03-12")
  expect points(tab) == four_points[3..]
  set_evening(tab, "2027-03-15")
  expect tab.is_visible("No night within 15 days of this one has reported SS Ardeae.")
  tab.click("Everything")
  expect points(tab) == four_points[1..]
}

test "only the chosen star is plotted, and never the example" {
  tab = open_curve()
  tab.click("New night")
  tab.click("open the example night")
  log_lines(tab, ["SS Ard 04:10 B5V5C"])
  expect points(tab) == four_points
  tab.type("Star to plot", "R Lucernae")
  expect points(tab).is_empty()
    and tab.is_visible("None of your nights has reported R Lucernae yet.")
}

test "a mark gives the date of its noon in UT, wherever the observer is" {
  // Both are 22:00 UT on the 27th. Noon in UT is already the next day in Auckland.
  (zone, time) = each(("UTC", "22:00"), ("Pacific/Auckland", "11:00"))
  tab = open_in(zone)
  log_night(tab, "2027-02-27", ["R Luc {time} E5V7F"])
  expect tab.texts(css("#curve .julian")) == ["2461464", "2461465"]
  expect tab.texts(css("#curve .date")) == ["27 Feb 2027", "28 Feb 2027"]
}

test "on a phone every mark has its date, and no labels overlap" {
  tab = open_tab("/")
  for date in ["2026-05-20", "2027-02-27"] { log_night(tab, date, ["R Luc 22:00 E5V7F"]) }

  for width in [320, 390] {
    tab.resize(width, 800)
    expect tab.texts(css("#curve .date"))
      == ["20 May 2026", "30 Jul 2026", "9 Oct 2026", "19 Dec 2026", "28 Feb 2027"]
    labels = tab.bounding_boxes(css("#curve .plot :is(span, small)"))
    for i, label in labels { expect not labels[..i].any(other => other.overlaps(label)) }
    expect not tab.overflows_horizontally(css("html"))
  }
}
