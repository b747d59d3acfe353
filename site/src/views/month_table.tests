import test_tabs { BrowserTab, css, open_tab }
import ../rules/chart { Star }
import ../rules/helpers as rules { night_of }
import ./helpers {
  delete_night, findings, log_lines, log_night, log_three_nights, my_nights, open_night, report_of,
  set_evening, store_night,
}

with test_tabs

fn by_month(tab: BrowserTab) -> List<Text> {
  tab.texts(css("#months tbody td")).chunks(3).map(cells => cells.join(", "))
}

fn has_table(tab: BrowserTab) -> Bool { tab.is_visible("By month") }

test "each month has its row, whichever view the curve shows, and follows every change" {
  tab = open_tab("/")
  log_night(tab, "2027-02-10", ["R Luc 22:00 E5V7F"])
  log_night(tab, "2027-02-17", ["R Luc 22:00 E7V5F"])
  log_night(tab, "2027-02-24", ["R Luc 22:00 E8V4F"])
  february = "February 2027, 11.6, 3"
  expect has_table(tab) and by_month(tab) == [february]
  tab.type("Star to plot", "W Fusi")
  expect not has_table(tab)
  tab.type("Star to plot", "R Lucernae")

  log_night(tab, "2027-01-20", ["R Luc 22:00 E1V11F"])
  log_night(tab, "2027-01-31", ["R Luc 01:00 E2V10F"])
  january = "January 2027, 11.1, 2"
  expect by_month(tab) == [february, january]
  tab.click("New night")
  tab.click("Within 15 days")
  expect tab.count(css("#curve .point")) == 2 and by_month(tab) == [february, january]

  delete_night(tab, 2)
  expect by_month(tab) == ["February 2027, 11.7, 2", january]
  tab.click("Undo")
  expect by_month(tab) == [february, january]
  open_night(tab, 2)
  set_evening(tab, "2026-02-10")
  three_months: List<Text> = ["February 2027, 11.7, 2", january, "February 2026, 11.4, 1"]
  expect by_month(tab) == three_months

  // The table stays even when the nearer view has nothing to plot.
  tab.click("New night")
  set_evening(tab, "2026-08-01")
  expect tab.count(css("#curve .point")) == 0 and by_month(tab) == three_months
}

test "a line counts once whatever its N, and an uncertain one marks the mean" {
  tab = open_tab("/")
  tab.type("Star to plot", "SS Ardeae")
  log_night(tab, "2027-02-20", [
    "SS Ard 22:00 B0V7C", "SS Ard 22:05 B1V6C", "SS Ard 22:10 B2V5C", "SS Ard 02:00 C7V0D",
  ])
  expect by_month(tab) == ["February 2027, 11.6, 2"]
  log_night(tab, "2027-02-27", ["SS Ard 22:00 C0V7D", "SS Ard 22:05 C5V2D"])
  expect by_month(tab) == ["February 2027, 11.6:, 3"]
  tab.click("Report as uncertain")
  expect by_month(tab) == ["February 2027, 11.6:, 3"]
  tab.click("Set aside SS Ard at 22:05")
  expect by_month(tab) == ["February 2027, 11.5, 3"]
}

test "neither the example nor a reversed scale gives a table" {
  tab = open_tab("/")
  for star in Star.all {
    tab.type("Star to plot", star.title)
    expect not has_table(tab)
  }

  tab.type("Star to plot", "R Lucernae")
  log_night(tab, "2027-02-27", ["R Luc 22:00 F5V7E"])
  expect not has_table(tab)
}

test "a month in which the star was never seen has a row, but no mean" {
  tab = open_tab("/")
  log_night(tab, "2027-02-20", ["R Luc 22:00 <F"])
  expect by_month(tab) == ["February 2027, Not seen, 0"]
  log_lines(tab, ["R Luc 02:00 E5V7F"])
  expect by_month(tab) == ["February 2027, 11.4, 1"]
  delete_night(tab, 0)
  expect not has_table(tab)
}

test "showing the table changes no night, check or report" {
  tab = open_tab("/")
  _ = log_three_nights(tab)
  open_night(tab, 0)
  before = (my_nights(tab), findings(tab), report_of(tab))
  expect not has_table(tab)
  tab.type("Star to plot", "SS Ardeae")
  expect by_month(tab) == ["February 2027, 11.4:, 3"]
  expect (my_nights(tab), findings(tab), report_of(tab)) == before

  // Nor is it a step to undo, so this takes back the opening of the night.
  tab.click("Undo")
  expect tab.value("Evening of") == "2027-02-24"
}

test "every month of three years is listed, and the table fits a phone" {
  tab = open_tab("/")
  for i in 0..36 {
    date = "{2024 + i / 12}-{(i % 12 + 1).zero_pad(2)}-10"
    store_night(tab, i, night_of(["R Luc 22:00 <F"], on: date))
  }

  tab.resize(320, 740)
  expect by_month(tab).size == 36 and by_month(tab)[35] == "January 2024, Not seen, 0"
  expect not tab.overflows_horizontally(css("html"))
  expect tab.bounding_box(css("#months table")).width <= tab.bounding_box(css("#months")).width
}
