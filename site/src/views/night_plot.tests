import test_tabs { BrowserTab, css, open_tab }
import ./helpers { log_limit, open_new_night }

with test_tabs

fn percent(tab: BrowserTab, selector: Str, name: Str) -> F64? {
  text = try tab.attribute(css(selector), name)
  (try text.strip_suffix("%")).to_float()?.round_to(1)
}

fn forecast_of(tab: BrowserTab, star: Str) -> Text {
  tab.attribute(css(".lane[data-star={star}] .forecast"), "points") else ""
}

test "the clock starts again at midnight, and the day count doesn't" {
  tab = open_tab("/")
  expect tab.texts(css(".clocks span")) == ["22:00", "23:00", "00:00", "01:00", "02:00"]
  expect tab.texts(css(".days span"))
    == ["…85.3750", "…85.4167", "…85.4583", "…85.5000", "…85.5417"]
}

test "each entry is drawn at its time and its magnitude" {
  tab = open_tab("/")

  // The plot runs from 21:00 to 03:00, and U Lutrae's lane has 8.3 at 14% and 11.0 at 82%.
  mark = `.mark[data-tip="U Lut at 00:25: 10.60"]`
  expect percent(tab, "{mark} circle", "cx") == 56.9 and percent(tab, "{mark} circle", "cy") == 71.9
  expect percent(tab, "{mark} line", "y1") == 66.9 and percent(tab, "{mark} line", "y2") == 82.0
  expect percent(tab, `.mark[data-tip="SS Ard at 02:40: <13.4"] .limit`, "y") == 82.0
  expect tab.count(css(".mark circle")) == 10 and tab.count(css(".mark .limit")) == 2
}

test "the forecast follows the date" {
  tab = open_tab("/")

  // At 00:30 on the right night, the eclipse is at its deepest.
  expect forecast_of(tab, "u_lutrae").contains("58.3,21.6")
  tab.click("Move to 11–12 December 2026")
  expect forecast_of(tab, "u_lutrae").contains("58.3,71.9")
  expect forecast_of(tab, "ss_ardeae") == ""
}

test "the plot has a lane for each star that's logged, and stretches to fit" {
  tab = open_new_night()
  expect tab.count(css(".lane")) == 0
  log_limit(tab, "SS Ard", "12:00", "F 13.4")
  log_limit(tab, "SS Ard", "11:59", "F 13.4")
  expect tab.texts(css(".lane-name strong")) == ["SS Ard"]
  expect tab.texts(css(".clocks span"))[..5] == ["12:00", "15:00", "18:00", "21:00", "00:00"]
}

test "the day count doesn't run backward at the noon that ends the night" {
  tab = open_new_night()
  log_limit(tab, "SS Ard", "11:55", "F 13.4")
  expect tab.texts(css(".clocks span"))[5..] == ["10:00", "12:00"]
  expect tab.texts(css(".days span"))[5..] == ["…65.9167", "…66.0000"]
}

test "an entry that's set aside is marked so on the plot" {
  tab = open_tab("/")
  expect tab.count(css(".mark.aside")) == 0
  tab.click("Set aside R Luc at 23:56")
  expect tab.attribute(css(".mark.aside"), "data-tip") == "R Luc at 23:56: 9.43"
}
