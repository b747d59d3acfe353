import test_tabs { BrowserTab, css, open_tab, role }
import ./helpers { open_new_night, report_of }

with test_tabs

fn variable_radius(tab: BrowserTab) -> F64? {
  if tab.count(css(".variable")) == 0 { return none }
  (try tab.attribute(css(".variable"), "r")).to_float()
}

fn chosen(tab: BrowserTab) -> (Text, Text) {
  (tab.value("Brighter neighbor"), tab.value("Fainter neighbor"))
}

test "the chart fills in the brighter neighbor and then the fainter" {
  tab = open_tab("/")
  tab.click("Neighbor B 8.1")
  tab.click("Neighbor D 9.8")
  expect chosen(tab) == ("b", "d") and tab.count(css("line.link")) == 2
  tab.click("Neighbor B 8.1")
  tab.click("Neighbor C 8.9")
  expect chosen(tab) == ("c", "d")
  tab.click("Neighbor A 7.2")
  expect chosen(tab) == ("a", "")
  tab.click("Not seen")
  tab.click("Neighbor F 12.1")
  expect tab.value("Faintest neighbor seen") == "f"
}

test "the variable is drawn as large as its estimate" {
  tab = open_tab("/")
  expect variable_radius(tab) is none
  tab.click("Neighbor A 7.2")
  tab.click("Neighbor F 12.1")
  tab.type("Place between the neighbors", "0")
  expect variable_radius(tab) == 9.0
  tab.type("Place between the neighbors", "10")
  expect variable_radius(tab)?.round_to(2) == 2.43
}

test "the variable is sized by its own chart" {
  tab = open_tab("/")
  tab.click(role(:tab, "W Fus"))
  tab.click("Neighbor A 6.6")
  tab.click("Neighbor F 8.6")
  tab.type("Place between the neighbors", "0")
  expect variable_radius(tab) == 9.0
}

test "the eyepiece shows the sky at the time that's typed" {
  tab = open_tab("/")
  tab.type("Evening of", "2026-12-11")
  tab.click(role(:tab, "U Lut"))
  tab.click("Eyepiece")

  // On a chart that runs from 8.3 to 11.0, these are the sizes of 8.6 and 10.6.
  tab.type("Local time", "20:00")
  expect variable_radius(tab)?.round_to(1) == 7.8
  tab.type("Local time", "00:30")
  expect variable_radius(tab)?.round_to(1) == 3.0

  tab.click(role(:tab, "SS Ard"))
  expect variable_radius(tab) is none
  tab.type("Evening of", "2026-12-19")
  tab.focus("Local time")
  expect variable_radius(tab) is not none
}

test "an entry that's made at the eyepiece is reported like any other" {
  tab = open_new_night()
  tab.click(role(:tab, "SS Ard"))
  tab.click("Eyepiece")
  tab.type("Local time", "22:00")
  tab.click("Neighbor B 10.8")
  tab.click("Neighbor C 11.5")
  tab.click("Add to the log")
  expect report_of(tab).contains("2027-02-28 22:00  11.2  1  BC\n")
  expect not report_of(tab).contains("EXAMPLE")
}

test "a neighbor's button lies over its star" {
  tab = open_tab("/")
  (chart, button) = (tab.bounding_box(css(".field")), tab.bounding_box("Neighbor C 8.9"))
  x = (button.x + button.width / 2.0 - chart.x) * 400.0 / chart.width
  y = (button.y + button.height / 2.0 - chart.y) * 400.0 / chart.height
  expect (x.round(), y.round()) == (112.0, 252.0)
}
