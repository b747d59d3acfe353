import test_tabs { BrowserTab, css, open_tab }
import ./helpers { log_lines, log_night, open_night, report_of, set_evening }

with test_tabs

// The name on the report of each of the first nights in "My nights".
fn names(tab: BrowserTab, count: Int) -> List<Text> {
  List.filled_by(count, row => {
    open_night(tab, row)
    expect report_of(tab).lines()[1] == "Observer  {tab.value("Observer")}"
    tab.value("Observer")
  })
}

test "each night keeps its own observer, through a reload, a join and its Undo" {
  tab = open_tab("/")
  tab.type("Observer", "Ada")
  tab.click("New night")
  expect tab.value("Observer") == "Ada"
  for day in [20, 21] { log_night(tab, day, ["SS Ard 22:00 B5V5C"]) }

  tab.type("Observer", "Ben")
  expect names(tab, 2) == ["Ben", "Ada"]
  tab.reload()
  expect names(tab, 2) == ["Ben", "Ada"]

  tab.click("New night")
  expect tab.value("Observer") == "Ada"
  set_evening(tab, "2027-02-21")
  log_lines(tab, ["SS Ard 23:00 <F"])
  tab.click("Join them")
  expect tab.count(css("#log .time")) == 2 and report_of(tab).contains("Observer  Ada\n")
  tab.click("Undo")
  expect names(tab, 3) == ["Ada", "Ben", "Ada"]
}

test "typing a name is one step of Undo, and never part of another" {
  tab = open_tab("/")
  log_night(tab, 20, ["SS Ard 22:00 B5V5C"])
  tab.type("Observer", "Ada Okafor")
  log_lines(tab, ["SS Ard 23:00 <F"])
  tab.type("Observer", "Ben")
  tab.click("Undo")
  expect tab.value("Observer") == "Ada Okafor" and tab.count(css("#log .time")) == 2

  // Typing after an Undo is a new step, so there's nothing left to redo.
  tab.type("Observer", "Cy")
  expect tab.is_disabled("Redo")
  for (name, entries) in [("Ada Okafor", 2), ("Ada Okafor", 1), ("", 1), ("", 0)] {
    tab.click("Undo")
    expect tab.value("Observer") == name and tab.count(css("#log .time")) == entries
  }
}

test "two tabs that each type a name show the last, and it can be undone" {
  first = open_tab("/")
  log_night(first, 20, ["SS Ard 22:00 B5V5C"])
  second = open_tab("/")
  first.type("Observer", "Ada")
  second.type("Observer", "Ben")
  first.type("Observer", "Cy")
  expect second.value("Observer") == "Cy" and second.is_disabled("Undo")
  first.click("Undo")
  expect first.value("Observer") == "Ben" and second.value("Observer") == "Ben"
}
