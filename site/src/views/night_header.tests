import test_tabs { BrowserTab, css, open_tab, wait }
import ./helpers { log_lines, log_night, open_new_night, open_night, report_of, set_evening }

with test_tabs

test "a date that's passed through while typing is never taken" {
  tab = open_tab("/")
  tab.type("Evening of", "2026-12-01")
  wait(300ms)
  set_evening(tab, "2026-12-11")
  tab.click("Undo")
  expect tab.value("Evening of") == "2026-12-10" and tab.is_disabled("Undo")
}

test "a date that's still being typed isn't given to the next night that's opened" {
  first = open_new_night()
  second = open_tab("/")
  first.type("Evening of", "2027-02-20")
  second.click("New night")
  wait(1s)
  expect first.value("Evening of") == "2027-02-28" and second.value("Evening of") == "2027-02-28"
}

test "a date that's cleared leaves the night as it was" {
  tab = open_tab("/")
  tab.type("Evening of", "")
  tab.focus("Observer")
  expect tab.value("Evening of") == "2026-12-10" and tab.is_disabled("Undo")
}

// The name on the report of each of the first nights in "My nights".
fn names(tab: BrowserTab, count: Int) -> List<Text> {
  List.filled_by(count, row => {
    open_night(tab, row)
    expect report_of(tab).lines()[1] == "Observer  {tab.value("Observer")}"
    tab.value("Observer")
  })
}

test "each night keeps its own observer, through a reload, a join and its Undo" {
  tab = open_tab("/")
  tab.type("Observer", "Ada")
  tab.click("New night")
  expect tab.value("Observer") == "Ada"
  for day in [20, 21] { log_night(tab, "2027-02-{day}", ["SS Ard 22:00 B5V5C"]) }

  tab.type("Observer", "Ben")
  expect names(tab, 2) == ["Ben", "Ada"]
  tab.reload()
  expect names(tab, 2) == ["Ben", "Ada"]

  tab.click("New night")
  expect tab.value("Observer") == "Ada"
  set_evening(tab, "2027-02-21")
  log_lines(tab, ["SS Ard 23:00 <F"])
  tab.click("Join them")
  expect tab.count(css("#log .time")) == 2 and report_of(tab).contains("Observer  Ada\n")
  tab.click("Undo")
  expect names(tab, 3) == ["Ada", "Ben", "Ada"]
}

test "typing a name is one step of Undo, and never part of another" {
  tab = open_tab("/")
  log_night(tab, "2027-02-20", ["SS Ard 22:00 B5V5C"])
  tab.type("Observer", "Ada Okafor")
  log_lines(tab, ["SS Ard 23:00 <F"])
  tab.type("Observer", "Ben")
  tab.click("Undo")
  expect tab.value("Observer") == "Ada Okafor" and tab.count(css("#log .time")) == 2

  // Typing after an Undo is a new step, so there's nothing left to redo.
  tab.type("Observer", "Cy")
  expect tab.is_disabled("Redo")
  for (name, entries) in [("Ada Okafor", 2), ("Ada Okafor", 1), ("", 1), ("", 0)] {
    tab.click("Undo")
    expect tab.value("Observer") == name and tab.count(css("#log .time")) == entries
  }
}

test "two tabs that each type a name show the last, and it can be undone" {
  first = open_tab("/")
  log_night(first, "2027-02-20", ["SS Ard 22:00 B5V5C"])
  second = open_tab("/")
  first.type("Observer", "Ada")
  second.type("Observer", "Ben")
  first.type("Observer", "Cy")
  expect second.value("Observer") == "Cy" and second.is_disabled("Undo")
  first.click("Undo")
  expect first.value("Observer") == "Ben" and second.value("Observer") == "Ben"
}
