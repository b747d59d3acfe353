import test_tabs { BrowserTab, css, open_tab, role }
import ./helpers { open_new_night, log_night }

with test_tabs

fn fill_in(tab: BrowserTab, time: Str, brighter: Str, fainter: Str) {
  tab.type("Local time", time)
  tab.type("Brighter neighbor", brighter)
  tab.type("Fainter neighbor", fainter)
}

test "the form works out the estimate and the day count, and logs them" {
  tab = open_new_night()
  fill_in(tab, "1:30 am", "B 8.1", "D 9.8")
  tab.type("Steps from brighter", "3")
  tab.type("Steps from fainter", "2")
  expect tab.texts(css(".preview > *")) == ["B(3)V(2)D", "9.12"]
  expect tab.texts(css(".when")) == ["2027-03-01 01:30 UT · JD 2461465.5625"]
  tab.click("Add to the log")
  expect tab.texts(css("#log .reading")) == ["9.12"]
  expect tab.texts(css("#log .julian")) == ["2461465.5625"]
  expect tab.value("Local time") == "" and tab.is_focused("Local time")
}

test "the slider moves the star, and keeps the number of steps" {
  tab = open_new_night()
  fill_in(tab, "22:00", "B 8.1", "C 8.9")
  tab.type("Steps from fainter", "3")
  tab.type("Place between the neighbors", "2")
  expect tab.texts(css(".preview > *")) == ["B(2)V(6)C", "8.30"]
}

test "a star that wasn't seen gives a limit, whatever was filled in first" {
  tab = open_new_night()
  fill_in(tab, "22:00", "B 8.1", "D 9.8")
  tab.click(role(:tab, "SS Ard"))
  tab.click("Not seen")
  tab.click("Add to the log")
  expect tab.is_visible("Choose the faintest neighbor that you could see.")
  tab.type("Faintest neighbor seen", "E 12.8")
  expect tab.texts(css(".preview > *")) == ["<E", "fainter than 12.8"]
  tab.click("Add to the log")
  expect tab.texts(css("#log .reading")) == ["<12.8"]
}

test "a half-filled form says what's missing, and logs nothing" {
  tab = open_new_night()
  tab.click("Add to the log")
  expect tab.has_text(css("form .problem"), "Give the time")
  tab.type("Local time", "22:00")
  expect tab.count(css("form .problem")) == 0
  tab.click("Add to the log")
  expect tab.has_text(css("form .problem"), "Choose a neighbor")
  fill_in(tab, "22:00", "B 8.1", "B 8.1")
  tab.click("Add to the log")
  expect tab.has_text(css("form .problem"), "two different neighbors")
  tab.type("Fainter neighbor", "C 8.9")
  for steps in ["", "-1", "16"] {
    tab.type("Steps from fainter", steps)
    tab.click("Add to the log")
    expect tab.has_text(css("form .problem"), "whole numbers of steps")
  }

  expect tab.count(css("#log .time")) == 0
}

test "the same line can't be logged twice" {
  tab = open_new_night()
  for _ in 0..2 {
    fill_in(tab, "22:00", "B 8.1", "D 9.8")
    tab.click("Add to the log")
  }

  expect tab.is_visible("That's already in the log.") and tab.count(css("#log .time")) == 1
}

test "a reversed scale is pointed out as it's typed, and stays out of the report" {
  tab = open_new_night()
  fill_in(tab, "22:00", "D 9.8", "B 8.1")
  expect tab.has_text(css(".preview"), "Reversed.")
  tab.click("Add to the log")
  expect tab.texts(css("#log .standing")) == ["Reversed"] and tab.is_disabled("Download")
}

test "a new night asks before it drops someone's practice entries" {
  tab = open_tab("/")
  fill_in(tab, "22:00", "B 8.1", "D 9.8")
  tab.click("Add to the log")
  tab.click("New night")
  tab.click("Cancel")
  expect tab.count(css("#log .time")) == 14
  tab.click("New night")
  tab.click("Clear the log")
  expect tab.count(css("#log .time")) == 0
}

test "a correction is saved or canceled, and leaves a half-filled form alone" {
  tab = open_tab("/")
  tab.type(css("#new-time"), "04:0")
  tab.click("Correct W Fus at 21:15")
  tab.type(css("#corrected-time"), "20:00")
  tab.click("Cancel")
  tab.click("Correct W Fus at 21:15")
  expect tab.texts(css("dialog .preview > *")) == ["A(1)V(1)C", "7.00"]
  tab.type(css("#corrected-time"), "21:30")
  tab.click("Save")
  expect tab.texts(css("#log .time"))[..3] == ["21:20", "21:30", "21:40"]
  expect tab.value(css("#new-time")) == "04:0"
}

test "a correction isn't saved over another tab's change" {
  first = open_tab("/")
  second = open_tab("/")
  first.click("Correct W Fus at 21:15")
  second.click("Remove W Fus at 21:15")
  first.click("Save")
  expect first.has_text(css(".toasts"), "Nothing was saved")
  expect first.count(css("#log .time")) == 12
}

test "an old refusal doesn't come back when the form is cleared" {
  tab = open_new_night()
  tab.click("Add to the log")
  expect tab.count(css("form .problem")) == 1
  fill_in(tab, "22:00", "B 8.1", "D 9.8")
  tab.click("Add to the log")
  expect tab.count(css("form .problem")) == 0
}

test "the form converts a time by the night's own clock" {
  tab = open_tab("/")
  tab.type("Local time", "0:30")
  expect tab.texts(css(".when")) == ["2026-12-10 23:30 UT · JD 2461385.4792"]
}

test "the form stays on a star once it's logged, ready for a repeat" {
  tab = open_new_night()
  tab.click(role(:tab, "W Fus"))
  for time in ["22:00", "22:05"] {
    fill_in(tab, time, "B 7.0", "D 7.8")
    tab.click("Add to the log")
  }

  expect tab.texts(css("#log .star")) == ["W Fusi", "W Fusi"]
}

test "a correction that changes nothing is accepted, and leaves nothing to undo" {
  tab = open_tab("/")
  tab.click("Correct W Fus at 21:15")
  tab.click("Save")
  expect tab.count(css("#corrected-time")) == 0 and tab.is_disabled("Undo")
}

test "a correction isn't saved over another tab's correction" {
  first = open_tab("/")
  second = open_tab("/")
  for tab in [first, second] { tab.click("Correct W Fus at 21:15") }

  first.type(css("#corrected-time"), "21:05")
  second.type(css("#corrected-time"), "21:10")
  second.click("Save")
  first.click("Save")
  expect first.has_text(css(".toasts"), "Nothing was saved")
  expect first.texts(css("#log .time"))[..2] == ["21:10", "21:20"]
}

test "the form reads p.m." {
  tab = open_new_night()
  fill_in(tab, "11:40 p.m.", "B 8.1", "D 9.8")
  tab.click("Add to the log")
  expect tab.texts(css("#log .time")) == ["23:40"]
}

test "the form takes a space between digits only for the colon" {
  tab = open_new_night()
  for time in ["23 5", "2 340"] {
    fill_in(tab, time, "B 8.1", "D 9.8")
    tab.click("Add to the log")
    expect tab.has_text(css("form .problem"), "Give the time on your clock")
  }

  for time in ["23 40", "2 35 am"] {
    fill_in(tab, time, "B 8.1", "D 9.8")
    tab.click("Add to the log")
  }

  expect tab.texts(css("#log .time")) == ["23:40", "02:35"]
}

test "a correction isn't saved into another night, even one with the very same entry" {
  first = open_tab("/")
  log_night(first, "2027-02-20", ["SS Ard 22:00 <F"])
  first.click("Correct SS Ard at 22:00")
  first.type(css("#corrected-time"), "23:00")
  log_night(open_tab("/"), "2027-02-21", ["SS Ard 22:00 <F"])
  first.click("Save")
  expect first.has_text(css(".toasts"), "another night is open now")
  expect first.value("Evening of") == "2027-02-21" and first.texts(css("#log .time")) == ["22:00"]
}
