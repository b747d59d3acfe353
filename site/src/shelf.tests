import test_tabs { css, open_tab, wait }
import ./views/helpers { log_limit, log_lines, log_night, open_new_night, stored_key }

with test_tabs

test "a new night asks nothing, and leaves the last one saved" {
  tab = open_tab("/")
  log_night(tab, "2027-02-20", ["SS Ard 01:30 <F"])
  key = stored_key(tab)
  saved = tab.stored_file(key)
  tab.click("New night")
  expect tab.count(css("dialog")) == 0 and tab.count(css("#log .time")) == 0
  expect saved is not none and tab.stored_file(key) == saved
  expect tab.stored_file(stored_key(tab)) is none
}

test "two tabs that add to one night lose none of each other's entries" {
  first = open_new_night()
  second = open_tab("/")
  second.type("Local time", "00:10")
  log_limit(first, "SS Ard", "23:40", "F 13.4")
  second.click("Not seen")
  second.type("Faintest neighbor seen", "F 12.1")
  second.click("Add to the log")
  log_limit(first, "SS Ard", "23:55", "E 12.8")
  second.reload()
  for tab in [first, second] {
    expect tab.texts(css("#log .time")) == ["23:40", "23:55", "00:10"]
  }
}

test "a saved night that's damaged is reported" {
  tab = open_tab("/")
  tab.store(:local, each("night", "desk"), "\{")
  tab.reload()
  expect tab.is_visible("The night that this browser saved couldn't be read.")
}

test "a saved night with a time that no clock shows is reported too" {
  tab = open_new_night()
  log_limit(tab, "SS Ard", "02:30", "F 13.4")
  saved = tab.stored_file(stored_key(tab))?.text() else panic("the night should be saved")
  for (time, is_readable) in [(1439, true), (1440, false)] {
    tab.store_file(stored_key(tab), saved.replace(`"time":150`, "\"time\":{time}").bytes)
    tab.reload()
    expect tab.is_visible("1 night that this browser saved couldn't be read.") != is_readable
  }
}

test "a night that can't be read is reported, and isn't saved over" {
  tab = open_new_night()
  log_lines(tab, ["SS Ard 01:30 <F"])
  key = stored_key(tab)
  tab.store_file(key, "\{".bytes)
  tab.reload()
  log_lines(tab, ["SS Ard 02:30 <F"])
  tab.reload()
  expect tab.is_visible("1 night that this browser saved couldn't be read.")
  expect tab.texts(css("#log .time")) == ["02:30"] and tab.stored_file(key)?.text() == "\{"
}

test "changes are undone and redone, by button or by key" {
  tab = open_tab("/")
  tab.type("Evening of", "2026-12-11")
  tab.click("New night")
  tab.click("Undo")
  expect tab.value("Evening of") == "2026-12-11"
  tab.press("control+z")
  expect tab.value("Evening of") == "2026-12-10" and tab.is_disabled("Undo")
  tab.click("Redo")
  expect tab.value("Evening of") == "2026-12-11"
  tab.press("control+shift+z")
  expect tab.value("Evening of") == "2027-02-28"
}

test "one tab can't undo over another's work" {
  first = open_tab("/")
  second = open_tab("/")
  first.type("Evening of", "2026-12-11")
  wait(1s)
  expect not first.is_disabled("Undo")
  second.type("Your clock", "UTC+3")
  expect first.value("Your clock") == "180" and second.value("Evening of") == "2026-12-11"
  expect first.is_disabled("Undo")
}

test "Undo goes back 200 steps, and no further" {
  set_time_limit(120s)
  tab = open_new_night()
  log_lines(tab, ["SS Ard 22:00 B5V5C"])
  for press in 0..201 {
    tab.click(if press % 2 == 0 { "Set aside SS Ard at 22:00" } else { "Put back SS Ard at 22:00" })
  }

  for _ in 0..200 {
    expect not tab.is_disabled("Undo")
    tab.click("Undo")
  }

  expect tab.is_disabled("Undo") and tab.texts(css("#log .standing")) == ["Set aside"]
}
