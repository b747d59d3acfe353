import test_tabs { css, open_tab }
import ./views/helpers { log_lines, log_night, open_new_night, stored_key }

with test_tabs

test "a new night asks nothing, and leaves the last one saved" {
  tab = open_tab("/")
  log_night(tab, 20, ["SS Ard 01:30 <F"])
  key = stored_key(tab)
  saved = tab.stored_file(key)
  tab.click("New night")
  expect tab.count(css("dialog")) == 0 and tab.count(css("#log .time")) == 0
  expect saved is not none and tab.stored_file(key) == saved
  expect tab.stored_file(stored_key(tab)) is none
}

test "a night that can't be read is reported, and isn't saved over" {
  tab = open_new_night()
  log_lines(tab, ["SS Ard 01:30 <F"])
  key = stored_key(tab)
  tab.store_file(key, "\{".bytes)
  tab.reload()
  log_lines(tab, ["SS Ard 02:30 <F"])
  tab.reload()
  expect tab.is_visible("1 night that this browser saved couldn't be read.")
  expect tab.texts(css("#log .time")) == ["02:30"] and tab.stored_file(key)?.text() == "\{"
}

test "Undo goes back 200 steps, and no further" {
  set_time_limit(120s)
  tab = open_new_night()
  log_lines(tab, ["SS Ard 22:00 B5V5C"])
  for press in 0..201 {
    tab.click(if press % 2 == 0 { "Set aside SS Ard at 22:00" } else { "Put back SS Ard at 22:00" })
  }

  for _ in 0..200 {
    expect not tab.is_disabled("Undo")
    tab.click("Undo")
  }

  expect tab.is_disabled("Undo") and tab.texts(css("#log .standing")) == ["Set aside"]
}
