import test_tabs { css, open_tab, wait }
import ./views/helpers { correct_time, log_limit, log_lines, open_new_night }

with test_tabs

// The tests' clock starts at 09:00 UTC on 1 March 2027.

test "someone who comes back to a log the next day is reminded to start a new night" {
  tab = open_new_night()
  log_limit(tab, "SS Ard", "02:30", "F 13.4")
  wait(7h)
  expect not tab.is_visible("start a new night")
  wait(6h)
  tab.click("start a new night")
  expect tab.texts(css("h1")) == ["1–2 March 2027"]
}

test "an empty log that was begun on an earlier night gets the reminder too" {
  tab = open_new_night()
  wait(66h)
  tab.reload()
  tab.click("start a new night")
  expect tab.texts(css("h1")) == ["3–4 March 2027"]
}

test "whoever comes back after a later night has begun is reminded, whatever the log holds" {
  // The log is for 28 February, and the next night begins at 17:00, eight hours from the start.
  has_entry = each(false, true)
  (typed_after, back_after) = each((0h, 9h), (7h, 18h), (9h, 18h), (0h, 42h))
  tab = open_new_night()
  wait(typed_after)
  if has_entry { log_limit(tab, "SS Ard", "02:30", "F 13.4") }
  expect tab.is_visible("start a new night") == (not has_entry and typed_after > 8h)
  wait(back_after - typed_after)
  expect tab.is_visible("start a new night")
}

test "there's no reminder once something has been added in this sitting" {
  tab = open_new_night()
  log_limit(tab, "SS Ard", "02:30", "F 13.4")
  wait(13h)
  expect tab.is_visible("start a new night")
  log_limit(tab, "SS Ard", "02:35", "F 13.4")
  expect not tab.is_visible("start a new night")
}

test "a correction doesn't end the reminder, but a new entry does" {
  tab = open_new_night()
  log_lines(tab, ["SS Ard 22:00 B5V5C"])
  wait(13h)
  notice = "This log is for 28 February – 1 March 2027"
  expect tab.has_text(css(".reminder"), notice)
  correct_time(tab, "22:00", "22:10")
  expect tab.texts(css("#log .time")) == ["22:10"] and tab.has_text(css(".reminder"), notice)
  log_lines(tab, ["SS Ard 23:00 <F"])
  expect tab.count(css(".reminder")) == 0
}

type Move = click | key | click_in_dialog | key_in_dialog | add_by_click | add_by_key | look_back

test "a reminder doesn't wait for a timer, but shows at the first thing that's done once it's due" {
  (has_entry, is_due) = (each(false, true), each(false, true))
  move = Move.all[each(0..Move.all.size)]

  // As after a sleep, the page's timer is far off at 17:00, when the next night begins.
  tab = open_tab("/")
  wait(50s)
  tab.click("New night")
  if has_entry { log_lines(tab, ["SS Ard 22:00 B5V5C"]) }
  if move is :click_in_dialog | :key_in_dialog { tab.click("Type several lines") }
  if move is :add_by_click | :add_by_key {
    tab.click("Not seen")
    tab.type("Faintest neighbor seen", "F 12.1")
    tab.type("Local time", "23:10")
  }

  if move == :look_back { tab.hide() }
  wait(8h - 50s + (if is_due { 10s } else { -10s }))
  match move {
    :click => tab.click("Local time")
    :click_in_dialog => tab.click("One observation on each line")
    :key | :key_in_dialog => tab.press("a")
    :add_by_click => tab.click("Add to the log")
    :add_by_key => tab.press("enter")
    :look_back => tab.show()
  }

  for pause in [100ms, 5s] {
    wait(pause)
    expect tab.is_visible("start a new night") == is_due
  }
}

test "a reminder that came with a new entry shows for as long as the log is as that left it" {
  // The entry is added at 17:00:10, before the page's timer has seen that the next night has begun.
  tab = open_tab("/")
  wait(50s)
  tab.click("New night")
  tab.click("Type several lines")
  tab.type("One observation on each line", "SS Ard 22:00 B5V5C")
  wait(8h - 40s)
  tab.click("Add 1 entry")
  wait(5m)
  expect tab.is_visible("start a new night")

  for change in ["Set aside SS Ard at 22:00", "New night"] {
    tab.click(change)
    expect not tab.is_visible("start a new night")
    tab.click("Undo")
    expect tab.is_visible("start a new night")
  }

  log_lines(tab, ["SS Ard 23:00 <F"])
  expect not tab.is_visible("start a new night")
}
