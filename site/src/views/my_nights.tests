import test_tabs { BrowserTab, css, open_tab, wait }
import ../rules/helpers as rules { night_of }
import ./helpers {
  delete_night, findings, log_lines, log_night, log_three_nights, my_nights, open_night, report_of,
  store_night, stored_key,
}

with test_tabs

const three_nights: List<Text> = [
  "27–28 February 2027: 2, 1",
  "24–25 February 2027: 2, 0",
  "20–21 February 2027: 1, 0",
]

test "nights are kept without asking, and each opens as it was left" {
  tab = open_tab("/")
  reports = log_three_nights(tab)
  tab.click("New night")
  tab.click("New night")
  expect tab.count(css("dialog")) == 0
  tab.reload()
  expect my_nights(tab) == three_nights
  for row, report in reports {
    open_night(tab, row)
    expect report_of(tab) == report
  }

  open_night(tab, 0)
  expect findings(tab).size == 1
  tab.click("Report as uncertain")
  open_night(tab, 2)
  open_night(tab, 0)
  expect findings(tab).is_empty() and my_nights(tab)[0] == "27–28 February 2027: 2, 0"
}

test "deleting asks first, and leaves the other nights and the open one" {
  tab = open_tab("/")
  _ = log_three_nights(tab)
  tab.click("My nights")
  tab.click("Delete 27–28 February 2027")
  tab.click("Cancel")
  tab.click("Close")
  expect my_nights(tab) == three_nights
  delete_night(tab, 0)
  tab.reload()
  expect my_nights(tab) == three_nights[1..] and tab.value("Evening of") == "2027-02-24"
}

test "deleting the open night leaves an empty log, and Undo steps back through it and opening" {
  tab = open_tab("/")
  reports = log_three_nights(tab)
  open_night(tab, 2)
  delete_night(tab, 2)
  expect tab.count(css("#log .time")) == 0 and my_nights(tab) == three_nights[..2]
  tab.click("Undo")
  expect report_of(tab) == reports[2] and my_nights(tab) == three_nights
  tab.click("Undo")
  expect report_of(tab) == reports[1]
  tab.click("Redo")
  tab.reload()
  expect report_of(tab) == reports[2] and my_nights(tab) == three_nights
}

test "the example is never listed, and opening a night asks before it drops practice entries" {
  tab = open_tab("/")
  expect my_nights(tab).is_empty()
  log_night(tab, "2027-02-20", ["SS Ard 01:30 <F"])
  tab.click("New night")
  tab.click("open the example night")
  log_lines(tab, ["SS Ard 03:10 B5V5C"])
  expect my_nights(tab) == three_nights[2..]
  tab.click("My nights")
  tab.click("20–21 February 2027")
  tab.click("Cancel")
  expect tab.count(css("#log .time")) == 14
  tab.click("20–21 February 2027")
  tab.click("Clear the log")
  expect tab.texts(css("#log .time")) == ["01:30"] and my_nights(tab) == three_nights[2..]
}

test "a night that can't be read costs no other" {
  tab = open_tab("/")
  log_night(tab, "2027-02-22", ["SS Ard 01:30 <F"])
  key = stored_key(tab)
  _ = log_three_nights(tab)
  tab.store_file(key, "\{".bytes)
  tab.reload()
  expect tab.is_visible("1 night that this browser saved couldn't be read.")
  expect my_nights(tab) == three_nights
}

test "a night that can't be saved is reported, costs no other, and is saved once there's room" {
  tab = open_tab("/")
  _ = log_three_nights(tab)
  tab.set_storage_full(true)
  log_night(tab, "2027-02-10", ["SS Ard 01:30 <F"])
  expect tab.is_visible("Your changes couldn't be saved on this device.")
  expect my_nights(open_tab("/")) == three_nights
  tab.set_storage_full(false)
  log_lines(tab, ["SS Ard 01:35 <F"])
  tab.reload()
  expect my_nights(tab) == three_nights + ["10–11 February 2027: 2, 0"]
  expect tab.value("Evening of") == "2027-02-10"
}

test "two tabs that each begin a night lose neither, and can't undo each other's" {
  (first, second) = (open_tab("/"), open_tab("/"))
  log_night(first, "2027-02-20", ["SS Ard 01:30 <F"])
  log_night(second, "2027-02-24", ["SS Ard 23:50 B5V5C", "SS Ard 00:30 B3V4C"])
  expect first.is_disabled("Undo")
  for tab in [first, second] { expect my_nights(tab) == three_nights[1..] }
}

fn is_in_sight(tab: BrowserTab, target: Str) -> Bool {
  (box, dialog) = (tab.bounding_box(target), tab.bounding_box(css("#nights")))
  max(dialog.y, 0.0) <= box.y and box.y + box.height <= min(dialog.y + dialog.height, 800.0)
}

test "with 30 nights, the heading and Close are in sight from the first row to the last" {
  tab = open_tab("/")
  tab.resize(each(1280, 390), 800)
  for day in 1..=30 {
    store_night(tab, day, night_of(["SS Ard 22:00 <F"], on: "2026-10-{day.zero_pad(2)}"))
  }

  tab.click("My nights")
  wait(1s)
  heading = css("#nights-title")
  expect [heading, "Close", "30–31 October 2026", "Next page"].all(it => is_in_sight(tab, it))
  expect not tab.overflows_horizontally(css("#nights .nights"))
  expect not is_in_sight(tab, "6–7 October 2026")
  tab.scroll_by(css("#nights .nights"), 0.0, 9000.0)
  expect [heading, "Close", "6–7 October 2026"].all(it => is_in_sight(tab, it))
  tab.click("Next page")
  expect [heading, "Close", "1–2 October 2026"].all(it => is_in_sight(tab, it))

  // A toast doesn't get in the way.
  tab.click("Previous page")
  tab.click("Delete 30–31 October 2026")
  tab.click("Delete")
  tab.click("Close")
  expect tab.count(css("dialog")) == 0
}
