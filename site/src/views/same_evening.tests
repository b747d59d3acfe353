import test_tabs { BrowserTab, css, open_tab, wait }
import ./helpers {
  findings, log_lines, log_night, my_nights, open_new_night, open_night, report_of, rows,
  set_evening,
}

with test_tabs

const two_logs = "Two logs for one evening"

// Leaves the second log open. It's row 0 of "My nights", and the first is row 1.
fn open_two_logs(second_clock: Str) -> BrowserTab {
  tab = open_tab("/")
  log_night(tab, "2027-02-28", ["SS Ard 23:50 B5V5C", "R Luc 22:00 E5V7F"])
  tab.click("Set aside R Luc at 22:00")
  log_night(tab, "2027-02-28", ["SS Ard 00:10 E5V5F", "R Luc 22:00 E5V7F"])
  tab.type("Your clock", second_clock)
  tab
}

fn both_reports(tab: BrowserTab) -> List<Text> {
  [1, 0].map(row => {
    open_night(tab, row)
    report_of(tab)
  })
}

test "two logs are joined from either, and Undo gives back both" {
  tab = open_two_logs("UTC")
  (reports, listed) = (both_reports(tab), my_nights(tab))
  open_night(tab, each(0, 1))
  expect findings(tab) == [two_logs]
  tab.click("Join them")
  expect my_nights(tab) == ["28 February – 1 March 2027: 3, 1"]
  expect tab.texts(css("#log .standing")) == ["Single look", "Disagrees", "Disagrees"]
  expect rows(tab) == ["22:00 11.4 1 EF", "00:00 12.1: 2 BCEF looks differ by 1.95"]
  expect findings(tab).size == 1 and tab.is_visible("Report as uncertain")
  tab.click("Undo")
  tab.reload()
  expect both_reports(tab) == reports and my_nights(tab) == listed
}

test "logs on different clocks can only be kept, and that holds until there's another" {
  tab = open_two_logs("UTC+1")
  reports = both_reports(tab)
  expect tab.has_text(css(".finding"), "The clocks differ")
  expect tab.texts(css(".finding button")) == ["Keep both"]
  tab.click("Keep both")
  log_lines(tab, ["SS Ard 03:00 <A"])
  expect findings(tab).is_empty()
  tab.click("Undo")
  open_night(tab, 1)
  expect findings(tab) == [two_logs] and both_reports(tab) == reports

  // An empty log is told of the others, but isn't one of them.
  tab.click("New night")
  expect findings(tab) == ["3 logs for one evening"] and my_nights(tab)[0].ends_with("2, 0")
  log_lines(tab, ["SS Ard 02:00 <A"])
  open_night(tab, 1)
  expect tab.value("Your clock") == "60" and findings(tab) == ["3 logs for one evening"]
}

test "a join takes every log that's on the same clock, and no other" {
  tab = open_two_logs("UTC+1")
  log_night(tab, "2027-02-27", ["SS Ard 01:00 <A"])
  tab.type("Your clock", "UTC")
  log_night(tab, "2027-02-28", ["SS Ard 02:00 <A"])
  tab.click("New night")
  expect tab.has_text(css(".finding"), "Only those on UTC would be joined.")
  tab.click("Join them")
  expect tab.texts(css("#log .time")) == ["22:00", "23:50", "02:00"]
  expect tab.texts(css("#log .standing"))[0] == "Set aside"
  expect tab.has_text(css(".finding"), "a log of 2 entries on UTC+1. ")
  expect my_nights(tab).map(row => Text(row.cut(':').1 else "")) == [" 3, 1", " 2, 1", " 1, 0"]
}

test "an entry that was in the future still is after a join" {
  tab = open_new_night()
  set_evening(tab, "2027-03-01")
  log_lines(tab, ["SS Ard 22:00 B5V5C"])
  wait(24h)
  tab.click("New night")
  log_lines(tab, ["SS Ard 23:30 <F"])
  tab.click("Join them")
  expect rows(tab) == ["23:30 <13.4 1 F not seen"] and findings(tab) == ["Is the date right?"]
  expect tab.texts(css("#log .standing")) == ["In the future", "Single look"]
}

test "a join asks again what was overruled in the other log, and not in the open one" {
  tab = open_tab("/")
  for line in ["SS Ard 07:10 <F", "SS Ard 08:10 <F"] {
    log_night(tab, "2027-02-28", [line])
    tab.click("It was dark")
  }

  tab.click("Join them")
  expect findings(tab) == ["SS Ard at 07:10 is in daytime"]
}

test "the example isn't a log for its evening" {
  tab = open_new_night()
  set_evening(tab, "2026-12-10")
  log_lines(tab, ["SS Ard 02:35 <E"])
  tab.click("New night")
  tab.click("open the example night")
  expect findings(tab).size == 3 and not findings(tab).has(two_logs)
}
