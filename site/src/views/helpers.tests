import json
import test_tabs { BrowserTab, css, open_blank_tab, open_tab, role, wait }
import ../rules/chart { Star }
import ../rules/night { Night }
import ../rules/season { Desk, Log }

// A first visit, on a device in that time zone.
pub fn open_in(zone: Str) -> BrowserTab {
  tab = open_blank_tab()
  tab.set_time_zone(zone)
  tab.visit("/")
  tab
}

// The tests' clock starts at 09:00 UTC on 1 March 2027, so this is the night of 28 February.
pub fn open_new_night() -> BrowserTab {
  tab = open_tab("/")
  tab.click("New night")
  tab
}

pub fn set_evening(tab: BrowserTab, date: Str) {
  tab.type("Evening of", date)
  wait(1s)
}

pub fn log_limit(tab: BrowserTab, star: Str, time: Str, neighbor: Str) {
  tab.click(role(:tab, star))
  tab.type("Local time", time)
  tab.click("Not seen")
  tab.type("Faintest neighbor seen", neighbor)
  tab.click("Add to the log")
}

pub fn log_lines(tab: BrowserTab, lines: [Str]) {
  tab.click("Type several lines")
  tab.type("One observation on each line", lines.join("\n"))
  tab.click("Add {lines.size.with_noun("entry", "entries")}")
}

pub fn correct_time(tab: BrowserTab, from: Str, to: Str) {
  tab.click("Correct SS Ard at {from}")
  tab.type(css("#corrected-time"), to)
  tab.click("Save")
}

pub fn log_night(tab: BrowserTab, evening: Str, lines: [Str]) {
  tab.click("New night")
  set_evening(tab, evening)
  log_lines(tab, lines)
}

// The page only asks when it's leaving an example that has practice entries.
pub fn clear_log_if_asked(tab: BrowserTab) {
  if tab.is_visible("Clear the log") { tab.click("Clear the log") }
}

// Keeps a night without typing it, as another tab would.
pub fn store_night(tab: BrowserTab, begun: Int, night: Night) {
  tab.store_file("nights/{begun}", json.encode(Log { begun, night }).bytes)
}

// The name of the file that the open night is kept in.
pub fn stored_key(tab: BrowserTab) -> Text {
  desk = json.try_decode<Desk>(tab.stored(:local, "desk") else panic("a night should be open"))
  "nights/{desk?.id else panic("it shouldn't be the example")}"
}

pub fn findings(tab: BrowserTab) -> List<Text> { tab.texts(css(".finding h3")) }

pub fn report_of(tab: BrowserTab) -> Text {
  tab.click("Copy")
  tab.copied() else panic("the report should be copied")
}

// The rows of the report as it's copied, each from its time on.
pub fn rows(tab: BrowserTab) -> List<Text> {
  lines = report_of(tab).lines().filter(line => Star.all.any(star => line.starts_with(star.short)))
  lines.map(line => line.words().list()[4..].join(" "))
}

// Logs the 20th, the 27th and then the 24th, and gives their reports with the latest first.
pub fn log_three_nights(tab: BrowserTab) -> List<Text> {
  log_night(tab, "2027-02-20", ["SS Ard 01:30 <F"])
  earliest = report_of(tab)
  log_night(tab, "2027-02-27", ["SS Ard 22:00 C0V7D", "SS Ard 22:05 C5V2D"])
  latest = report_of(tab)
  log_night(tab, "2027-02-24", ["SS Ard 23:50 B5V5C", "SS Ard 00:30 B3V4C"])
  [latest, report_of(tab), earliest]
}

// Each row of "My nights", as its date and then its counts of entries and of open checks.
pub fn my_nights(tab: BrowserTab) -> List<Text> {
  tab.click("My nights")
  dates = tab.texts(css("#nights .date"))
  (entries, checks) = (tab.texts(css("#nights .entries")), tab.texts(css("#nights .checks")))
  tab.click("Close")
  List.filled_by(dates.size, i => "{dates[i]}: {entries[i]}, {checks[i]}")
}

// The rows count from 0.
pub fn open_night(tab: BrowserTab, row: Int) {
  tab.click("My nights")
  tab.click(css("#nights tbody tr:nth-child({row + 1}) .date"))
}

pub fn delete_night(tab: BrowserTab, row: Int) {
  tab.click("My nights")
  tab.click(css("#nights tbody tr:nth-child({row + 1}) .icon"))
  tab.click("Delete")
  tab.click("Close")
}
