import test_tabs { css, open_blank_tab, open_tab, wait }

with test_tabs

// The tests' clock starts at 09:00 UTC on 1 March 2027.

test "a first visit shows the example, and a new night is last night on the device's clock" {
  tab = open_blank_tab()
  tab.set_time_zone("Asia/Kolkata")
  tab.visit("/")
  expect tab.texts(css("h1")) == ["10–11 December 2026"]
  tab.click("start your own night")
  expect tab.texts(css("h1")) == ["28 February – 1 March 2027"]
  expect tab.value("Your clock") == "330" and tab.value("Evening of") == "2027-02-28"
  expect tab.is_disabled("Download") and tab.is_disabled("Copy")
}

test "the clock follows summer time, and the night that it changes is pointed out" {
  tab = open_blank_tab()
  tab.set_time_zone("America/New_York")
  tab.visit("/")
  tab.click("New night")
  expect tab.value("Your clock") == "-300" and tab.count(css(".alert")) == 0
  tab.type("Evening of", "2026-10-31")
  wait(1s)
  expect tab.value("Your clock") == "-240"
  expect tab.has_text(css(".alert"), "Every time is read as UTC-4")
}

test "a date that's cleared leaves the night as it was" {
  tab = open_tab("/")
  tab.type("Evening of", "")
  tab.focus("Observer")
  expect tab.value("Evening of") == "2026-12-10" and tab.is_disabled("Undo")
}

test "what's downloaded and copied is the report that shows" {
  tab = open_tab("/")
  tab.type("Observer", "Ada Okafor")
  tab.type("Your clock", "UTC+2")
  tab.reload()
  tab.click("Copy")
  tab.click("Download")
  [file] = tab.downloads() else panic("there should be one download")
  text = file.text()
  expect file.name == "night-report-2026-12-10.txt" and tab.copied() == text
  expect text.contains("Observer  Ada Okafor")
  expect text.contains("SS Ard  2461385.5278  2026-12-11 00:40  <13.4")
  expect tab.texts(css(".paper"))[0].words().list() == text.words().list()
}

test "changes are undone and redone, by button or by key" {
  tab = open_tab("/")
  tab.type("Evening of", "2026-12-11")
  tab.click("New night")
  tab.click("Undo")
  expect tab.value("Evening of") == "2026-12-11"
  tab.press("control+z")
  expect tab.value("Evening of") == "2026-12-10" and tab.is_disabled("Undo")
  tab.click("Redo")
  expect tab.value("Evening of") == "2026-12-11"
}

test "one tab can't undo over another's work" {
  first = open_tab("/")
  second = open_tab("/")
  first.type("Evening of", "2026-12-11")
  wait(1s)
  expect not first.is_disabled("Undo")
  second.type("Your clock", "UTC+3")
  expect first.value("Your clock") == "180" and second.value("Evening of") == "2026-12-11"
  expect first.is_disabled("Undo")
}
