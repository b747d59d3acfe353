import test_tabs { BrowserTab, css, open_tab, wait }
import ./views/helpers {
  correct_time, findings, log_limit, log_lines, open_in, open_new_night, set_evening, report_of,
}

with test_tabs

// The tests' clock starts at 09:00 UTC on 1 March 2027.

test "a first visit shows the example, and a new night is last night on the device's clock" {
  tab = open_in("Asia/Kolkata")
  expect tab.texts(css("h1")) == ["10–11 December 2026"]
  tab.click("start your own night")
  expect tab.texts(css("h1")) == ["28 February – 1 March 2027"]
  expect tab.value("Your clock") == "330" and tab.value("Evening of") == "2027-02-28"
  expect tab.is_disabled("Download") and tab.is_disabled("Copy")
}

test "a date that's passed through while typing is never taken" {
  tab = open_tab("/")
  tab.type("Evening of", "2026-12-01")
  wait(300ms)
  set_evening(tab, "2026-12-11")
  tab.click("Undo")
  expect tab.value("Evening of") == "2026-12-10" and tab.is_disabled("Undo")
}

test "a date that's still being typed isn't given to the next night that's opened" {
  first = open_new_night()
  second = open_tab("/")
  first.type("Evening of", "2027-02-20")
  second.click("New night")
  wait(1s)
  expect first.value("Evening of") == "2027-02-28" and second.value("Evening of") == "2027-02-28"
}

test "a date that's cleared leaves the night as it was" {
  tab = open_tab("/")
  tab.type("Evening of", "")
  tab.focus("Observer")
  expect tab.value("Evening of") == "2026-12-10" and tab.is_disabled("Undo")
}

test "what's downloaded and copied is the report that shows" {
  tab = open_tab("/")
  tab.type("Observer", "Ada Okafor")
  tab.type("Your clock", "UTC+2")
  tab.reload()
  tab.click("Copy")
  tab.click("Download")
  [file] = tab.downloads() else panic("there should be one download")
  text = file.text()
  expect file.name == "example-report.txt" and tab.copied() == text
  expect text.contains("Observer  Ada Okafor")
  expect text.contains("SS Ard  2461385.5278  2026-12-11 00:40  <13.4")
  expect tab.texts(css(".paper"))[0].words().list() == text.words().list()
}

test "mending the example's three mistakes gives a clean report" {
  tab = open_tab("/")
  expect tab.is_visible("3 checks are still open.")
  tab.click("Move to 11–12 December 2026")
  tab.click("Mirror it: D(3)V(2)E = 10.20")
  expect tab.is_visible("1 check is still open.")
  tab.click("Set aside 1 look with C")
  expect findings(tab).is_empty() and not tab.has_text(css("#report"), "still open")
  tab.click("Copy")
  expect (tab.copied() else "").lines()[5..17] == [
    "Star    Julian date   UT                Mag    N  Neighbors  Remarks",
    "W Fus   2461386.3458  2026-12-11 20:18  7.0    2  ACD",
    "U Lut   2461386.3611  2026-12-11 20:40  8.6    1  AB",
    "U Lut   2461386.4063  2026-12-11 21:45  9.4    1  BD",
    "U Lut   2461386.4410  2026-12-11 22:35  10.2   1  DE",
    "R Luc   2461386.4563  2026-12-11 22:57  10.2   2  DEF",
    "U Lut   2461386.4757  2026-12-11 23:25  10.6   1  EF",
    "U Lut   2461386.5174  2026-12-12 00:25  10.2   1  DE",
    "U Lut   2461386.5556  2026-12-12 01:20  9.2    1  BD",
    "SS Ard  2461386.5694  2026-12-12 01:40  <13.4  1  F          not seen",
    "",
    "Left out: 1 of 13 entries in the log.",
  ]
}

test "the example can only be opened over an empty log" {
  tab = open_new_night()
  log_limit(tab, "SS Ard", "02:30", "F 13.4")
  expect not tab.is_visible("open the example night")
  tab.click("Undo")
  tab.click("open the example night")
  expect findings(tab).size == 3
}

test "an entry that was added to the example isn't cleared without asking" {
  tab = open_tab("/")
  log_limit(tab, "SS Ard", "02:30", "F 13.4")
  tab.click("start your own night")
  expect tab.is_visible("Start a new night?")
}

test "a correction to the example is dropped without asking, and Undo brings it back" {
  tab = open_tab("/")
  correct_time(tab, "02:40", "02:45")
  tab.click("New night")
  expect tab.count(css("dialog")) == 0 and tab.count(css("#log .time")) == 0
  expect tab.texts(css("h1")) == ["28 February – 1 March 2027"]
  tab.click("Undo")
  expect report_of(tab).starts_with("EXAMPLE") and tab.texts(css("#log .time"))[12] == "02:45"
}

const example_label = "EXAMPLE: invented looks. Do not send."

// Gives the report's first line and its file's name, having checked that what's shown, copied and
// downloaded are the same.
fn sent(tab: BrowserTab) -> (Text, Text) {
  tab.click("Copy")
  tab.click("Download")
  file = copy tab.downloads().last() else panic("there should be a download")
  text = file.text()
  expect tab.copied() == text and tab.texts(css(".paper"))[0].words().list() == text.words().list()
  (text.lines()[0], file.name)
}

test "the example's report is labeled, even with the observer's own entries in it" {
  tab = open_tab("/")
  expect tab.has_text(css(".introduction"), "only practice")
  log_lines(tab, ["SS Ard 03:10 B5V5C"])
  set_evening(tab, "2026-12-11")
  tab.reload()
  expect sent(tab) == (example_label, "example-report.txt")
  tab.click("New night")
  tab.click("Clear the log")
  log_lines(tab, ["SS Ard 03:10 B5V5C"])
  expect sent(tab) == ("LAMPLIGHTERS' VARIABLE STAR ASSOCIATION", "night-report-2027-02-28.txt")
  tab.click("Undo")
  tab.click("Undo")
  expect sent(tab) == (example_label, "example-report.txt")
}

type Edit = add | remove | move | new_night | open_example | undo | redo | reload
type Edits = List<Edit> where it.size <= 8

test "whatever is done, a report is labeled just when its night began as the example" (
  edits: Edits,
) {
  set_time_limit(120s)
  tab = open_tab("/")

  // Whether the night is the example, after each change that can be undone or redone.
  var history: List<Bool> = [true], at = 0
  for i, step in edits {
    var is_example = history[at]
    match step {
      :add => log_lines(tab, ["SS Ard 03:1{i} B5V5C"])
      :remove => {
        if tab.count(css("#log .time")) == 0 { continue }
        tab.click(css("#log tbody tr:first-child [data-tip=Remove]"))
      }
      :move => set_evening(tab, "2026-11-1{i}")
      :new_night => {
        tab.click("New night")
        if tab.is_visible("Clear the log") { tab.click("Clear the log") }
        is_example = false
      }
      :open_example => {
        if not tab.is_visible("open the example night") { continue }
        tab.click("open the example night")
        is_example = true
      }
      :undo => {
        if at == 0 { continue }
        tab.click("Undo")
        at -= 1
      }
      :redo => {
        if at == history.size - 1 { continue }
        tab.click("Redo")
        at += 1
      }
      :reload => {
        tab.reload()
        (history, at) = ([is_example], 0)
      }
    }

    if step is not (:undo | :redo | :reload) {
      history = history[..at + 1] + [is_example]
      at += 1
    }

    shown = tab.texts(css(".paper"))[0]
    expect shown.starts_with(example_label) == history[at]
    expect shown.contains("EXAMPLE") == history[at]
  }
}

test "the page fits its window" {
  (width, height) = each((360, 740), (820, 1100), (1200, 800))
  tab = open_tab("/")
  tab.resize(width, height)
  expect not tab.overflows_horizontally(css("html"))
  button = tab.bounding_box("Remove W Fus at 21:15")
  log = tab.bounding_box(css("#log"))
  expect button.x + button.width <= log.x + log.width
}

test "nothing that's clicked or typed at random breaks the page" {
  set_time_limit(120s)
  tab = open_tab("/")
  tab.run_random_steps(120)
}
