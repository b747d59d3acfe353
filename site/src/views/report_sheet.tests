import test_tabs { BrowserTab, css, open_tab }
import ../rules/helpers as rules { next_noon, night_of }
import ../rules/night { Observation }
import ./helpers { clear_log_if_asked, log_lines, log_night, open_night, set_evening, store_night }

with test_tabs

test "what's downloaded and copied is the report that shows" {
  tab = open_tab("/")
  tab.type("Observer", "Ada Okafor")
  tab.type("Your clock", "UTC+2")
  tab.reload()
  tab.click("Copy")
  tab.click("Download")
  [file] = tab.downloads() else panic("there should be one download")
  text = file.text()
  expect file.name == "example-report.txt" and tab.copied() == text
  expect text.contains("Observer  Ada Okafor")
  expect text.contains("SS Ard  2461385.5278  2026-12-11 00:40  <13.4")
  expect tab.texts(css(".paper"))[0].words().list() == text.words().list()
}

const example_label = "EXAMPLE: invented looks. Do not send."

// Gives the report's first line and its file's name, having checked that what's shown, copied and
// downloaded are the same.
fn sent(tab: BrowserTab) -> (Text, Text) {
  tab.click("Copy")
  tab.click("Download")
  file = copy tab.downloads().last() else panic("there should be a download")
  text = file.text()
  expect tab.copied() == text and tab.texts(css(".paper"))[0].words().list() == text.words().list()
  (text.lines()[0], file.name)
}

test "the example's report is labeled, even with the observer's own entries in it" {
  tab = open_tab("/")
  expect tab.has_text(css(".introduction"), "only practice")
  log_lines(tab, ["SS Ard 03:10 B5V5C"])
  set_evening(tab, "2026-12-11")
  tab.reload()
  expect sent(tab) == (example_label, "example-report.txt")
  tab.click("New night")
  tab.click("Clear the log")
  log_lines(tab, ["SS Ard 03:10 B5V5C"])
  expect sent(tab) == ("LAMPLIGHTERS' VARIABLE STAR ASSOCIATION", "night-report-2027-02-28.txt")
  tab.click("Undo")
  tab.click("Undo")
  expect sent(tab) == (example_label, "example-report.txt")
}

type Edit = add | remove | move | new_night | open_example | undo | redo | reload
type Edits = List<Edit> where it.size <= 8

test "whatever is done, a report is labeled just when its night began as the example" (
  edits: Edits,
) {
  set_time_limit(120s)
  tab = open_tab("/")

  // Whether the night is the example, after each change that can be undone or redone.
  var history: List<Bool> = [true], at = 0
  for i, step in edits {
    var is_example = history[at]
    match step {
      :add => log_lines(tab, ["SS Ard 03:1{i} B5V5C"])
      :remove => {
        if tab.count(css("#log .time")) == 0 { continue }
        tab.click(css("#log tbody tr:first-child [data-tip=Remove]"))
      }
      :move => set_evening(tab, "2026-11-1{i}")
      :new_night => {
        tab.click("New night")
        clear_log_if_asked(tab)
        is_example = false
      }
      :open_example => {
        if not tab.is_visible("open the example night") { continue }
        tab.click("open the example night")
        is_example = true
      }
      :undo => {
        if at == 0 { continue }
        tab.click("Undo")
        at -= 1
      }
      :redo => {
        if at == history.size - 1 { continue }
        tab.click("Redo")
        at += 1
      }
      :reload => {
        tab.reload()
        (history, at) = ([is_example], 0)
      }
    }

    if step is not (:undo | :redo | :reload) {
      history = history[..at + 1] + [is_example]
      at += 1
    }

    shown = tab.texts(css(".paper"))[0]
    expect shown.starts_with(example_label) == history[at]
    expect shown.contains("EXAMPLE") == history[at]
  }
}

// In pixels, between the margins of A4 and of Letter, when they're an inch and when they're 1 cm.
const paper_widths = [601, 624, 718, 740]

fn expect_whole_on_paper(tab: BrowserTab) {
  on_screen = tab.texts(css(".paper"))
  tab.set_printing(true)
  for width in paper_widths {
    tab.resize(width, 900)
    expect tab.texts(css("body")) == on_screen
    expect not tab.overflows_horizontally(css("html, #report, .paper"))
    box = tab.bounding_box(css(".paper"))
    expect box.x >= 0 and box.x + box.width <= F64(width)
  }

  tab.set_printing(false)
}

test "long remarks and a long name are printed in full, and are downloaded unbroken" {
  tab = open_tab("/")
  log_night(tab, "2027-02-20", ["SS Ard 15:10 <F", "SS Ard 15:35 <F", "SS Ard 15:45 B5V5C"])
  tab.type("Observer", "W".repeat(60))
  tab.click("Download")
  lines = tab.downloads()[0].text().lines()
  expect lines[1] == "Observer  {"W".repeat(60)}"
  expect lines[5..7] == [
    "SS Ard  2461457.1319  2027-02-20 15:10  <13.4  1  F          not seen; looks differ by 2.25; daytime",
    "SS Ard  2461457.1563  2027-02-20 15:45  11.2:  1  BC         looks differ by 2.25; daytime",
  ]
  expect_whole_on_paper(tab)
}

type Looks = List<Observation> where 1 <= it.size <= 12
type Letters = Int where 0 <= it <= 60

test "any night's report is printed whole, under a name of any length" (
  looks: Looks,
  letters: Letters,
  is_wide: Bool,
) {
  set_time_limit(120s)
  var night = night_of([])
  for seen in looks { night.add(seen, next_noon()) }

  night.observer = (if is_wide { "＠" } else { "W" }).repeat(letters)
  tab = open_tab("/")
  store_night(tab, 1, night)
  open_night(tab, 0)
  expect_whole_on_paper(tab)
}

test "the report is what's printed, whichever dialog is open" {
  tab = open_tab("/")
  log_night(tab, "2027-02-20", ["SS Ard 22:00 B5V5C"])
  tab.click(each("My nights", "Type several lines", "Correct SS Ard at 22:00"))
  expect_whole_on_paper(tab)
}

test "the report is only said to be marked for a check that's about its own night" {
  tab = open_tab("/")
  for _ in 0..2 { log_night(tab, "2027-02-20", ["SS Ard 22:00 B5V5C"]) }

  expect tab.is_visible("1 check is still open.")
    and not tab.has_text(css("#report"), "marked below")
  log_lines(tab, ["SS Ard 22:05 E5V5F"])
  expect tab.is_visible("2 checks are still open.") and tab.has_text(css("#report"), "marked below")
}
