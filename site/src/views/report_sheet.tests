import test_tabs { BrowserTab, css, open_tab }
import ../rules/helpers as rules { next_noon, night_of }
import ../rules/night { Observation }
import ./helpers { log_lines, log_night, open_night, store_night }

with test_tabs

// In pixels, between the margins of A4 and of Letter, when they're an inch and when they're 1 cm.
const paper_widths = [601, 624, 718, 740]

fn expect_whole_on_paper(tab: BrowserTab) {
  on_screen = tab.texts(css(".paper"))
  tab.set_printing(true)
  for width in paper_widths {
    tab.resize(width, 900)
    expect tab.texts(css("body")) == on_screen
    expect not tab.overflows_horizontally(css("html, #report, .paper"))
    box = tab.bounding_box(css(".paper"))
    expect box.x >= 0 and box.x + box.width <= F64(width)
  }

  tab.set_printing(false)
}

test "long remarks and a long name are printed in full, and are downloaded unbroken" {
  tab = open_tab("/")
  log_night(tab, 20, ["SS Ard 15:10 <F", "SS Ard 15:35 <F", "SS Ard 15:45 B5V5C"])
  tab.type("Observer", "W".repeat(60))
  tab.click("Download")
  lines = tab.downloads()[0].text().lines()
  expect lines[1] == "Observer  {"W".repeat(60)}"
  expect lines[5..7] == [
    "SS Ard  2461457.1319  2027-02-20 15:10  <13.4  1  F          not seen; looks differ by 2.25; daytime",
    "SS Ard  2461457.1563  2027-02-20 15:45  11.2:  1  BC         looks differ by 2.25; daytime",
  ]
  expect_whole_on_paper(tab)
}

type Looks = List<Observation> where 1 <= it.size <= 12
type Letters = Int where 0 <= it <= 60

test "any night's report is printed whole, under a name of any length" (
  looks: Looks,
  letters: Letters,
  is_wide: Bool,
) {
  set_time_limit(120s)
  var night = night_of([])
  for seen in looks { night.add(seen, next_noon()) }

  night.observer = (if is_wide { "＠" } else { "W" }).repeat(letters)
  tab = open_tab("/")
  store_night(tab, 1, night)
  open_night(tab, 0)
  expect_whole_on_paper(tab)
}

test "the report is what's printed, whichever dialog is open" {
  tab = open_tab("/")
  log_night(tab, 20, ["SS Ard 22:00 B5V5C"])
  tab.click(each("My nights", "Type several lines", "Correct SS Ard at 22:00"))
  expect_whole_on_paper(tab)
}

test "the report is only said to be marked for a check that's about its own night" {
  tab = open_tab("/")
  for _ in 0..2 { log_night(tab, 20, ["SS Ard 22:00 B5V5C"]) }

  expect tab.is_visible("1 check is still open.")
    and not tab.has_text(css("#report"), "marked below")
  log_lines(tab, ["SS Ard 22:05 E5V5F"])
  expect tab.is_visible("2 checks are still open.") and tab.has_text(css("#report"), "marked below")
}
