import test_tabs { BrowserTab, css, open_tab }
import ./helpers { log_night }

with test_tabs

// In pixels, between the margins of A4 and of Letter, when they're an inch and when they're 1 cm.
const paper_widths = [601, 624, 718, 740]

fn expect_whole_on_paper(tab: BrowserTab) {
  on_screen = tab.texts(css(".paper"))
  tab.set_printing(true)
  for width in paper_widths {
    tab.resize(width, 900)
    expect tab.texts(css(".paper")) == on_screen
    expect not tab.overflows_horizontally(css("html, #report, .paper"))
    box = tab.bounding_box(css(".paper"))
    expect box.x >= 0 and box.x + box.width <= F64(width)
  }

  tab.set_printing(false)
}

test "long remarks and a long name are printed in full, and are downloaded unbroken" {
  tab = open_tab("/")
  log_night(tab, 20, ["SS Ard 15:10 <F", "SS Ard 15:35 <F", "SS Ard 15:45 B5V5C"])
  tab.type("Observer", "W".repeat(60))
  tab.click("Download")
  lines = tab.downloads()[0].text().lines()
  expect lines[1] == "Observer  {"W".repeat(60)}"
  expect lines[5..7] == [
    "SS Ard  2461457.1319  2027-02-20 15:10  <13.4  1  F          not seen; looks differ by 2.25; daytime",
    "SS Ard  2461457.1563  2027-02-20 15:45  11.2:  1  BC         looks differ by 2.25; daytime",
  ]
  expect_whole_on_paper(tab)
}
