import test_tabs { BrowserTab, css, open_tab }
import ./helpers { delete_night, findings, log_lines, log_night, my_nights, open_night, rows }

with test_tabs

const far = "R Luc is far from your last estimate"

fn open_jump() -> BrowserTab {
  tab = open_tab("/")
  log_night(tab, "2027-02-24", ["R Luc 22:00 E5V7F"])
  log_night(tab, "2027-02-28", ["R Luc 22:00 E11V1F"])
  tab
}

fn correct_steps(tab: BrowserTab, button: Str, from_brighter: Int, from_fainter: Int) {
  tab.click(button)
  tab.type(css("dialog .pair label:first-child input[inputmode]"), "{from_brighter}")
  tab.type(css("dialog .pair label:last-child input[inputmode]"), "{from_fainter}")
  tab.click("Save")
}

test "the later night gets the check, whichever was typed first, and its report has no remark" {
  tab = open_tab("/")
  earlier = (24, "R Luc 22:00 E5V7F")
  later = (28, "R Luc 22:00 E11V1F")
  for (day, line) in each([earlier, later], [later, earlier]) {
    log_night(tab, "2027-02-{day}", [line])
  }

  expect my_nights(tab) == ["28 February – 1 March 2027: 1, 1", "24–25 February 2027: 1, 0"]
  open_night(tab, 0)
  expect findings(tab) == [far] and rows(tab) == ["22:00 12.0 1 EF"]
  expect tab.texts(css(".finding p")) == [
    "Last: 11.4 on 24–25 February 2027 (2027-02-24 22:00 UT), with E 10.9, F 12.1.",
    "This one: 12.0 on 28 February – 1 March 2027 (2027-02-28 22:00 UT), with E 10.9, F 12.1.",
    "They differ by 0.60, and over 4 days should be within 0.50. A neighbor may have been mistaken.",
  ]
  expect not tab.has_text(css("#report"), "marked below")
}

test "correcting the later entry ends the check" {
  tab = open_jump()
  correct_steps(tab, "Correct the 22:00 entry", 10, 2)
  expect findings(tab).is_empty() and rows(tab) == ["22:00 11.9 1 EF"]
}

test "It's what I saw holds until either line changes" {
  tab = open_jump()
  tab.click("It's what I saw")
  log_lines(tab, ["SS Ard 23:00 <F"])
  open_night(tab, 1)
  log_lines(tab, ["SS Ard 23:00 <F"])
  tab.reload()
  expect my_nights(tab)[0].ends_with("2, 0")

  (row, from_brighter, from_fainter) = each((1, 4, 8), (0, 12, 0))
  open_night(tab, row)
  correct_steps(tab, "Correct R Luc at 22:00", from_brighter, from_fainter)
  open_night(tab, 0)
  expect findings(tab) == [far]
}

test "the check goes with the night that it was held against" {
  tab = open_jump()
  delete_night(tab, 1)
  expect findings(tab).is_empty()
}

test "two lines of one night are held against each other, and reported as they are" {
  tab = open_tab("/")
  log_night(tab, "2027-02-28", ["R Luc 22:00 E1V9F", "R Luc 22:45 E10V0F"])
  expect findings(tab) == [far] and rows(tab) == ["22:00 11.0 1 EF", "22:45 12.1 1 EF"]
  expect tab.texts(css(".finding button")) == ["Correct the 22:45 entry", "It's what I saw"]
}
