import test_tabs { css, open_tab, wait }
import ./views/helpers {
  correct_time, findings, log_limit, log_lines, open_in, open_new_night, report_of, set_evening,
}

with test_tabs

// The tests' clock starts at 09:00 UTC on 1 March 2027.

test "a first visit shows the example, and a new night is last night on the device's clock" {
  tab = open_in("Asia/Kolkata")
  expect tab.texts(css("h1")) == ["10–11 December 2026"]
  tab.click("start your own night")
  expect tab.texts(css("h1")) == ["28 February – 1 March 2027"]
  expect tab.value("Your clock") == "330" and tab.value("Evening of") == "2027-02-28"
  expect tab.is_disabled("Download") and tab.is_disabled("Copy")
}

test "the night in README.md gives the report that's shown there, on any day and in any zone" {
  tab = open_in(each("UTC", "Europe/Paris", "Pacific/Auckland", "America/Los_Angeles"))
  wait(each(0, 130, 4000) * 24h)
  tab.click("New night")
  set_evening(tab, "2026-11-20")
  tab.type("Your clock", "UTC+1")
  tab.type("Observer", "Ada")
  log_lines(tab, ["R Luc 23:50 C(4)V(5)D", "R Luc 00:10 B(3)V(1)D", "SS Ard 1:30 am <E"])
  expect findings(tab) == ["Is the date right?"]
  tab.click("The date is right")
  expect findings(tab).is_empty()
  expect report_of(tab) == """
    LAMPLIGHTERS' VARIABLE STAR ASSOCIATION
    Observer  Ada
    Night     20–21 November 2026, clock on UTC+1

    Star    Julian date   UT                Mag    N  Neighbors  Remarks
    R Luc   2461365.4583  2026-11-20 23:00  9.3    2  BCD
    SS Ard  2461365.5208  2026-11-21 00:30  <12.8  1  E          not seen

    < fainter than    : uncertain    N looks behind the figure

    """
}

test "mending the example's three mistakes gives a clean report" {
  tab = open_tab("/")
  expect tab.is_visible("3 checks are still open.")
  tab.click("Move to 11–12 December 2026")
  tab.click("Mirror it: D(3)V(2)E = 10.20")
  expect tab.is_visible("1 check is still open.")
  tab.click("Set aside 1 look with C")
  expect findings(tab).is_empty() and not tab.has_text(css("#report"), "still open")
  tab.click("Copy")
  expect (tab.copied() else "").lines()[5..17] == [
    "Star    Julian date   UT                Mag    N  Neighbors  Remarks",
    "W Fus   2461386.3458  2026-12-11 20:18  7.0    2  ACD",
    "U Lut   2461386.3611  2026-12-11 20:40  8.6    1  AB",
    "U Lut   2461386.4063  2026-12-11 21:45  9.4    1  BD",
    "U Lut   2461386.4410  2026-12-11 22:35  10.2   1  DE",
    "R Luc   2461386.4563  2026-12-11 22:57  10.2   2  DEF",
    "U Lut   2461386.4757  2026-12-11 23:25  10.6   1  EF",
    "U Lut   2461386.5174  2026-12-12 00:25  10.2   1  DE",
    "U Lut   2461386.5556  2026-12-12 01:20  9.2    1  BD",
    "SS Ard  2461386.5694  2026-12-12 01:40  <13.4  1  F          not seen",
    "",
    "Left out: 1 of 13 entries in the log.",
  ]
}

test "the example can only be opened over an empty log" {
  tab = open_new_night()
  log_limit(tab, "SS Ard", "02:30", "F 13.4")
  expect not tab.is_visible("open the example night")
  tab.click("Undo")
  tab.click("open the example night")
  expect findings(tab).size == 3
}

test "an entry that was added to the example isn't cleared without asking" {
  tab = open_tab("/")
  log_limit(tab, "SS Ard", "02:30", "F 13.4")
  tab.click("start your own night")
  expect tab.is_visible("Start a new night?")
}

test "a correction to the example is dropped without asking, and Undo brings it back" {
  tab = open_tab("/")
  correct_time(tab, "02:40", "02:45")
  tab.click("New night")
  expect tab.count(css("dialog")) == 0 and tab.count(css("#log .time")) == 0
  expect tab.texts(css("h1")) == ["28 February – 1 March 2027"]
  tab.click("Undo")
  expect report_of(tab).starts_with("EXAMPLE") and tab.texts(css("#log .time"))[12] == "02:45"
}

test "the page fits its window" {
  (width, height) = each((360, 740), (820, 1100), (1200, 800))
  tab = open_tab("/")
  tab.resize(width, height)
  expect not tab.overflows_horizontally(css("html"))
  button = tab.bounding_box("Remove W Fus at 21:15")
  log = tab.bounding_box(css("#log"))
  expect button.x + button.width <= log.x + log.width
}

test "nothing that's clicked or typed at random breaks the page" {
  set_time_limit(120s)
  tab = open_tab("/")
  tab.run_random_steps(120)
}
