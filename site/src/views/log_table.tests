import test_tabs { css, open_tab }
import ./helpers { findings, log_night, rows }

with test_tabs

test "the log shows each entry's figures, in true order" {
  tab = open_tab("/")
  expect tab.texts(css("#log .time"))[4..9] == ["23:35", "23:50", "23:56", "00:04", "00:25"]
  expect tab.texts(css("#log .neighbors"))[6] == "C 8.9, F 12.1"
  expect tab.texts(css("#log .reading")) == [
    "7.00", "7.08", "8.60", "9.35", "10.15", "10.20", "9.43", "10.26", "10.60", "none", "9.24",
    "<12.8", "<13.4",
  ]

  // 23:56 and 00:04 on UTC+1 are 656 and 664 minutes after noon at Greenwich.
  expect tab.texts(css("#log .julian"))[6..8] == ["2461385.4556", "2461385.4611"]
  standings = tab.texts(css("#log .standing"))
  expect standings[..3] == ["Agrees", "Agrees", "Single look"]
  expect standings[7..10] == ["Disagrees", "Single look", "Reversed"]
}

test "sorting by time, latest first, puts the small hours at the top" {
  tab = open_tab("/")
  tab.click(css("#log th button", text: "Time"))
  times = tab.texts(css("#log .time"))
  expect times.first() == "02:40" and times.last() == "21:15"
}

test "an entry that's set aside leaves the report until it's put back" {
  tab = open_tab("/")
  expect tab.has_text(css(".paper"), "10.0:")
  tab.click("Set aside R Luc at 23:56")
  expect tab.texts(css("#log .standing"))[5..8] == ["Agrees", "Set aside", "Agrees"]
  expect not tab.has_text(css(".paper"), "10.0:") and tab.has_text(css(".paper"), "2 of 13")
  tab.click("Put back R Luc at 23:56")
  expect tab.has_text(css(".paper"), "10.0:")
}

test "removing the deeper limit leaves the other, and can be undone" {
  tab = open_tab("/")
  tab.click("Remove SS Ard at 02:40")
  expect tab.count(css("#log .time")) == 12 and tab.has_text(css(".paper"), "<12.8")
  tab.click("Undo")
  expect tab.count(css("#log .time")) == 13 and tab.has_text(css(".paper"), "<13.4")
}

test "the log says Daytime even of looks that were dark and disagree" {
  tab = open_tab("/")
  log_night(tab, "2027-02-20", ["SS Ard 15:20 B5V5C", "SS Ard 15:49 B5V5C", "SS Ard 15:51 E5V5F"])
  for _ in 0..3 {
    tab.click(css(".finding:first-child button", text: "It was dark"))
  }

  expect tab.texts(css("#log .standing")) == ["Daytime", "Daytime", "Daytime"]
  expect findings(tab) == ["The looks at SS Ard disagree"]
  expect rows(tab) == [
    "15:35 11.2: 2 BC looks differ by 1.95; daytime",
    "15:51 13.1: 1 EF looks differ by 1.95; daytime",
  ]
}

test "an empty log says what to do" {
  tab = open_tab("/")
  tab.click("New night")
  expect tab.has_text(css("#log"), "Nothing is logged yet.")
}
