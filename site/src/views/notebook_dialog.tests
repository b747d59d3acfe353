import test_tabs { css, open_tab }
import ./helpers { open_new_night }

with test_tabs

const field = "One observation on each line"

test "a page of lines is logged in true order, and undone as one step" {
  tab = open_new_night()
  tab.click("Type several lines")
  tab.type(field, "ss ard 1:30 am <e\n\nR Luc 23:40 B3V2D\nR Luc 23:40 B(3)V(2)D\n")
  tab.click("Add 2 entries")
  expect tab.texts(css("#log .reading")) == ["9.12", "<12.8"]
  tab.click("Undo")
  expect tab.count(css("#log .reading")) == 0
  tab.click("Type several lines")
  expect tab.value(field) == ""
}

test "nothing is logged until every line can be read, and closing keeps the text" {
  tab = open_new_night()
  tab.click("Type several lines")
  tab.type(field, "R Luc 23:40 B3V2D\n\nR Luc 25:00 <E")
  expect tab.texts(css(".misread li")) == ["Line 3: After the star, give a time such as 23:40."]
  expect tab.is_disabled("Add 1 entry")
  tab.press("escape")
  tab.click("Type several lines")
  expect tab.value(field).ends_with("25:00 <E")
}

test "lines that are in the log already aren't counted" {
  tab = open_tab("/")
  tab.click("Type several lines")
  tab.type(field, "SS Ard 02:40 <F")
  expect tab.is_disabled("Add 0 entries")
}

test "lines that haven't been logged yet outlast a reload, and a closed tab" {
  lines = "R Luc 23:40 B3V2D\nR Luc 25:00 <E"
  tab = open_new_night()
  tab.click("Type several lines")
  tab.type(field, lines)
  tab.reload()
  tab.click("Type several lines")
  expect tab.value(field) == lines
  tab.close()
  later = open_tab("/")
  later.click("Type several lines")
  expect later.value(field) == lines
}
