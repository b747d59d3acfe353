import test_tabs { BrowserTab, css, open_tab, role }
import ./helpers { findings, log_lines, open_new_night, rows }

with test_tabs

const blamed = "R Luc: neighbor C may be mistaken"

fn dot_x(tab: BrowserTab, row: Int) -> F64? {
  (try tab.attribute(css(".diagram .look:nth-of-type({row}) circle"), "cx")).to_float()?.round()
}

test "the example's disagreement is drawn, and blamed on the star beside C" {
  tab = open_tab("/")
  expect findings(tab).has(blamed)
  expect tab.has_text(css("#checks"), "These looks differ by 0.83, and should be within 0.30.")
  expect tab.has_text(css("#checks"), "magnitude 9.9 lies just southeast of C 8.9")
  expect tab.texts(css(".diagram .figure")) == ["10.20", "9.43", "10.26"]
  expect tab.texts(css(".diagram .suspect .time")) == ["23:56"]
  expect tab.texts(css(".diagram .blamed")) == ["C"]

  // The scale has 8.9 at 62 and 12.1 at 278.
  expect dot_x(tab, 1) == 150.0 and dot_x(tab, 2) == 98.0
}

test "only that star's chart rings the suspect and its lookalike" {
  tab = open_tab("/")
  tab.click(role(:tab, "W Fus"))
  expect tab.count(css("#add .suspect")) == 0
  tab.click("See the chart")
  expect tab.attribute(css("#add .suspect"), "cx") == "112"
  expect tab.attribute(css("#add .lookalike"), "cx") == "84"
}

test "setting the suspect's look aside leaves an average of the others" {
  tab = open_tab("/")
  tab.click("Set aside 1 look with C")
  expect not findings(tab).has(blamed) and tab.count(css("#add .suspect")) == 0
  expect tab.texts(css(".paper"))[0].words().list().join(" ").contains("22:57 10.2 2 DEF")
}

test "a disagreement that the observer stands by is reported as uncertain" {
  tab = open_tab("/")
  tab.click("Report as uncertain")
  expect not findings(tab).has(blamed)
  expect tab.has_text(css(".paper"), "10.0:") and tab.has_text(css(".paper"), "differ by 0.83")
}

test "steps that were counted from the wrong end are swapped back" {
  tab = open_tab("/")
  tab.click("Correct W Fus at 21:20")
  tab.type(css("dialog input[type=range]"), "4")
  tab.click("Save")
  expect findings(tab).has("W Fus at 21:20: the steps may be reversed")
  tab.click("Swap the steps: A(1)V(4)D = 6.84")
  expect tab.texts(css("#log .standing"))[..2] == ["Agrees", "Agrees"]
}

test "every look that used the suspect is set aside" {
  tab = open_tab("/")
  tab.click("Type several lines")
  tab.type("One observation on each line", "R Luc 00:08 C3V7E")
  tab.click("Add 1 entry")
  tab.click("Set aside 2 looks with C")
  expect tab.texts(css("#log .standing"))[5..9] == ["Agrees", "Set aside", "Agrees", "Set aside"]
}

test "the other suspects are named, and a limit isn't drawn as an estimate" {
  tab = open_new_night()
  log_lines(tab, ["U Lut 22:00 <C", "U Lut 22:02 <C", "U Lut 22:04 A1V9F"])
  expect tab.has_text(css(".finding"), "It could also be neighbor C or neighbor A.")
  expect tab.texts(css(".diagram .figure")) == ["<9.3", "<9.3", "8.57"]
  expect tab.count(css(".diagram circle")) == 1
}

test "when nothing explains a disagreement, each of its looks can be corrected" {
  tab = open_new_night()
  log_lines(tab, ["R Luc 22:00 B1V9D", "R Luc 22:03 B5V5D"])
  expect tab.texts(css(".finding button"))
    == ["Correct the 22:00 entry", "Correct the 22:03 entry", "Report as uncertain"]
}

fn open_with(lines: [Str]) -> BrowserTab {
  tab = open_new_night()
  log_lines(tab, lines)
  tab
}

test "looks that conflict across the end of a series make both lines uncertain, with one check" {
  last = each("22:31", "22:59")
  tab = open_with(["SS Ard 22:00 B5V5C", "SS Ard 22:29 B5V5C", "SS Ard {last} E5V5F"])
  marked = ["22:15 11.2: 2 BC looks differ by 1.95", "{last} 13.1: 1 EF looks differ by 1.95"]
  expect rows(tab) == marked
  expect findings(tab).size == 1 and tab.texts(css(".diagram .time")) == ["22:29", last]
  expect tab.texts(css("#log .standing")) == ["Disagrees", "Disagrees", "Disagrees"]
  tab.click("Report as uncertain")
  expect findings(tab).is_empty() and rows(tab) == marked
}

test "looks that are over the star's minutes apart aren't compared" {
  tab = open_with(["SS Ard 22:00 B5V5C", "SS Ard 22:29 B5V5C", "SS Ard 23:00 E5V5F"])
  expect rows(tab) == ["22:15 11.2 2 BC", "23:00 13.1 1 EF"] and findings(tab).is_empty()
}

test "looks agree across the end of a series up to three tenths apart" {
  tab = open_with(["SS Ard 22:00 B0V7C", "SS Ard 22:29 B0V7C", "SS Ard 22:31 B3V4C"])
  expect rows(tab) == ["22:15 10.8 2 BC", "22:31 11.1 1 BC"] and findings(tab).is_empty()
}

test "removing the look that conflicts leaves the other line sure" {
  tab = open_with(["SS Ard 22:00 B0V7C", "SS Ard 22:29 B0V7C", "SS Ard 22:31 B4V3C"])
  expect rows(tab)
    == ["22:15 10.8: 2 BC looks differ by 0.40", "22:31 11.2: 1 BC looks differ by 0.40"]
  tab.click("Remove SS Ard at 22:31")
  expect rows(tab) == ["22:15 10.8 2 BC"] and findings(tab).is_empty()
}

test "a line of limits that the next line contradicts gets the remark, and stays a limit" {
  tab = open_with(["SS Ard 23:30 <F", "SS Ard 23:55 <F", "SS Ard 00:05 B5V5C"])
  expect rows(tab)
    == ["23:30 <13.4 1 F not seen; looks differ by 2.25", "00:05 11.2: 1 BC looks differ by 2.25"]
  expect findings(tab).size == 1 and tab.texts(css(".diagram .time")) == ["23:55", "00:05"]
}

test "a line of limits agrees with a fainter estimate in the next" {
  tab = open_with(["SS Ard 23:30 <A", "SS Ard 23:55 <A", "SS Ard 00:05 B5V5C"])
  expect rows(tab) == ["23:30 <10.1 1 A not seen", "00:05 11.2 1 BC"] and findings(tab).is_empty()
}

test "lines that disagree aren't held against the forecast, and the mend is for their pair alone" {
  tab = open_with(["U Lut 22:00 A3V2B", "U Lut 22:08 A3V2B", "U Lut 22:18 C5V5D"])
  expect rows(tab)
    == ["22:04 8.6: 2 AB looks differ by 1.00", "22:18 9.6: 1 CD looks differ by 1.00"]
  expect findings(tab) == ["U Lut: neighbor B may be mistaken"]
  tab.click("Set aside 1 look with B")
  expect tab.texts(css("#log .standing")) == ["Single look", "Set aside", "Single look"]
}

test "U Lutrae's looks aren't compared once they're over ten minutes apart" {
  tab = open_with(["U Lut 22:00 A3V2B", "U Lut 22:08 A3V2B", "U Lut 22:19 C5V5D"])
  expect rows(tab) == ["22:04 8.6 2 AB", "22:19 9.6 1 CD forecast 8.6"]
  expect findings(tab) == ["Was that really U Lutrae?"]
}
