import test_tabs { BrowserTab, css, open_tab, role }
import ./helpers { findings, log_lines, open_new_night }

with test_tabs

const blamed = "R Luc: neighbor C may be mistaken"

fn dot_x(tab: BrowserTab, row: Int) -> F64? {
  (try tab.attribute(css(".diagram .look:nth-of-type({row}) circle"), "cx")).to_float()?.round()
}

test "the example's disagreement is drawn, and blamed on the star beside C" {
  tab = open_tab("/")
  expect findings(tab).has(blamed)
  expect tab.has_text(css("#checks"), "These looks differ by 0.83, and should be within 0.30.")
  expect tab.has_text(css("#checks"), "magnitude 9.9 lies just southeast of C 8.9")
  expect tab.texts(css(".diagram .figure")) == ["10.20", "9.43", "10.26"]
  expect tab.texts(css(".diagram .suspect .time")) == ["23:56"]
  expect tab.texts(css(".diagram .blamed")) == ["C"]

  // The scale has 8.9 at 62 and 12.1 at 278.
  expect dot_x(tab, 1) == 150.0 and dot_x(tab, 2) == 98.0
}

test "only that star's chart rings the suspect and its lookalike" {
  tab = open_tab("/")
  tab.click(role(:tab, "W Fus"))
  expect tab.count(css("#add .suspect")) == 0
  tab.click("See the chart")
  expect tab.attribute(css("#add .suspect"), "cx") == "112"
  expect tab.attribute(css("#add .lookalike"), "cx") == "84"
}

test "setting the suspect's look aside leaves an average of the others" {
  tab = open_tab("/")
  tab.click("Set aside 1 look with C")
  expect not findings(tab).has(blamed) and tab.count(css("#add .suspect")) == 0
  expect tab.texts(css(".paper"))[0].words().list().join(" ").contains("22:57 10.2 2 DEF")
}

test "a disagreement that the observer stands by is reported as uncertain" {
  tab = open_tab("/")
  tab.click("Report as uncertain")
  expect not findings(tab).has(blamed)
  expect tab.has_text(css(".paper"), "10.0:") and tab.has_text(css(".paper"), "differ by 0.83")
}

test "steps that were counted from the wrong end are swapped back" {
  tab = open_tab("/")
  tab.click("Correct W Fus at 21:20")
  tab.type(css("dialog input[type=range]"), "4")
  tab.click("Save")
  expect findings(tab).has("W Fus at 21:20: the steps may be reversed")
  tab.click("Swap the steps: A(1)V(4)D = 6.84")
  expect tab.texts(css("#log .standing"))[..2] == ["Agrees", "Agrees"]
}

test "every look that used the suspect is set aside" {
  tab = open_tab("/")
  tab.click("Type several lines")
  tab.type("One observation on each line", "R Luc 00:08 C3V7E")
  tab.click("Add 1 entry")
  tab.click("Set aside 2 looks with C")
  expect tab.texts(css("#log .standing"))[5..9] == ["Agrees", "Set aside", "Agrees", "Set aside"]
}

test "the other suspects are named, and a limit isn't drawn as an estimate" {
  tab = open_new_night()
  log_lines(tab, ["U Lut 22:00 <C", "U Lut 22:02 <C", "U Lut 22:04 A1V9F"])
  expect tab.has_text(css(".finding"), "It could also be neighbor C or neighbor A.")
  expect tab.texts(css(".diagram .figure")) == ["<9.3", "<9.3", "8.57"]
  expect tab.count(css(".diagram circle")) == 1
}

test "when nothing explains a disagreement, each of its looks can be corrected" {
  tab = open_new_night()
  log_lines(tab, ["R Luc 22:00 B1V9D", "R Luc 22:03 B5V5D"])
  expect tab.texts(css(".finding button"))
    == ["Correct the 22:00 entry", "Correct the 22:03 entry", "Report as uncertain"]
}
