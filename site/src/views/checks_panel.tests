import test_tabs { css, open_tab, wait }
import ./helpers {
  correct_time, findings, log_limit, log_lines, open_new_night, report_of, rows, set_evening,
}

with test_tabs

test "the example's date is mended by the stars' forecasts" {
  tab = open_tab("/")
  expect tab.is_visible("3 to look at") and findings(tab)[0] == "Is the date right?"
  tab.click("Move to 11–12 December 2026")
  expect tab.is_visible("2 to look at") and tab.value("Evening of") == "2026-12-11"
  expect tab.value("Your clock") == "60"
  expect tab.texts(css("#log .julian"))[0] == "2461386.3438"
}

test "a reversed scale is mended in either way, with the figure that the button promised" {
  (button, estimate) = each(
    ("Mirror it: D(3)V(2)E = 10.20", "10.20"),
    ("Swap the letters: D(2)V(3)E = 10.10", "10.10"),
  )
  tab = open_tab("/")
  expect findings(tab).has("U Lut at 01:25 is reversed")
  tab.click(button)
  expect tab.texts(css("#log .reading"))[9] == estimate
  expect not findings(tab).has("U Lut at 01:25 is reversed")
}

test "the morning's date keeps entries out of the report, even when it's opened days later" {
  tab = open_new_night()
  set_evening(tab, "2027-03-01")
  log_limit(tab, "SS Ard", "02:30", "F 13.4")
  wait(72h)
  tab.reload()
  expect tab.has_text(css(".finding"), "The look at SS Ard at 02:30 would have been typed before")
  expect tab.texts(css("#log .standing")) == ["In the future"] and tab.is_disabled("Download")
  expect not tab.is_visible("The date is right")
  tab.click("Move to 28 February – 1 March 2027")
  expect findings(tab).is_empty() and tab.is_visible("Go to the report")
  expect tab.has_text(css(".paper"), "2027-03-01 02:30")
}

test "last year's date is questioned, and the observer can stand by it" {
  tab = open_new_night()
  set_evening(tab, "2026-02-28")
  log_limit(tab, "SS Ard", "02:30", "F 13.4")
  expect tab.is_visible("This night was 365 days before you typed it up.")
  expect tab.is_visible("Move to 28 February – 1 March 2027")
  expect tab.has_text(css(".paper"), "date is in doubt")
  tab.click("The date is right")
  expect findings(tab).is_empty() and not tab.has_text(css(".paper"), "date is in doubt")
}

test "a time from a twelve-hour clock is moved into the night" {
  tab = open_new_night()
  log_limit(tab, "SS Ard", "00:10", "F 13.4")
  log_limit(tab, "SS Ard", "11:15", "E 12.8")
  expect findings(tab) == ["SS Ard at 11:15 is in daytime"]
  tab.click("Make it 23:15")
  expect tab.texts(css("#log .time")) == ["23:15", "00:10"] and findings(tab).is_empty()
}

test "a star that's far from its forecast is questioned, and reported with a remark" {
  tab = open_new_night()
  set_evening(tab, "2026-12-11")
  log_limit(tab, "W Fus", "02:24", "F 8.6")
  tab.click("The date is right")
  expect findings(tab) == ["Was that really W Fusi?"]
  expect tab.has_text(css(".finding"), "At 02:24 you have <8.6, and the forecast is 6.9.")
  tab.click("It's what I saw")
  expect findings(tab).is_empty() and tab.has_text(css(".paper"), "not seen; forecast 6.9")
}

test "a reversed entry that's set aside stays in the log" {
  tab = open_tab("/")
  tab.click("Set it aside")
  expect tab.texts(css("#log .standing"))[9] == "Set aside" and findings(tab).size == 2
}

test "a daytime look that the observer stands by is reported with a remark" {
  tab = open_new_night()
  log_limit(tab, "SS Ard", "07:10", "F 13.4")
  tab.click("It was dark")
  expect findings(tab).is_empty() and tab.has_text(css(".paper"), "not seen; daytime")
}

test "a reversed scale names its neighbors, and has one mend if its steps are equal" {
  tab = open_new_night()
  log_lines(tab, ["SS Ard 22:00 D2V2B"])
  expect tab.has_text(css(".finding"), "has D 12.2 brighter than B 10.8")
  expect tab.texts(css(".finding button")) == ["Mirror it: B(2)V(2)D = 11.50", "Set it aside"]
}

test "looks in the future are counted, and the first can be corrected" {
  tab = open_new_night()
  set_evening(tab, "2027-03-01")
  log_lines(tab, ["SS Ard 00:30 <F", "SS Ard 23:30 <F"])
  expect tab.texts(css(".finding p"))[0].starts_with("2 looks would have been typed")
  tab.click("Correct the 23:30 entry")
  expect tab.value(css("#corrected-time")) == "23:30"
}

test "a surprise lists each series that missed" {
  tab = open_new_night()
  log_lines(tab, ["R Luc 22:00 A1V1B", "R Luc 01:00 B1V1C"])
  expect tab.has_text(css(".finding"), "At 22:00 you have 7.7, and the forecast is 11.7.")
  expect tab.has_text(css(".finding"), "At 01:00 you have 8.5, and the forecast is 11.7.")
}

test "a surprise points to the estimate, and not to a limit before it" {
  tab = open_new_night()
  log_lines(tab, ["R Luc 22:00 <A", "R Luc 22:20 A1V1B"])
  expect tab.has_text(css(".finding"), "At 22:20 you have 7.7")
  expect tab.is_visible("Correct the 22:20 entry")
}

test "correcting a time days later doesn't let the morning's date into the report" {
  tab = open_new_night()
  set_evening(tab, "2027-03-01")
  log_lines(tab, ["SS Ard 02:30 B2V3D"])
  wait(48h)
  tab.click("Correct the 02:30 entry")
  tab.type(css("#corrected-time"), "02:35")
  tab.click("Save")
  expect findings(tab) == ["Is the date right?"] and tab.is_disabled("Download")
}

test "a mend doesn't drop an entry in favor of a twin that's set aside" {
  tab = open_new_night()
  log_lines(tab, ["SS Ard 22:00 B2V3D"])
  tab.click("Set aside SS Ard at 22:00")
  log_lines(tab, ["SS Ard 22:00 D3V2B"])
  tab.click("Mirror it: B(2)V(3)D = 11.36")
  expect tab.texts(css("#log .standing")) == ["Set aside", "Reversed"]
  expect tab.has_text(css(".toasts"), "already in the log, but it's set aside")
}

test "a daytime look questions the date once the observer says that it was dark" {
  tab = open_new_night()
  set_evening(tab, "2026-02-28")
  log_lines(tab, ["R Luc 15:30 E5V5F"])
  expect findings(tab) == ["R Luc at 15:30 is in daytime"]
  expect not tab.has_text(css(".paper"), "date is in doubt")
  tab.click("It was dark")
  expect findings(tab) == ["Is the date right?"]
  expect tab.is_visible("This night was 365 days before you typed it up.")
  expect tab.has_text(css(".paper"), "date is in doubt")
  tab.click("Move to 28 February – 1 March 2027")
  expect findings(tab).is_empty() and rows(tab) == ["15:30 11.5 1 EF daytime"]
}

test "a daytime look can be a surprise once the observer says that it was dark" {
  tab = open_new_night()
  log_lines(tab, ["R Luc 15:30 A5V5B"])
  expect findings(tab) == ["R Luc at 15:30 is in daytime"]
  tab.click("It was dark")
  expect findings(tab) == ["Was that really R Lucernae?"]
  expect tab.has_text(css(".finding"), "At 15:30 you have 7.7, and the forecast is 11.7.")
  expect rows(tab) == ["15:30 7.7 1 AB forecast 11.7; daytime"]
}

test "a daytime look's check speaks of the date just when the look is in the future" {
  (date, time, is_in_future) = each(
    ("2028-02-28", "15:30", true),
    ("2027-02-28", "15:30", false),
    ("2027-02-28", "09:11", true),
    ("2027-02-28", "09:10", false),
  )
  tab = open_new_night()
  set_evening(tab, date)
  log_lines(tab, ["R Luc {time} E5V5F"])
  expect findings(tab) == ["R Luc at {time} is in daytime"]
  expect tab.has_text(css(".finding"), "would have been typed before it happened") == is_in_future
  expect tab.has_text(css(".finding"), "the date may be wrong") == is_in_future
  expect tab.has_text(css(".paper"), "Left out: 1 of 1") == is_in_future
  expect tab.is_visible("It was dark") != is_in_future
}

test "a look that was dark questions a date that puts it in the future" {
  tab = open_new_night()
  log_lines(tab, ["R Luc 15:30 E5V5F"])
  tab.click("It was dark")
  set_evening(tab, "2027-03-01")
  expect findings(tab) == ["Is the date right?", "R Luc at 15:30 is in daytime"]
  tab.click("Move to 28 February – 1 March 2027")
  expect findings(tab).is_empty()
}

test "a time that's mended the next morning still shows up the morning's date" {
  // It's then 14:00 on 1 March.
  tab = open_tab("/")
  wait(5h)
  tab.click("New night")
  set_evening(tab, "2027-03-01")
  log_lines(tab, ["SS Ard 12:30 B5V5C"])
  wait(each(0h, 19h))
  tab.click("Make it 00:30")
  expect tab.is_disabled("Download") and tab.has_text(css(".paper"), "date is in doubt")
  expect findings(tab) == ["Is the date right?"] and not tab.is_visible("The date is right")
  tab.click("Move to 28 February – 1 March 2027")
  expect findings(tab).is_empty() and report_of(tab).contains("2027-03-01 00:30  11.2 ")
}

test "a time that's corrected 45 days later doesn't put a right date in doubt" {
  first = open_new_night()
  log_lines(first, ["SS Ard 22:00 <E"])
  first.close()
  wait(45 * 24h)
  tab = open_tab("/")
  correct_time(tab, "22:00", "22:10")
  expect findings(tab).is_empty() and not tab.has_text(css(".paper"), "doubt")
  expect report_of(tab).contains("2027-02-28 22:10  <12.8 ")
}

test "a look from over ten minutes after an entry was typed needs an entry of its own" {
  // The entry is typed at 22:00, and corrected at 23:55.
  tab = open_tab("/")
  wait(13h)
  tab.click("New night")
  log_lines(tab, ["SS Ard 21:50 B5V5C"])
  wait(115m)
  correct_time(tab, "21:50", "22:10")
  expect findings(tab).is_empty() and rows(tab) == ["22:10 11.2 1 BC"]
  correct_time(tab, "22:10", "22:11")
  expect tab.has_text(css(".paper"), "Left out: 1 of 1") and tab.is_disabled("Download")
  expect tab.has_text(css(".finding"), "a later look has to be added as a new entry")
  tab.click("Remove SS Ard at 22:11")
  log_lines(tab, ["SS Ard 22:11 B5V5C"])
  expect findings(tab).is_empty() and rows(tab) == ["22:11 11.2 1 BC"]
}
