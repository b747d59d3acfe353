import test_tabs { css, wait }
import ./rules/forecast
import ./rules/helpers { evening }
import ./views/helpers as views {
  delete_night, findings, log_limit, log_lines, open_in, open_new_night, open_night, report_of,
  set_evening,
}

with test_tabs

// The tests' clock starts at 09:00 UTC on 1 March 2027.

test "the clock follows summer time, and the night that it changes is pointed out" {
  tab = open_in("America/New_York")
  tab.click("New night")
  expect tab.value("Your clock") == "-300" and tab.count(css(".alert")) == 0
  tab.type("Evening of", "2026-10-31")
  wait(1s)
  expect tab.value("Your clock") == "-240"
  expect tab.has_text(css(".alert"), "Every time is read as UTC-4")
}

test "a new night is tonight where it's already dark" {
  tab = open_in("Pacific/Auckland")
  tab.click("New night")
  expect tab.value("Evening of") == "2027-03-01" and tab.value("Your clock") == "780"
}

test "a night on which the clocks changed is on its evening's clock, even when it's begun later" {
  // It's then five in the morning in New York, and the clocks went forward at two.
  tab = open_in("America/New_York")
  wait(13 * 24h)
  tab.click("New night")
  expect tab.value("Evening of") == "2027-03-13" and tab.value("Your clock") == "-300"
  expect tab.has_text(css(".alert"), "Every time is read as UTC-5")
}

test "the night that the clocks change is found far to the east too" {
  tab = open_in("Pacific/Auckland")
  tab.click("New night")
  set_evening(tab, "2027-04-03")
  expect tab.value("Your clock") == "780" and tab.count(css(".alert")) == 1
  set_evening(tab, "2027-04-04")
  expect tab.value("Your clock") == "720" and tab.count(css(".alert")) == 0
}

test "a clock that the observer chose is kept when the date moves" {
  tab = open_in("America/New_York")
  tab.click("New night")
  tab.type("Your clock", "UTC+5:45")
  set_evening(tab, "2026-10-31")
  expect tab.value("Your clock") == "345" and tab.count(css(".alert")) == 0
}

test "a chosen clock is kept even after a date on which the device shares it" {
  tab = open_in("Europe/London")
  tab.click("New night")
  set_evening(tab, "2026-07-08")
  tab.type("Your clock", "UTC")
  set_evening(tab, "2026-01-08")
  set_evening(tab, "2026-07-08")
  expect tab.value("Your clock") == "0"
}

test "a chosen clock is carried to a new log, but not from the example" {
  tab = open_in("Europe/Paris")
  tab.click("New night")
  tab.type("Your clock", "UTC")
  set_evening(tab, "2027-02-27")
  log_lines(tab, ["SS Ard 22:00 B5V5C"])
  tab.reload()
  tab.click("New night")
  log_lines(tab, ["SS Ard 22:00 B5V5C"])
  expect report_of(tab).contains("28 February – 1 March 2027, clock on UTC\n")
  expect report_of(tab).contains("2461465.4167  2027-02-28 22:00")

  delete_night(tab, 0)
  expect tab.count(css("#log .time")) == 0 and tab.value("Your clock") == "0"
  set_evening(tab, "2026-07-01")
  expect tab.value("Your clock") == "0"
  tab.type("Your clock", "UTC+2")
  tab.click("New night")
  expect tab.value("Your clock") == "60"

  tab.click("open the example night")
  tab.type("Your clock", "UTC+9")
  tab.click("New night")
  expect tab.value("Your clock") == "60"
  open_night(tab, 0)
  expect report_of(tab).contains("27–28 February 2027, clock on UTC\n")
}

test "an old clock that no zone has today is shown" {
  tab = open_in("Europe/Paris")
  tab.click("New night")
  set_evening(tab, "1900-06-01")
  expect tab.has_text(css(".paper"), "clock on UTC+0:09")
  expect tab.value("Your clock") == "9"
  expect tab.count(css(".night option[value='9']", text: "UTC+0:09")) == 1
}

test "whichever offset a night has, its field shows it, and lists it once" (
  first: clock.Offset,
  second: clock.Offset,
) {
  tab = open_new_night()
  saved = tab.stored(:local, "desk") else panic("the night should be saved")
  for offset in [first, second] {
    tab.store(:local, "desk", saved.replace(`"offset":0`, "\"offset\":{offset}"))
    expect tab.value("Your clock") == "{offset}"

    listed = tab.texts(css(".night option"))
    expect listed.count(label => label == clock.offset_text(offset)) == 1
  }
}

type Step = to_winter | to_summer | choose_utc | choose_one_ahead | reload
type Steps = List<Step> where it.size <= 8

test "the clock follows the date only until the observer picks another than the device's" (
  steps: Steps,
) {
  tab = open_in("Europe/London")
  tab.click("New night")
  var on_device = "0", chosen: Text? = none
  for step in steps {
    match step {
      :to_winter | :to_summer => {
        set_evening(tab, if step == :to_winter { "2026-01-08" } else { "2026-07-08" })
        on_device = if step == :to_winter { "0" } else { "60" }
      }
      :choose_utc | :choose_one_ahead => {
        (label, offset) = if step == :choose_utc { ("UTC", "0") } else { ("UTC+1", "60") }
        if tab.value("Your clock") == offset { continue }
        tab.type("Your clock", label)
        chosen = if offset == on_device { none } else { Text(offset) }
      }
      :reload => tab.reload()
    }

    expect tab.value("Your clock") == (chosen else on_device)
  }
}

test "the morning's date is put right on the night that summer time ends" {
  // It's then 01:15 on 7 November in New York, and the clocks go back at two.
  tab = open_in("America/New_York")
  wait(250 * 24h + 20h + 15m)
  tab.click("New night")
  set_evening(tab, "2027-11-07")
  log_limit(tab, "SS Ard", "01:00", "F 13.4")
  tab.click("Move to 6–7 November 2027")
  expect findings(tab).is_empty() and tab.has_text(css(".paper"), "2027-11-07 05:00")
}

// U Lutrae as its forecast has it, between A at 8.3 and F at 11.0.
fn perfect_line(night: clock.Evening, time: clock.ClockTime, offset: clock.Offset) -> Text {
  truth = forecast.expected(:u_lutrae, clock.instant_of(night, time, offset))
    else panic("U Lutrae has a forecast")
  steps = (20 * (truth.units - 830) + 135) / 270
  "U Lut {clock.time_text(time)} A{steps}V{20 - steps}F"
}

test "across any change of clocks, the true night is offered, and then nothing is in doubt" {
  (zone, date, offset) = each(
    ("America/New_York", "2027-03-13", -300),
    ("America/New_York", "2027-11-06", -240),
    ("Europe/London", "2027-03-27", 0),
    ("Europe/London", "2027-10-30", 60),
    ("Europe/London", "2028-03-25", 0),
    ("Australia/Sydney", "2027-04-03", 660),
    ("Australia/Sydney", "2027-10-02", 600),
  )
  night = evening(date)

  // The looks are an hour apart, and are typed at 00:15 under the morning's date.
  tab = open_in(zone)
  wait(1m * (clock.instant_of(night, 15, offset) - clock.instant_of(evening("2027-02-28"), 540, 0)))
  tab.click("New night")
  set_evening(tab, "{clock.morning_after(night)}")
  lines = List.filled_by(7, i => perfect_line(night, (18 + i) % 24 * 60, offset))
  log_lines(tab, lines.map(line => line[..]))
  tab.click("Move to {clock.night_text(night)}")
  expect findings(tab).is_empty() and tab.value("Your clock") == "{offset}"
}

test "the report judges another date on that date's clock, as the check does" {
  // It's then 09:00 UTC on 27 March 2028, and summer time began the day before.
  tab = open_in("Europe/London")
  wait(392 * 24h)
  tab.click("New night")
  expect tab.texts(css("h1")) == ["26–27 March 2028"] and tab.value("Your clock") == "60"
  log_lines(tab, ["U Lut 20:10 C5V5D"])
  expect report_of(tab).contains("2028-03-26 19:10  9.6  1  CD         forecast 8.6\n")
  expect report_of(tab).contains("The night's date is in doubt.")

  tab.click("Move to 25–26 March 2028")
  expect tab.value("Your clock") == "0" and findings(tab).is_empty()
  expect report_of(tab).contains("2461856.3403  2028-03-25 20:10  9.6  1  CD\n")
  expect not report_of(tab).contains("doubt")
}

test "the example keeps its own clock, even on a device that shares it" {
  tab = open_in("Europe/Berlin")
  set_evening(tab, "2026-07-10")
  expect tab.value("Your clock") == "60"
}
