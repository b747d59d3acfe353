import test_tabs { BrowserTab, css, open_blank_tab, open_tab }
import ./views/helpers { findings, log_lines, my_nights, open_night, report_of, stored_key }

with test_tabs

// The page that held only one night saved this, and wrote `old_report` for it.
const old_night = `{"night":{"evening":"2027-02-27","offset":0,"is_clock_chosen":false,"entries":[`
  + `{"id":1,"seen":{"star":"ss_ardeae","time":1320,"sighting":{"between":{"brighter":"c",`
  + `"steps":{"from_brighter":0,"from_fainter":7},"fainter":"d"}}},`
  + `"typed_at":30064860,"is_set_aside":false},`
  + `{"id":2,"seen":{"star":"ss_ardeae","time":1325,"sighting":{"between":{"brighter":"c",`
  + `"steps":{"from_brighter":5,"from_fainter":2},"fainter":"d"}}},`
  + `"typed_at":30064860,"is_set_aside":false},`
  + `{"id":3,"seen":{"star":"r_lucernae","time":1380,"sighting":{"between":{"brighter":"e",`
  + `"steps":{"from_brighter":5,"from_fainter":7},"fainter":"f"}}},`
  + `"typed_at":30064860,"is_set_aside":true},`
  + `{"id":4,"seen":{"star":"w_fusi","time":1410,"sighting":{"between":{"brighter":"d",`
  + `"steps":{"from_brighter":2,"from_fainter":2},"fainter":"b"}}},`
  + `"typed_at":30064860,"is_set_aside":false}],`
  + `"accepted":["disagreement: 1 SS Ard 22:00 C(0)V(7)D, 2 SS Ard 22:05 C(5)V(2)D"],`
  + `"next_id":5},"is_example":false}`

const old_report = """
  LAMPLIGHTERS' VARIABLE STAR ASSOCIATION
  Observer  (not given)
  Night     27–28 February 2027, clock on UTC

  Star    Julian date   UT                Mag    N  Neighbors  Remarks
  SS Ard  2461464.4188  2027-02-27 22:03  11.8:  2  CD         looks differ by 0.50

  Left out: 2 of 4 entries in the log.

  < fainter than    : uncertain    N looks behind the figure

  """

fn open_with_old(saved: Str, is_full: Bool = false) -> BrowserTab {
  tab = open_blank_tab()
  tab.store(:local, "night", saved)
  tab.set_storage_full(is_full)
  tab.visit("/")
  tab
}

test "the night that the old page saved opens with the same report and checks" {
  tab = open_with_old(old_night)
  for _ in 0..2 {
    expect report_of(tab) == old_report and findings(tab) == ["W Fus at 23:30 is reversed"]
    expect tab.is_disabled("Undo") and tab.stored_file(stored_key(tab)) is not none
    expect my_nights(tab) == ["27–28 February 2027: 4, 1"]
    tab.reload()
  }

  // It's only taken in once.
  tab.click("Remove W Fus at 23:30")
  tab.reload()
  expect findings(tab).is_empty() and tab.count(css("#log .time")) == 3
}

test "the old page's night isn't given up until it has been saved anew" {
  tab = open_with_old(old_night, is_full: true)
  expect report_of(tab) == old_report
  expect tab.is_visible("Your changes couldn't be saved on this device.")
  tab.click("New night")
  tab.set_storage_full(false)
  tab.reload()
  expect report_of(tab) == old_report
}

test "an example that the old page saved is still the example, as it was left" {
  tab = open_with_old(old_night.replace(`"is_example":false`, `"is_example":true`))
  tab.reload()
  expect report_of(tab) == "EXAMPLE: invented looks. Do not send.\n" + old_report
  expect my_nights(tab).is_empty()
  log_lines(tab, ["SS Ard 03:10 B5V5C"])
  tab.click("New night")
  tab.click("Clear the log")
  expect my_nights(tab).is_empty()
}

test "an empty log that the old page saved keeps its date and clock" {
  tab = open_with_old(`{"night":{"evening":"2027-02-20","offset":60},"is_example":false}`)
  tab.reload()
  expect tab.value("Evening of") == "2027-02-20" and tab.value("Your clock") == "60"
}

// The page that had one name for all nights saved each like this.
fn shared_name_log(day: Int) -> Text {
  `{"begun":1,"night":{"evening":"2027-02-DAY","offset":0,"is_clock_chosen":false,"entries":[`.replace(
    "DAY",
    "{day}",
  )
    + `{"id":1,"seen":{"star":"ss_ardeae","time":1320,"sighting":{"fainter_than":"e"}},`
    + `"typed_at":30064860,"is_set_aside":false}],"accepted":[],"next_id":2}}`
}

fn shared_name_report(day: Int, name: Str) -> Text {
  """
    LAMPLIGHTERS' VARIABLE STAR ASSOCIATION
    Observer  {name}
    Night     {day}–{day + 1} February 2027, clock on UTC

    Star    Julian date   UT                Mag    N  Neighbors  Remarks
    SS Ard  {2_461_437 + day}.4167  2027-02-{day} 22:00  <12.8  1  E          not seen

    < fainter than    : uncertain    N looks behind the figure

    """
}

// The nights of 20 and 21 February are kept, under the name Ada.
fn open_with_shared_name() -> BrowserTab {
  tab = open_tab("/")
  tab.store(:local, "observer", `"Ada"`)
  for day in [20, 21] { tab.store_file("nights/{day}", shared_name_log(day).bytes) }

  tab.reload()
  tab
}

test "nights that were saved under one shared name each keep it, until it's changed there" {
  (typed, reported) = each(("Ben", "Ben"), ("", "(not given)"))
  tab = open_with_shared_name()
  for (row, day) in [(1, 20), (0, 21)] {
    open_night(tab, row)
    expect report_of(tab) == shared_name_report(day, "Ada")
  }

  tab.type("Observer", typed)
  tab.reload()
  expect report_of(tab) == shared_name_report(21, reported)
  open_night(tab, 1)
  expect report_of(tab) == shared_name_report(20, "Ada")
  tab.click("New night")
  expect tab.value("Observer") == "Ada"
}

test "the shared name is shown for a night, but never written into it" {
  tab = open_with_shared_name()
  open_night(tab, 0)
  log_lines(tab, ["SS Ard 23:00 <F"])
  saved = tab.stored_file(stored_key(tab))?.text() else panic("the night should be saved")
  expect tab.value("Observer") == "Ada" and not saved.contains("Ada")
}

test "clearing an old night's name clears it for a new night, and not for the other old ones" {
  tab = open_with_shared_name()
  open_night(tab, 1)
  tab.type("Observer", "")
  tab.click("New night")
  log_lines(tab, ["SS Ard 22:00 B5V5C"])
  tab.reload()
  expect report_of(tab).contains("Observer  (not given)\nNight     28 February")
  open_night(tab, 1)
  expect report_of(tab) == shared_name_report(21, "Ada")
}

test "the old page's one night has the shared name, and so do a new night and the example" {
  tab = open_blank_tab()
  tab.store(:local, "night", shared_name_log(27).replace(`"begun":1`, `"is_example":false`))
  tab.store(:local, "observer", `"Ada"`)
  tab.visit("/")
  expect report_of(tab) == shared_name_report(27, "Ada")
  tab.reload()
  expect report_of(tab) == shared_name_report(27, "Ada")
  tab.click("New night")
  expect tab.value("Observer") == "Ada"
  tab.click("open the example night")
  expect report_of(tab).starts_with("EXAMPLE") and report_of(tab).contains("Observer  Ada\n")
}
