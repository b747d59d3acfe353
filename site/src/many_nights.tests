// Whatever the observer does, the page's nights match a plain model of them.
import test_tabs { BrowserTab, css, open_tab }
import ./rules/clock
import ./rules/helpers { evening, night_of }
import ./views/helpers as views {
  clear_log_if_asked, delete_night, log_lines, my_nights, open_night, set_evening, store_night,
}

with test_tabs

// A log is known by its day in February, its clock, its entries' times and its report's observer.
data Plain { day: Int, offset: Int = 0, times: List<Text> = [], name: Text = "(not given)" }

// The logs are in the order that they were begun. None is open while the example is.
data Model { logs: List<Plain>, open: Int?, example_name: Text = "" }

fn Model.name(self) -> Text {
  if @open is some(at) { @logs[at].name } else { @example_name }
}

fn Model.listed(self) -> List<Int> {
  kept = List.filled_by(@logs.size, i => i).filter(i => not @logs[i].times.is_empty())
  kept.sorted_by(i => (-@logs[i].day, -i))
}

// The device is on UTC, so any other clock was chosen, and a new log starts with it.
fn Model.begin(edit self) {
  @logs.push(Plain { day: 28, offset: @open.map(at => @logs[at].offset) else 0, name: @name() })
  @open = @logs.size - 1
}

type Row = Int where 0 <= it <= 1

type Step =
  | add(Bool)
  | remove
  | move
  | set_clock
  | rename
  | new_night
  | example
  | open(Row)
  | delete(Row)
  | join
  | undo

type Steps = List<Step> where it.size <= 6

// Takes a step on the page and in the model, if the page offers it.
fn take_step(tab: BrowserTab, edit model: Model, step: Step) {
  match step {
    :new_night | :example => {
      tab.click("New night")
      clear_log_if_asked(tab)
      model.begin()
    }
    :open(row) => {
      model.open = model.listed().get(row) else return
      open_night(tab, row)
      clear_log_if_asked(tab)
    }
    :delete(row) => {
      at = model.listed().get(row) else return
      delete_night(tab, row)
      model.logs[at].times = []
      if model.open == at { model.begin() }
    }
    :rename => {
      name = Text(if model.name() == "Ada" { "Ben" } else { "Ada" })
      tab.type("Observer", name)
      if model.open is some(at) { model.logs[at].name = name } else { model.example_name = name }
    }
    :join => {
      at = model.open else return
      (day, offset) = (model.logs[at].day, model.logs[at].offset)
      others = model.listed()
        .filter(i => i != at and model.logs[i].day == day and model.logs[i].offset == offset)
      expect tab.is_visible("Join them") != others.is_empty()
      if others.is_empty() { return }
      tab.click("Join them")
      times = (others + [at]).flat_map(i => model.logs[i].times)
      for i in others { model.logs[i].times = [] }
      model.logs[at].times =
        ["21:00", "22:00", "23:00"].filter(time => times.has(time)).map(time => Text(time))
    }
    else => if model.open is some(at) { change_log(tab, edit model.logs[at], step) }
  }
}

fn change_log(tab: BrowserTab, edit log: Plain, step: Step) {
  match step {
    :add(is_late) => {
      time = Text(if is_late { "23:00" } else { "21:00" })
      if log.times.has(time) { return }
      log_lines(tab, ["SS Ard {time} <F"])
      log.times = (log.times + [time]).sorted()
    }
    :remove => tab.click("Remove SS Ard at {log.times.pop() else return}")
    :move => {
      log.day = if log.day == 28 { 27 } else { 28 }
      set_evening(tab, "2027-02-{log.day}")
    }
    else => {
      log.offset = 60 - log.offset
      tab.type("Your clock", clock.offset_text(log.offset))
    }
  }
}

fn shown(tab: BrowserTab) -> Plain {
  Plain {
    day: evening(tab.value("Evening of")).day,
    offset: tab.value("Your clock").to_int() else panic("an offset is a number"),
    times: tab.texts(css("#log .time")),
    name: reported_name(tab),
  }
}

fn reported_name(tab: BrowserTab) -> Text {
  report = tab.texts(css(".paper"))[0]
  rest = report.cut_text("Observer ").1 else panic("a report names its observer")
  rest.cut_text(" Night ").0
}

test "each night is just what was done to it, and the example is never among them" (steps: Steps) {
  set_time_limit(120s)
  tab = open_tab("/")
  for i, line in ["SS Ard 21:00 <F", "SS Ard 22:00 <F"] {
    store_night(
      tab,
      i,
      night_of([line], on: "2027-02-28", typed_at: clock.instant_of(evening("2027-02-28"), 540, 0)),
    )
  }

  open_night(tab, 0)
  var model = Model {
    logs: [Plain { day: 28, times: ["21:00"] }, Plain { day: 28, times: ["22:00"] }],
    open: 1,
  }

  // Names that are typed one after another are a single step for Undo.
  var history = List<Model>(), is_naming = false
  for step in steps {
    if step == :undo {
      model = history.pop() else continue
      tab.click("Undo")
      is_naming = false
    } else {
      before = copy model
      take_step(tab, edit model, step)
      if model != before {
        if not (is_naming and step == :rename) { history.push(before) }
        is_naming = step == :rename
      }
    }

    // The example is opened over an empty log, and is given a practice entry.
    if step == :example {
      history.push(model)
      (model.open, model.example_name) = (none, model.name())
      tab.click("open the example night")
      history.push(model)
      log_lines(tab, ["SS Ard 04:00 <F"])
    }

    expect reported_name(tab) == model.name()
    if model.open is some(at) { expect shown(tab) == model.logs[at] }
  }

  tab.reload()
  expect my_nights(tab).size == model.listed().size
  for row in 0..model.listed().size {
    open_night(tab, row)
    clear_log_if_asked(tab)
    expect shown(tab) == model.logs[model.listed()[row]]
  }
}

test "300 nights of 20 entries are all listed and plotted, and can be worked on" {
  set_time_limit(120s)
  tab = open_tab("/")
  lines = List.filled_by(20, i => {
    star = ["R Luc", "W Fus", "U Lut", "SS Ard"][i % 4]
    "{star} {clock.time_text(19 * 60 + 30 * i)} E5V7F"
  })

  for i in 0..300 {
    date = evening("2026-01-01").plus_days(i) else panic("that's a date")
    store_night(tab, i, night_of(lines.map(line => line[..]), on: "{date}"))
  }

  tab.reload()
  expect tab.count(css("#curve .point")) == 1500
  expect tab.texts(css("#months tbody .count")).sum(it => it.to_int() else panic("it's a count"))
    == 1500
  expect my_nights(tab)[0].starts_with("27–28 October 2026: 20, ")
  open_night(tab, 0)
  log_lines(tab, ["R Luc 05:30 E12V0F"])
  expect tab.count(css("#curve .point")) == 1501
  expect tab.is_visible("R Luc is far from your last estimate")
}
