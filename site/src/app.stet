// A form on which an observer of variable stars types up a night, has it checked, and gets a
// report.
import icons { Icon }
import site
import widgets/dialog
import widgets/shortcuts
import widgets/toasts
import widgets/tooltips
import ./logbook
import ./reminder
import ./rules/clock
import ./shelf
import ./views/checks_panel { ChecksPanel }
import ./views/composer { AddPanel, CorrectionDialog }
import ./views/light_curve { LightCurve }
import ./views/log_table { LogTable }
import ./views/my_nights { MyNights, may_leave_example }
import ./views/night_header { NightHeader }
import ./views/night_plot { NightPlot }
import ./views/report_sheet { ReportSheet }

const config = site.Config { base: "./" }

type Shortcut = undo | redo

const commands: List<shortcuts.Command<Shortcut>> = [
  shortcuts.Command { id: Shortcut.undo, label: "Undo", keys: "mod+z" },
  shortcuts.Command { id: Shortcut.redo, label: "Redo", keys: "mod+shift+z" },
]

action ask_for_new_night() {
  skip if running

  if await may_leave_example("Start a new night?") { logbook.start_new_night() }
}

view Page() {
  if shelf.is_ready { <Logbook/> } else { <div class="page dark" aria-busy="true"></div> }
}

view Logbook() {
  var listener = shortcuts.Listener()
  var is_listing = false

  <div
    class="page dark"
    on.keydown={match @listener.press(event, commands) {
      some(:undo) => shelf.undo_change()
      some(:redo) => shelf.redo_change()
      none => {}
    }}
  >
    <TopBar on.list={@is_listing = true}/>
    <main>
      <NightHeader/>
      <ReadingProblems/>
      <Introduction/>
      <div class="desk">
        <AddPanel/>
        <ChecksPanel/>
        <NightPlot/>
        <LogTable/>
        <ReportSheet/>
        <LightCurve/>
      </div>
    </main>
    if @is_listing {
      <MyNights on.close={@is_listing = false}/>
    }
    <CorrectionDialog/>
    <dialog.ConfirmDialog/>
    <toasts.ToastList/>
    <tooltips.Tooltips/>
  </div>
}

view TopBar(on.list) {
  <header class="top-bar">
    <span class="name">
      <Icon name={icons.telescope}/><span class="wide-only">"Variable Star Night Report"</span>
    </span>
    <button
      class="ghost icon"
      aria-label="Undo"
      data-tip="Undo"
      disabled={not shelf.can_undo}
      on.click={shelf.undo_change()}
    >
      <Icon name={icons.undo_2}/>
    </button>
    <button
      class="ghost icon"
      aria-label="Redo"
      data-tip="Redo"
      disabled={not shelf.can_redo}
      on.click={shelf.redo_change()}
    >
      <Icon name={icons.redo_2}/>
    </button>
    <button on.click={on.list()}>"My nights"</button>
    <button on.click={ask_for_new_night()}>"New night"</button>
  </header>
}

view ReadingProblems() {
  if shelf.is_desk_unreadable {
    <p class="alert danger" role="alert">"The night that this browser saved couldn't be read."</p>
  }
  if shelf.is_unavailable {
    <p class="alert danger" role="alert">"This browser wouldn't let the page read your nights."</p>
  }
  if shelf.unreadable_count > 0 {
    <p class="alert danger" role="alert">
      "{shelf.unreadable_count.with_noun("night", "nights")} that this browser saved couldn't be read."
    </p>
  }
}

view Introduction() {
  if logbook.is_example {
    <p class="introduction">
      "Judge a changing star between two steady neighbors, and this works out its brightness. "
      "The example below hides three mistakes. Mend them under Checks, or "
      <button class="link" on.click={ask_for_new_night()}>"start your own night"</button>
      ". Entries made in the example are only practice."
    </p>
  } else {
    <OldLogNotice/>
    if logbook.current.entries.is_empty() {
      <p class="introduction">
        "Nothing to type up? Press Eyepiece under a chart to practice, or "
        <button class="link" on.click={logbook.show_example()}>"open the example night"</button>
        "."
      </p>
    }
  }
}

view OldLogNotice() {
  if reminder.is_shown {
    <p class="introduction reminder">
      "This log is for {clock.night_text(logbook.current.evening)}. If you've been out again since, "
      <button class="link" on.click={ask_for_new_night()}>"start a new night"</button>
      "."
    </p>
  }
}
