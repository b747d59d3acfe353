// Where an observation is added or corrected: a tab for each star, with its chart and the form.
import icons { Icon }
import widgets/dialog
import widgets/tabs
import widgets/toasts
import ../logbook
import ../reminder
import ../rules/chart { Star }
import ../rules/draft { Draft, draft_of }
import ../rules/night { Entry, Observation }
import ./notebook_dialog { NotebookButton }
import ./observation_form { ObservationForm }
import ./star_chart { StarChart }

var new_draft = Draft { star: :r_lucernae }

// An entry's id means nothing in another night, so the night's id is held with it.
var correcting: (Text?, Entry)? = none

pub fn begin_correcting(entry: Entry) { @correcting = (logbook.open_id, entry) }

pub fn show_chart(star: Star) {
  @new_draft.star = star
  Window.scroll_to("add")
}

pub view AddPanel() {
  fn add(seen: Observation) {
    reminder.hold_through(() => logbook.add([seen]))
    toasts.show("Logged {seen.name()}.", kind: :success, duration: 2s)
    @new_draft = Draft { star: seen.star }
    Window.focus("new-time")
  }

  <section class="panel" id="add" aria-labelledby="add-title">
    <header>
      <h2 id="add-title">"Add an observation"</h2>
      <NotebookButton key={logbook.open_id}/>
    </header>
    <Composer id="new" draft={edit @new_draft}>
      <ObservationForm id="new-time" draft={edit @new_draft} original={none} on.finish={add(value)}>
        <button class="primary"><Icon name={icons.plus}/>"Add to the log"</button>
      </ObservationForm>
    </Composer>
  </section>
}

pub view CorrectionDialog() {
  (night_id, entry) = @correcting else return

  <Correction key={entry.id} night_id={night_id} entry={entry} on.close={@correcting = none}/>
}

view Correction(night_id: Text?, entry: Entry, on.close) {
  var draft = draft_of(entry.seen)

  fn save(seen: Observation) {
    if logbook.open_id != night_id {
      toasts.show("Nothing was saved, because another night is open now.", kind: :error)
    } else if logbook.current.entry(entry.id) == entry {
      logbook.correct(entry.id, seen)
    } else {
      toasts.show("Nothing was saved, because another tab changed that entry.", kind: :error)
    }

    on.close()
  }

  <dialog.Dialog class="wide-dialog" aria-labelledby="correction-title" on.close={on.close()}>
    <h2 id="correction-title">"Correct {entry.seen.name()}"</h2>
    <Composer id="correction" draft={edit @draft}>
      <ObservationForm
        id="corrected-time"
        draft={edit @draft}
        original={entry.seen}
        on.finish={save(value)}
      >
        <button type="button" on.click={on.close()}>"Cancel"</button>
        <button class="primary">"Save"</button>
      </ObservationForm>
    </Composer>
  </dialog.Dialog>
}

view Composer(id: HtmlName, edit draft: Draft, children: view()) {
  <div class="composer" data-star={@draft.star.name}>
    <tabs.Tabs
      id={id}
      aria-label="Star"
      items={Star.all}
      selected={@draft.star}
      on.select={@draft.star = value}
    >
      view label(star) {
        <span class="star-tab" data-star={star.name}>{star.short}</span>
      }
    </tabs.Tabs>
    <tabs.Panel id={id}>
      <div class="chart-and-form">
        <StarChart draft={@draft} on.choose={@draft.choose(value)}/>
        children()
      </div>
    </tabs.Panel>
  </div>
}
