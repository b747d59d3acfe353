// The quick way in: a whole page of the notebook, typed or pasted in shorthand.
import icons { Icon }
import storage
import widgets/dialog
import widgets/toasts
import ../logbook
import ../reminder
import ../rules/notebook

const sample = "R Luc 23:40 B(3)V(2)D\nW Fus 0:15 A1V4C\nSS Ard 1:30 am <E"

// This may be a whole night's typing, so it's saved until it's logged.
live text = storage.slot("notebook", Text(""))

pub view NotebookButton() {
  var is_open = false

  <button class="small" on.click={@is_open = true}>
    <Icon name={icons.notebook_pen}/>"Type several lines"
  </button>
  if @is_open {
    <NotebookDialog on.close={@is_open = false}/>
  }
}

view NotebookDialog(on.close) {
  live page = notebook.parse_page(@text.value, logbook.current)
  live entries = @page.observations.size.with_noun("entry", "entries")

  fn add() {
    toasts.show("Logged {@entries}.", kind: :success)
    reminder.hold_through(() => logbook.add(copy @page.observations))
    @text.set("")
    on.close()
  }

  <dialog.Dialog aria-labelledby="notebook-title" on.close={on.close()}>
    <h2 id="notebook-title">"From your notebook"</h2>
    <form on.submit={add()}>
      <label>
        "One observation on each line"
        <textarea
          class="lines"
          value={@text.value}
          on.input={@text.set(value)}
          placeholder={sample}
          spellcheck="false"
          autofocus
        ></textarea>
      </label>
      <p class="muted">
        "B(3)V(2)D means three steps fainter than B, and two brighter than D. <E means that it "
        "wasn't seen, though E was. Lines that are already in the log are skipped."
      </p>
      <ul class="misread" aria-live="polite">
        for (number, problem) in @page.misread key number {
          <li>"Line {number}: {problem.advice}"</li>
        }
      </ul>
      <footer>
        <button type="button" on.click={on.close()}>"Close"</button>
        <button
          class="primary"
          disabled={@page.observations.is_empty() or not @page.misread.is_empty()}
        >
          "Add {@entries}"
        </button>
      </footer>
    </form>
  </dialog.Dialog>
}
