// The fields of one observation, which show its magnitude and its Julian date as they're filled in.
import ../logbook
import ../rules/chart { Letter, Star }
import ../rules/clock
import ../rules/draft { Draft, Problem }
import ../rules/magnitude
import ../rules/night { Observation }

// The children are the form's buttons. `id` is given to the time's field, where typing starts.
pub view ObservationForm(
  id: HtmlName,
  edit draft: Draft,
  original: Observation?,
  children: view(),
  on.finish: Observation,
) {
  // A refusal is about the draft as it was, so it goes as soon as that changes.
  var refusal: (Draft, Problem)? = none

  fn submit() {
    seen = @draft.finish(logbook.current, original) catch problem {
      @refusal = (@draft, problem)
      return
    }

    @refusal = none
    on.finish(seen)
  }

  <form on.submit={submit()} novalidate>
    <div class="pair">
      <label>
        "Local time"
        <input id={id} value={edit @draft.time} placeholder="23:40" autocomplete="off"/>
      </label>
      <div class="segmented" role="group" aria-label="Was the star seen?">
        <button type="button" aria-pressed={@draft.was_seen} on.click={@draft.was_seen = true}>
          "Seen"
        </button>
        <button type="button" aria-pressed={not @draft.was_seen} on.click={@draft.was_seen = false}>
          "Not seen"
        </button>
      </div>
    </div>
    <p class="when">{conversion(@draft.time, logbook.current)}</p>
    if @draft.was_seen {
      <ComparisonFields draft={edit @draft}/>
    } else {
      <NeighborField label="Faintest neighbor seen" star={@draft.star} letter={edit @draft.limit}/>
    }
    <Preview draft={@draft}/>
    if @refusal is some((refused, problem)) and refused == @draft {
      <p class="problem" role="alert">{problem.advice}</p>
    }
    <footer>children()</footer>
  </form>
}

fn conversion(typed: Str, log: night.Night) -> Text {
  time = clock.parse_time(typed) else return "After midnight, just type the time. The date follows."
  instant = clock.instant_of(log.evening, time, log.offset)
  "{clock.universal_text(instant)} UT · JD {clock.julian_date(instant)}"
}

view ComparisonFields(edit draft: Draft) {
  live total = @draft.steps()?.total() else 10

  <div class="pair">
    <NeighborField label="Brighter neighbor" star={@draft.star} letter={edit @draft.brighter}/>
    <NeighborField label="Fainter neighbor" star={@draft.star} letter={edit @draft.fainter}/>
  </div>
  <div class="ruler" style.--steps={@total}>
    <span class="end-star bright" aria-hidden="true"></span>
    <input
      type="range"
      aria-label="Place between the neighbors"
      min="0"
      max={@total}
      value={@draft.steps()?.from_brighter else 5}
      on.input={(@draft.from_brighter, @draft.from_fainter) = (value, @total - value)}
    />
    <span class="end-star" aria-hidden="true"></span>
  </div>
  <div class="pair">
    <label>
      "Steps from brighter" <input inputmode="numeric" value={edit @draft.from_brighter}/>
    </label>
    <label>
      "Steps from fainter" <input inputmode="numeric" value={edit @draft.from_fainter}/>
    </label>
  </div>
}

view NeighborField(label: Str, star: Star, edit letter: Letter?) {
  <label>
    {label}
    <select value={edit @letter}>
      <option value="">"Choose…"</option>
      for choice in Letter.all {
        <option value={choice.name}>{star.label_of(choice)}</option>
      }
    </select>
  </label>
}

view Preview(draft: Draft) {
  <div class="preview" role="status">
    if draft.sighting_so_far() is some(sighting) {
      <span class="notation">{sighting.notation()}</span>
      match sighting.reading(draft.star) {
        some(:estimate(estimate)) => <strong>"{estimate}"</strong>
        some(:limit(limit)) => <strong>"fainter than {magnitude.in_tenths(limit)}"</strong>
        none => <span class="problem">"Reversed. The smaller number is the brighter star."</span>
      }
    } else if draft.was_seen {
      <span class="muted">
        "Choose a brighter and a fainter neighbor on the chart, and slide the star between them."
      </span>
    } else {
      <span class="muted">
        "A star that wasn't seen gets a limit, and never enters an average."
      </span>
    }
  </div>
}
