// The frame that every finding is shown in.
import ../logbook
import ../rules/checks { Finding }
import ../rules/clock
import ../rules/night { Entry, Observation }
import ../rules/sighting { Comparison }
import ./composer

// The children explain the finding, and `fixes` has the buttons that would mend it. `stand_by` is
// the label of the button that overrules it, which is only there if it can be overruled.
pub view FindingCard(
  finding: Finding,
  title: Str,
  stand_by: Str = "",
  children: view(),
  fixes: view(),
) {
  live can_be_overruled = finding.can_be_overruled(logbook.current)

  <li class="finding" class.impossible={not @can_be_overruled}>
    <h3>{title}</h3>
    children()
    <div class="fixes">
      fixes()
      if @can_be_overruled {
        <button class="ghost small" on.click={logbook.overrule(finding)}>{stand_by}</button>
      }
    </div>
  </li>
}

pub view CorrectButton(entry: Entry) {
  <button class="ghost small" on.click={composer.begin_correcting(entry)}>
    "Correct the {clock.time_text(entry.seen.time)} entry"
  </button>
}

// Replaces an entry's comparison, and says beforehand what that will give.
pub view RewriteButton(entry: Entry, comparison: Comparison, verb: Str) {
  estimate = comparison.estimate(entry.seen.star) else return
  seen = Observation { ..entry.seen, sighting: :between(comparison) }

  <button class="small" on.click={logbook.correct(entry.id, seen)}>
    "{verb}: {comparison.notation()} = {estimate}"
  </button>
}
