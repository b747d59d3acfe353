// What the checks have found, and a way to mend each thing.
import icons { Icon }
import ../logbook
import ../rules/chart { Star }
import ../rules/clock
import ../rules/dates { DateDoubt }
import ../rules/forecast
import ../rules/magnitude
import ../rules/night { Entry, Observation }
import ../rules/report
import ../rules/series { Series }
import ../rules/sighting { Comparison }
import ./disagreement { Disagreement }
import ./finding_card { CorrectButton, FindingCard, RewriteButton }
import ./jump_card { JumpCard }
import ./same_evening { SameEvening }

pub view ChecksPanel() {
  live count = logbook.findings.size

  <section class="panel" id="checks" tabindex="-1" aria-labelledby="checks-title">
    <header>
      <h2 id="checks-title">"Checks"</h2>
      <span role="status">
        if @count > 0 { <span class="badge warning">"{@count} to look at"</span> }
      </span>
    </header>
    if @count == 0 { <NothingFound/> }
    <ul class="findings">
      for finding in logbook.findings key finding.key(logbook.current) {
        match finding {
          :date(doubt) => <WrongDate doubt={doubt}/>
          :daytime(entry) => <Daytime entry={entry}/>
          :reversed(entry, comparison) => <Reversed entry={entry} comparison={comparison}/>
          :disagreement(series) => <Disagreement series={series}/>
          :surprise(star, missed) => <Surprise star={star} missed={missed}/>
          :same_evening(others) => <SameEvening others={others}/>
          :jump(jump) => <JumpCard jump={jump}/>
        }
      }
    </ul>
  </section>
}

view NothingFound() {
  if not logbook.current.entries.is_empty() {
    <p class="all-clear">
      <Icon name={icons.circle_check}/>
      <span>"Nothing is left to look at. " <a href="#report">"Go to the report"</a></span>
    </p>
  }
  <dl class="about">
    <dt>"Misidentified stars"</dt>
    <dd>
      "Compare a star two or three times within a few minutes, using different neighbors. If the estimates disagree, you'll see which neighbor is most likely mistaken."
    </dd>
    <dt>"Reversed scales"</dt>
    <dd>
      "Smaller numbers are brighter. Neighbors or steps that are the wrong way round are pointed out."
    </dd>
    <dt>"Wrong dates"</dt>
    <dd>
      "The date is held against the calendar, and against the stars whose changes can be forecast."
    </dd>
  </dl>
}

view WrongDate(doubt: DateDoubt) {
  <FindingCard finding={:date(doubt)} title="Is the date right?" stand_by="The date is right">
    <p>{date_explanation(doubt)}</p>
    view fixes() {
      if doubt.suggestion is some(evening) {
        <button class="small" on.click={logbook.move_to(evening)}>
          "Move to {clock.night_text(evening)}"
        </button>
      }
      if doubt.reason is :future([entry, ..]) { <CorrectButton entry={entry}/> }
    }
  </FindingCard>
}

fn date_explanation(doubt: DateDoubt) -> Text {
  match doubt.reason {
    :future(entries) => {
      which = if entries is [only] {
        "The look at {only.seen.name()}"
      } else {
        "{entries.size} looks"
      }

      "{which} would have been typed before happening, and can't be reported. A night takes the "
        + "date of its evening, even after midnight. If the date is right, check the times and your clock. "
        + "Correcting an entry doesn't change when it was typed, so a later look has to be added as a new "
        + "entry, once you've removed the old one."
    }
    :long_ago(days) => "This night was {days.with_commas()} days before you typed it up."
    :forecast => "Your results miss the forecasts for this night, but fit those for another. "
      + "Either the date is wrong, or a star was misidentified."
  }
}

view Daytime(entry: Entry) {
  live other = Observation { ..entry.seen, time: clock.twelve_hours_from(entry.seen.time) }

  <FindingCard
    finding={:daytime(entry)}
    title="{entry.seen.name()} is in daytime"
    stand_by="It was dark"
  >
    <p>
      "Times are on a 24-hour clock, unless you add am or pm."
      if logbook.current.is_in_future(entry) {
        " This look would have been typed before it happened, and can't be reported. If its time is right, the date may be wrong."
      }
    </p>
    view fixes() {
      <button class="small" on.click={logbook.correct(entry.id, @other)}>
        "Make it {clock.time_text(@other.time)}"
      </button>
      <CorrectButton entry={entry}/>
    }
  </FindingCard>
}

view Reversed(entry: Entry, comparison: Comparison) {
  live star = entry.seen.star
  live mirrored = comparison.mirrored()
  live swapped = comparison.with_neighbors_swapped()

  <FindingCard finding={:reversed(entry, comparison)} title="{entry.seen.name()} is reversed">
    <p>
      <span class="notation">{comparison.notation()}</span>
      " has {@star.label_of(comparison.brighter)} brighter than {@star.label_of(comparison.fainter)}, "
      "but smaller numbers are brighter. If it really looked that way, one of them was another star."
    </p>
    view fixes() {
      <RewriteButton entry={entry} comparison={@mirrored} verb="Mirror it"/>
      if @swapped != @mirrored {
        <RewriteButton entry={entry} comparison={@swapped} verb="Swap the letters"/>
      }
      <button class="ghost small" on.click={logbook.set_aside([entry.id], true)}>
        "Set it aside"
      </button>
    }
  </FindingCard>
}

view Surprise(star: Star, missed: List<Series>) {
  <FindingCard
    finding={:surprise(star, missed)}
    title="Was that really {star.title}?"
    stand_by="It's what I saw"
  >
    <p>
      "{missed.map(surprise_text).join(" ")} Check the field and the time. If they're right, the association will want to know."
    </p>
    view fixes() {
      if missed.first() is some(series) { <CorrectButton entry={series.anchor().entry}/> }
    }
  </FindingCard>
}

fn surprise_text(series: Series) -> Text {
  outcome = series.outcome()
  expected = forecast.expected(series.star, outcome.instant)
    else panic("it missed a forecast, so it has one")
  time = clock.time_text(series.anchor().entry.seen.time)
  "At {time} you have {report.magnitude_text(series)}, and the forecast is {magnitude.in_tenths(expected)}."
}
