// The check for two or more logs of one evening.
import ../logbook
import ../rules/clock
import ../rules/night { Night }
import ../shelf
import ./finding_card { FindingCard }

pub view SameEvening(others: List<Text>) {
  live nights = others.filter_map(id => copy shelf.season.kept.get(id)?.night)
  live joinable = @nights.count(night => night.offset == logbook.current.offset)

  <FindingCard
    finding={:same_evening(others)}
    title="{if others.size == 1 { "Two" } else { "{others.size + 1}" }} logs for one evening"
    stand_by="Keep both"
  >
    <p>
      "For {clock.night_text(logbook.current.evening)} you also have {@nights.map(describe).join(", and ")}. "
      "That usually means a wrong date or a second sitting."
      if @joinable == 0 {
        " The clocks differ, so they can't be joined."
      } else if @joinable < @nights.size {
        " Only those on {clock.offset_text(logbook.current.offset)} would be joined."
      }
    </p>
    view fixes() {
      if @joinable > 0 {
        <button class="small" on.click={logbook.join_nights()}>"Join them"</button>
      }
    }
  </FindingCard>
}

fn describe(night: Night) -> Text {
  "a log of {night.entries.size.with_noun("entry", "entries")} on {clock.offset_text(night.offset)}"
}
