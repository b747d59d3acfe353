// The check for a line that's too far from the last estimate of its star.
import ../rules/clock
import ../rules/curve { Point }
import ../rules/jump { Jump }
import ../rules/report
import ./finding_card { CorrectButton, FindingCard }

pub view JumpCard(jump: Jump) {
  star = jump.later.line.star
  span = if jump.days() == 0 { "one night" } else { jump.days().with_noun("day", "days") }

  <FindingCard
    finding={:jump(jump)}
    title="{star.short} is far from your last estimate"
    stand_by="It's what I saw"
  >
    <Line name="Last" point={jump.earlier}/>
    <Line name="This one" point={jump.later}/>
    <p>
      "They differ by {jump.size()}, and over {span} should be within {jump.allowed()}. "
      "A neighbor may have been mistaken."
    </p>
    view fixes() {
      for entry in jump.later.line.entries() key entry.id { <CorrectButton entry={entry}/> }
    }
  </FindingCard>
}

view Line(name: Str, point: Point) {
  neighbors = point.line.neighbors().map(letter => point.line.star.label_of(letter))

  <p class="compared">
    "{name}: "
    <strong>{report.magnitude_text(point.line)}</strong>
    " on {clock.night_text(point.evening)} ({clock.universal_text(point.instant)} UT), "
    "with {neighbors.join(", ")}."
  </p>
}
