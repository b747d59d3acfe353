// One star through all the kept nights.
import time
import widgets/toasts
import ../logbook
import ../rules/chart { Star }
import ../rules/clock
import ../rules/curve { Frame, Point, days_nearby }
import ../rules/magnitude { Magnitude, in_tenths }
import ../rules/marks { Kind }
import ../rules/report
import ../shelf
import ./month_table { MonthTable }
import ./my_nights { ask_to_open }

pub view LightCurve() {
  var star = Star.r_lucernae
  var is_near = false
  live all_points = curve.points_of(shelf.season, @star)
  live points = if @is_near {
    curve.near(@all_points, logbook.current.evening)
  } else {
    @all_points
  }

  <section class="panel" id="curve" data-star={@star.name} aria-labelledby="curve-title">
    <header>
      <h2 id="curve-title">"Light curve"</h2>
      <div class="row">
        <select aria-label="Star to plot" value={edit @star}>
          for choice in Star.all {
            <option value={choice.name}>{choice.title}</option>
          }
        </select>
        <div class="segmented" role="group" aria-label="Nights to plot">
          <button aria-pressed={not @is_near} on.click={@is_near = false}>"Everything"</button>
          <button aria-pressed={@is_near} on.click={@is_near = true}>
            "Within {days_nearby} days"
          </button>
        </div>
      </div>
    </header>
    if curve.frame_of(@points) is some(frame) {
      <Plot points={@points} frame={frame}/>
      <ul class="key">
        for kind in Kind.all {
          <li><i class="shape {kind.name}"></i>{kind.label}</li>
        }
        <li><i class="shape sure open"></i>"The open night"</li>
      </ul>
    } else if @all_points.is_empty() {
      <p class="muted">"None of your nights has reported {@star.title} yet."</p>
    } else {
      <p class="muted">
        "No night within {days_nearby} days of this one has reported {@star.title}."
      </p>
    }
    if not @all_points.is_empty() { <MonthTable points={@all_points}/> }
  </section>
}

view Plot(points: [Point], frame: Frame) {
  <div class="plot">
    <div class="field">
      for i, units in frame.down.marks() key i {
        <div class="level" style.top="{frame.down.place_of(units)}%">
          <span>{in_tenths(Magnitude.units(units))}</span>
        </div>
      }
      for i, noon in frame.across.marks() key i {
        date = time.date(clock.moment_of(noon))
        <div class="day" style.left="{frame.across.place_of(noon)}%">
          <span class="date">
            "{date.day} {time.month_names[date.month - 1][..3]} "<br/>{date.year}
          </span>
          <span class="julian">{clock.julian_date(noon).units / 10_000}</span>
        </div>
      }
      for point in points key (point.night_id, point.line.looks[0].entry.id) {
        label = label_of(point)
        <button
          class="plain point shape {point.kind.name}"
          class.open={logbook.open_id == point.night_id}
          style.left="{frame.across.place_of(point.instant)}%"
          style.top="{frame.down.place_of(point.magnitude.units)}%"
          aria-label={label}
          data-tip={label}
          on.click={open(point)}
        ></button>
      }
    </div>
    <small>"Date in UT, and Julian date"</small>
  </div>
}

fn label_of(point: Point) -> Text {
  "{report.magnitude_text(point.line)} at {clock.universal_text(point.instant)} UT"
}

// The page's heading is out of sight from here, and a finger gets no tooltip, so a toast says both.
action open(point: Point) {
  skip if running

  if await ask_to_open(point.night_id) {
    toasts.show("{label_of(point)}. The night of {clock.night_text(point.evening)} is open.")
  }
}
