// The night from dusk to dawn, with a lane for each star that was looked at.
import ../logbook
import ../rules/chart { Star }
import ../rules/clock
import ../rules/magnitude { in_tenths }
import ../rules/night { Entry }
import ../rules/plot { Span, y_of }

pub view NightPlot() {
  live span = plot.span_of(logbook.current)
  live stars =
    Star.all.filter(star => logbook.current.entries.any(entry => entry.seen.star == star))

  <section class="panel" id="plot" aria-labelledby="plot-title">
    <header>
      <h2 id="plot-title">"Across the night"</h2>
      <ul class="key">
        <li><i class="key-estimate"></i>"Estimate"</li>
        <li><i class="key-limit"></i>"Fainter than"</li>
        <li><i class="key-forecast"></i>"Forecast"</li>
      </ul>
    </header>
    if @stars.is_empty() {
      <p class="muted">"Each star that you log is plotted here, against its forecast."</p>
    } else {
      <div class="lanes">
        <Clocks span={@span}/>
        for star in @stars { <Lane star={star} span={@span}/> }
        <DayCount span={@span}/>
      </div>
    }
  </section>
}

view Clocks(span: Span) {
  <span class="axis-name">"Your clock"</span>
  <div class="axis clocks">
    for minute in span.ticks() {
      <span style.left="{span.x_of(minute)}%" class.minor={is_minor(minute, span)}>
        {clock.time_text(minute)}
      </span>
    }
  </div>
}

// Only the last digits of the whole days are shown, as observers write them.
view DayCount(span: Span) {
  <span class="axis-name">"Julian date"</span>
  <div class="axis days">
    for minute in span.ticks() {
      date = "{clock.julian_date(plot.instant_at(logbook.current, minute))}"
      <span style.left="{span.x_of(minute)}%" class.minor={is_minor(minute, span)}>
        "…{date[5..]}"
      </span>
    }
  </div>
}

// A narrow screen only has room for three or so labels, counting from midnight.
fn is_minor(minute: Int, span: Span) -> Bool {
  (minute - clock.minutes_a_day) % (span.ticks().size.ceil_div(3) * span.tick_step()) != 0
}

view Lane(star: Star, span: Span) {
  live entries = logbook.current.in_order().filter(entry => entry.seen.star == star)
  live curve = plot.forecast_curve(star, logbook.current, span)

  <div class="lane-name" data-star={star.name}>
    <small>{in_tenths(star.magnitude_of(:a))}</small>
    <strong>{star.short}</strong>
    <small>{in_tenths(star.magnitude_of(:f))}</small>
  </div>
  <svg
    class="lane"
    data-star={star.name}
    role="img"
    aria-label="{star.title} through the night. The log has the figures."
  >
    for minute in span.ticks() {
      x = span.x_of(minute)
      <line
        class="hour"
        class.midnight={minute == clock.minutes_a_day}
        x1="{x}%"
        x2="{x}%"
        y2="100%"
      />
    }
    <svg viewBox="0 0 100 100" preserveAspectRatio="none">
      <polyline
        class="forecast"
        points={@curve.map(((x, y)) => "{x.to_fixed(1)},{y.to_fixed(1)}").join(" ")}
      />
    </svg>
    for entry in @entries key entry.id { <Mark entry={entry} span={span}/> }
  </svg>
}

// An estimate is drawn on a bar that runs between its neighbors. A reversed entry has only the bar.
view Mark(entry: Entry, span: Span) {
  star = entry.seen.star
  x = span.x_of(clock.minute_of_night(entry.seen.time))
  reading = entry.reading()

  <g
    class="mark"
    class.aside={entry.is_set_aside}
    class.reversed={reading is none}
    data-tip="{entry.seen.name()}: {reading?.text() else "reversed"}"
  >
    if entry.seen.sighting is :between(comparison) {
      (from, to) = (star.magnitude_of(comparison.brighter), star.magnitude_of(comparison.fainter))
      <line x1="{x}%" x2="{x}%" y1="{y_of(star, from)}%" y2="{y_of(star, to)}%"/>
    }
    match reading {
      some(:estimate(estimate)) => <circle cx="{x}%" cy="{y_of(star, estimate)}%" r="4.5"/>
      some(:limit(limit)) => <svg class="limit" x="{x}%" y="{y_of(star, limit)}%">
        <path d="M-6 0H6L0 9Z"/>
      </svg>
      none => {}
    }
  </g>
}
