// What this device's own clock and time zone say.
import locale
import ./rules/clock { Evening, Instant, Offset }
import ./rules/night { Night }

pub fn now() -> Instant { clock.instant_at(Clock.now()) }

pub fn latest_evening(at: Instant) -> Evening { clock.latest_evening(at, offset_at(at)) }

pub fn new_night() -> Night {
  evening = latest_evening(now())
  Night(evening, offset_on(evening))
}

// The offset at nightfall, which isn't today's if the clocks have changed since.
pub fn offset_on(evening: Evening) -> Offset { offset_during(evening, 18 * 60) }

// This only knows about the device's own zone, so it's false for a night that's on another clock.
pub fn do_clocks_change(night: Night) -> Bool {
  night.offset == offset_on(night.evening) and night.offset != offset_during(night.evening, 9 * 60)
}

fn offset_during(evening: Evening, time: clock.ClockTime) -> Offset {
  rough_offset = offset_at(clock.instant_of(evening, time, 0))
  offset_at(clock.instant_of(evening, time, rough_offset))
}

fn offset_at(instant: Instant) -> Offset {
  ahead = locale.utc_offset(clock.moment_of(instant)) else panic("a device knows its own zone")
  Offset.of(ahead.ms() / 60_000) else panic("no zone is that far from Greenwich")
}
