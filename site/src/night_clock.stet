// Which clock a night is on. It follows the device's, with its summer time, unless the observer has
// chosen another. The example keeps its own. `Season.begin` says which one a new log starts on.
import ./device
import ./rules/clock { Evening, Offset }
import ./rules/dates
import ./rules/night { Night, Zone }

// The night's clock on each date that the checks may offer in place of its own.
pub fn zone_of(night: Night, is_example: Bool) -> Zone {
  zone_on(dates.slips_from(night.evening), night, is_example)
}

pub fn move_to(edit night: Night, evening: Evening, is_example: Bool) {
  night.offset = night.moved_to(evening, zone_on([evening], night, is_example)).offset
  night.evening = evening
}

// Picking the device's own offset isn't a choice, so the night follows the device again.
pub fn set_offset(edit night: Night, offset: Offset) {
  night.offset = offset
  night.is_clock_chosen = offset != device.offset_on(night.evening)
}

fn zone_on(evenings: [Evening], night: Night, is_example: Bool) -> Zone {
  if is_example or not follows_device(night) { return Zone {} }
  Zone { offsets: Map.of(evenings, evening => (evening, device.offset_on(evening))) }
}

// A night isn't on the device's clock if the device has gone to another zone since.
fn follows_device(night: Night) -> Bool {
  not night.is_clock_chosen and night.offset == device.offset_on(night.evening)
}
