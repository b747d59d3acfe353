// All the nights that the observer has kept, and which one is open.
import json { Json }
import ./clock { Evening, Offset }
import ./night { Night }

// A log that was begun later has a larger `begun`.
pub data Log { begun: Int, night: Night }
pub Log is Json

// Which night is open. The example has no id, so there's nowhere to keep it. `log` stands in while
// nothing is kept under the id, so it's the example or an empty log.
pub data Desk { id: Text?, log: Log }
pub Desk is Json

pub fn example_desk(example: Night) -> Desk {
  Desk { id: none, log: Log { begun: 0, night: example } }
}

pub type Season { pub readonly kept: Map<Text, Log>, pub readonly desk: Desk }

pub fn Season.new(take kept: Map<Text, Log>, take desk: Desk) -> Season { Season { kept, desk } }

pub fn Season.is_example(self) -> Bool { @desk.id is none }

pub fn Season.open_log(self) -> Log {
  if @desk.id is some(id) and @kept.get(id) is some(log) { log } else { @desk.log }
}

// The ids of the kept nights, with the latest evening first, and on a tie the last begun.
pub fn Season.listed(self) -> List<Text> {
  claim is_permutation(result, @kept.keys())
  claim every i in 1..result.size {
    (above, below) = (@kept[result[i - 1]], @kept[result[i]])
    above.night.evening.day_number() > below.night.evening.day_number()
      or (above.night.evening == below.night.evening and above.begun >= below.begun)
  }

  @kept.keys().sorted_by(id => (-Int(@kept[id].night.evening.day_number()), -@kept[id].begun, id))
}

// Every change to the open night comes through here. It's kept for as long as it has an entry.
pub fn Season.set_night(edit self, night: Night) {
  claim @open_log() == Log { begun: old @open_log().begun, night } and @desk.id == old @desk.id
  claim if @desk.id is some(id) { @kept.has(id) == not night.entries.is_empty() }

  // No other night changes, and the example is never kept.
  claim every id: Text { @desk.id == id or @kept.get(id) == (old @kept).get(id) }
  claim if @is_example() { identical(@kept, old @kept) }

  log = Log { begun: @open_log().begun, night }
  if @desk.id is some(id) and not night.entries.is_empty() {
    @kept[id] = log
  } else {
    if @desk.id is some(id) { @kept.swap_remove(id) }
    @desk.log = log
  }
}

// Opens an empty log. `offset` is the device's on that evening.
pub fn Season.begin(edit self, id: Text, evening: Evening, offset: Offset) {
  spec left = old @open_log().night
  require not @kept.has(id)
  claim identical(@kept, old @kept)
  claim @desk.id == id

  // It takes the open night's observer, and a clock that was chosen outside the example.
  claim @open_log().night
    == if left.is_clock_chosen and not old @is_example() {
      Night(evening, left.offset, is_clock_chosen: true, observer: left.observer)
    } else {
      Night(evening, offset, observer: left.observer)
    }

  claim every _, log in @kept { log.begun < @open_log().begun }

  begun = (@kept.map((_, log) => log.begun).max() else 0) + 1
  var night = @open_log().night.emptied()
  night.evening = evening
  if @is_example() or not night.is_clock_chosen {
    (night.offset, night.is_clock_chosen) = (offset, false)
  }

  @desk = Desk { id, log: Log { begun, night } }
}

pub fn Season.show_example(edit self, example: Night) {
  claim identical(@kept, old @kept)
  claim @is_example() and @open_log().night == example.observed_by(old @open_log().night.observer)

  @desk = example_desk(example.observed_by(@open_log().night.observer))
}

// This does nothing if the night has gone, as when another tab deleted it.
pub fn Season.open(edit self, id: Text) {
  claim identical(@kept, old @kept)
  claim if @kept.get(id) is some(log) {
    @desk.id == id and @open_log() == log
  } else {
    @desk == old @desk
  }

  if @desk.id == id { return }
  log = @kept.get(id) else return
  @desk = Desk { id, log: Log { ..log, night: log.night.emptied() } }
}

pub fn Season.delete(edit self, id: Text) {
  claim not @kept.has(id) and @desk == old @desk
  claim every other: Text { other == id or @kept.get(other) == (old @kept).get(other) }

  @kept.swap_remove(id)
}

// The ids of the other kept nights that have this evening, in an order that never changes.
pub fn Season.others_on(self, evening: Evening, id: Text) -> List<Text> {
  claim every other: Text {
    result.has(other) == (other != id and @kept.get(other)?.night.evening == evening)
  }

  @kept.keys().filter(other => other != id and @kept[other].night.evening == evening).sorted()
}

// Brings every other log of the open night's evening and clock into it.
pub fn Season.join(edit self) {
  spec before = old self
  claim @desk.id == before.desk.id
  claim if @is_example() { identical(self, before) }
  claim @open_log().night.observer == before.open_log().night.observer

  // Each other night is either left just as it was, or has all of its entries in the open one.
  claim every id, log in before.kept {
    if is_joined(before, id) {
      not @kept.has(id) and every entry in log.night.entries { @open_log().night.holds(entry) }
    } else {
      @desk.id == id or @kept.get(id) == log
    }
  }

  claim every entry in before.open_log().night.entries { @open_log().night.holds(entry) }
  claim if @desk.id is some(id) { @kept.has(id) == not @open_log().night.entries.is_empty() }

  id = @desk.id else return
  var night = @open_log().night
  joined = @others_on(night.evening, id).filter(other => @kept[other].night.offset == night.offset)
  prove every other: Text { joined.has(other) == is_joined(before, other) }

  entries = joined.flat_map(other => @kept[other].night.entries)
  night.join(entries)
  prove every other in joined {
    every entry in @kept[other].night.entries { entries.has(entry) and night.holds(entry) }
  }

  @kept.retain((other, _) => not joined.has(other))
  @set_night(night)
}

spec fn is_joined(season: Season, id: Text) -> Bool {
  open = season.open_log().night
  not season.is_example()
    and season.desk.id != id
    and season.kept.get(id) is some(log)
    and (log.night.evening, log.night.offset) == (open.evening, open.offset)
}
