// What earlier versions of the page saved. It all has to go on opening, and none is written now.
import codec
import json { Json }
import sha256
import storage
import ./rules/example { example_night }
import ./rules/night { Night }
import ./rules/season { Season }

// The first page saved just one night, like this.
pub data Saved { night: Night, is_example: Bool }
pub Saved is Json

live night_slot = storage.slot("night", Saved { night: example_night(), is_example: true })

pub live only_night = @night_slot.found
pub live is_night_unreadable = @night_slot.is_unreadable

// The id comes from the night itself, so it's kept once even if two tabs take it in together.
pub fn Saved.taken_into(self, season: Season) -> Season {
  id = codec.hex(sha256.sha256(json.encode(@night)))
  var next = copy season
  if @is_example {
    next.show_example(@night)
  } else if next.kept.has(id) {
    next.open(id)
  } else {
    next.begin(id, @night.evening, @night.offset)
    next.set_night(@night)
  }

  next
}

pub fn forget_only_night() { _ = Storage.set(:local, "night", none) }

// One name was saved for all nights. It stands for any night that has none of its own, so it must
// never be changed.
live name_slot = storage.slot("observer", Text(""))

pub fn with_shared_name(night: Night) -> Night {
  if night.observer is none { night.observed_by(@name_slot.found) } else { night }
}
