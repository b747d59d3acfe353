// Holds each sure line of R Lucernae against the last one. The star changes so slowly that this
// catches a mistaken neighbor which its forecast would let through.
import ./chart { Star }
import ./curve { Point }
import ./magnitude { Magnitude }
import ./series

pub const slow_star = Star.r_lucernae

const max_days = 10

pub data Jump { earlier: Point, later: Point }

pub fn Jump.days(self) -> Int { @earlier.days_from(@later.evening) }

pub fn Jump.size(self) -> Magnitude { magnitude.distance(@earlier.magnitude, @later.magnitude) }

// The eye's own error, and what the star may do in that many days.
pub fn Jump.allowed(self) -> Magnitude {
  require @days() <= max_days

  series.tolerance + Magnitude.units(5 * @days())
}

// The jumps to the lines of one night. `points` are all of the slow star's.
pub fn jumps_in(night_id: Text, points: [Point]) -> List<Jump> {
  claim every jump in result {
    points.has(jump.later)
      and jump.later.night_id == night_id
      and jump_to(jump.later, points) == jump
  }

  claim every later in points {
    if later.night_id == night_id and jump_to(later, points) is some(jump) { result.has(jump) }
  }

  points.filter_map(later => if later.night_id == night_id { jump_to(later, points) } else { none })
}

fn jump_to(later: Point, points: [Point]) -> Jump? {
  claim if result is some(jump) {
    jump.later == later
      and later.kind == :sure
      and is_last_before(jump.earlier, later, points)
      and is_too_far(jump.earlier, later)
  }

  // No jump is missed, unless another line ties as the last and is within what's allowed.
  claim if later.kind == :sure and result is none {
    (every it in points { it.kind != :sure or it.instant >= later.instant }) or any it in points {
      is_last_before(it, later, points) and not is_too_far(it, later)
    }
  }

  if later.kind != :sure { return none }
  last = try last_before(later, points)
  jump = Jump { earlier: last, later }
  if jump.days() <= max_days and jump.size() > jump.allowed() { jump } else { none }
}

fn last_before(later: Point, points: [Point]) -> Point? {
  earlier = points.filter(it => it.kind == :sure and it.instant < later.instant)
  earlier.max_by(
    it => (
      it.instant,
      magnitude.distance(it.magnitude, later.magnitude),
      -it.days_from(later.evening),
    )
  )
}

// It's the latest sure line before `later`, and no other at that minute differs from it more.
spec fn is_last_before(earlier: Point, later: Point, points: [Point]) -> Bool {
  points.has(earlier)
    and earlier.kind == :sure
    and earlier.instant < later.instant
    and every it in points {
      if it.kind == :sure and it.instant < later.instant {
        it.instant < earlier.instant
          or (it.instant == earlier.instant and difference(it, later) <= difference(earlier, later))
      }
    }
}

spec fn is_too_far(earlier: Point, later: Point) -> Bool {
  days = (Int(later.evening.day_number()) - Int(earlier.evening.day_number())).abs()
  days <= 10 and difference(earlier, later) > 30 + 5 * days
}

spec fn difference(one: Point, other: Point) -> Int {
  (one.magnitude.units - other.magnitude.units).abs()
}
