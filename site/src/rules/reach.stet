// Which dogs are within reach, and why doing more never costs one of them its turn.
//
// planner.stet says how this fits in with the rest of the planner.
import ./additions {
  Addition, fullest_everywhere, are_allowed, fullest, is_allowed, is_at_most, levels_after,
  skipped_with, skips, visit_with,
}
import ./day { Day }
import ./levels { Levels, at_departure }
import ./visits { fits_the_van }

pub fn has_as_much(one: Levels, other: Levels) -> Bool {
  one.fresh >= other.fresh and one.waste <= other.waste and one.battery >= other.battery
}

// What she has after the first `count` stops, if she does all that a plan may do.
pub spec fn most_after(day: Day, count: Int) -> Levels {
  require 0 <= count <= day.stops.size
  claim fits_the_van(day.rates, result)

  if count == 0 { return at_departure(day.rates) }
  visit_with(day, count - 1, most_after(day, count - 1), fullest(day, count - 1)).leaving
}

pub spec fn is_out_of_reach(day: Day, position: Int) -> Bool {
  require 0 <= position < day.stops.size

  visit_with(day, position, most_after(day, position), fullest(day, position)).is_skipped
}

// Whether these additions are allowed, and skip no dog within reach as far as they go.
pub spec fn saves_all_so_far(day: Day, additions: [Addition]) -> Bool {
  are_allowed(day, additions) and every position in 0..additions.size {
    is_out_of_reach(day, position) or not skips(day, additions, position)
  }
}

// Whether these additions are allowed, and make every dog within reach safe.
pub spec fn would_do(day: Day, additions: [Addition]) -> Bool {
  additions.size == day.stops.size and saves_all_so_far(day, additions)
}

pub spec fn tells_the_reach(day: Day, out_of_reach: [Bool]) -> Bool {
  out_of_reach.size == day.stops.size
    and every position, is_out in out_of_reach { is_out == is_out_of_reach(day, position) }
}

// Whether each of today's stops is a dog that would be skipped even with the fullest additions.
pub fn dogs_out_of_reach(day: Day) -> List<Bool> {
  claim tells_the_reach(day, result)

  full = fullest_everywhere(day)
  prove every count in 0..=full.size { levels_after(day, full[..count]) == most_after(day, count) }
  skipped_with(day, full)
}

// With as much in hand and as much added, a dog that was safe still is. If its verdict is the same,
// she leaves with as much too.
pub proof fn more_is_no_worse(
  day: Day,
  position: Size,
  poorer: Levels,
  less: Addition,
  richer: Levels,
  more: Addition,
) {
  require fits_the_van(day.rates, poorer) and is_allowed(day, position, less)
  require fits_the_van(day.rates, richer) and is_allowed(day, position, more)
  require has_as_much(richer, poorer) and is_at_most(less, more)

  spec worse = visit_with(day, position, poorer, less)
  spec better = visit_with(day, position, richer, more)
  claim worse.is_skipped or not better.is_skipped
  claim if worse.is_skipped == better.is_skipped { has_as_much(better.leaving, worse.leaving) }
}

// Additions that save every dog within reach never save one that's out of reach as well.
pub proof fn saves_no_others(day: Day, additions: [Addition], count: Size) {
  require saves_all_so_far(day, additions) and count <= additions.size
  claim every position in 0..count {
    skips(day, additions, position) == is_out_of_reach(day, position)
  }

  claim has_as_much(most_after(day, count), levels_after(day, additions[..count]))

  if count > 0 {
    last = count - 1
    saves_no_others(day, additions, last)
    more_is_no_worse(
      day,
      last,
      levels_after(day, additions[..last]),
      additions[last],
      most_after(day, last),
      fullest(day, last),
    )
  }
}

// If some additions would do, so would any larger ones, as far as the first `count` stops.
pub proof fn more_would_do(day: Day, less: [Addition], more: [Addition], count: Size) {
  require would_do(day, less) and are_allowed(day, more) and count <= more.size == less.size
  require every position in 0..less.size { is_at_most(less[position], more[position]) }
  claim every position in 0..count { skips(day, more, position) == is_out_of_reach(day, position) }
  claim has_as_much(levels_after(day, more[..count]), levels_after(day, less[..count]))
  claim has_as_much(most_after(day, count), levels_after(day, more[..count]))

  if count > 0 {
    last = count - 1
    more_would_do(day, less, more, last)
    between = levels_after(day, more[..last])
    more_is_no_worse(day, last, levels_after(day, less[..last]), less[last], between, more[last])
    more_is_no_worse(day, last, between, more[last], most_after(day, last), fullest(day, last))
  }
}
