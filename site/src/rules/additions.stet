// What a plan may add to a day, and what would come of it. A list of additions has one for each of
// today's stops.
//
// planner.stet says how this fits in with the rest of the planner.
import ./day { Day }
import ./forecast { forecast }
import ./levels { Levels, at_departure }
import ./refills { is_open_gap }
import ./stops { Purpose, Refill, Stop, longest_wait }
import ./usage { tenths_in_a_minute }
import ./visits { Visit, fits_the_van, visit }

pub const most_minutes = longest_wait / tenths_in_a_minute

pub type Minutes = Int where 0 <= it <= most_minutes

// At a dog, this may be a new refill stop before it, which is plugged in for `minutes`. At one of
// her own refill stops, `minutes` are added to its time.
pub data Addition { is_new_stop: Bool = false, minutes: Minutes = 0 }

pub spec fn is_allowed(day: Day, position: Int, addition: Addition) -> Bool {
  0 <= position < day.stops.size and match day.stops[position].purpose {
    :refill(service) =>
      not addition.is_new_stop and service.plugged_in + 10 * addition.minutes <= 1800
    :dog(_) => if addition.is_new_stop { is_open_gap(day, position) } else { addition.minutes == 0 }
  }
}

// The list may end before the round does.
pub spec fn are_allowed(day: Day, additions: [Addition]) -> Bool {
  additions.size <= day.stops.size
    and every position, addition in additions { is_allowed(day, position, addition) }
}

pub spec fn is_at_most(less: Addition, more: Addition) -> Bool {
  less.minutes <= more.minutes and (more.is_new_stop or not less.is_new_stop)
}

pub spec fn count_new_stops(additions: [Addition]) -> Int {
  additions.count(addition => addition.is_new_stop)
}

// The most that a plan may add at one stop. Unless it `may_stop`, that leaves out a new stop.
pub fn fullest(day: Day, position: Size, may_stop: Bool = true) -> Addition {
  require position < day.stops.size
  claim never panics
  claim is_allowed(day, position, result) and (may_stop or not result.is_new_stop)
  claim every other: Addition {
    if is_allowed(day, position, other) and (may_stop or not other.is_new_stop) {
      is_at_most(other, result)
    }
  }

  if day.stops[position].purpose is :refill(service) {
    Addition { minutes: (longest_wait - service.plugged_in) / tenths_in_a_minute }
  } else if may_stop and day.gap_before(position) == :open {
    Addition { is_new_stop: true, minutes: most_minutes }
  } else {
    Addition {}
  }
}

pub fn fullest_everywhere(day: Day) -> List<Addition> {
  claim result.size == day.stops.size
  claim every position, addition in result { addition == fullest(day, position) }

  List.filled_by(day.stops.size, position => fullest(day, position))
}

fn new_refill(addition: Addition) -> Purpose {
  :refill(Refill { plugged_in: addition.minutes * tenths_in_a_minute })
}

fn lengthened(purpose: Purpose, addition: Addition) -> Purpose {
  :refill(service) = purpose else return purpose
  :refill(Refill {
    ..service,
    plugged_in: service.plugged_in + addition.minutes * tenths_in_a_minute,
  })
}

// The visit to the stop at `position`, if she leaves the one before it with `levels`.
pub fn visit_with(day: Day, position: Size, levels: Levels, addition: Addition) -> Visit {
  proved require fits_the_van(day.rates, levels) and is_allowed(day, position, addition)
  claim never panics
  claim fits_the_van(day.rates, result.leaving)

  stop = day.stops[position]
  setting_off = if addition.is_new_stop {
    visit(day.rates, levels, Stop { ..stop, drive: 0, purpose: new_refill(addition) }).leaving
  } else {
    levels
  }

  visit(day.rates, setting_off, Stop { ..stop, purpose: lengthened(stop.purpose, addition) })
}

// What she has once she's past as many stops as there are additions.
pub spec fn levels_after(day: Day, additions: [Addition]) -> Levels {
  require are_allowed(day, additions)
  claim fits_the_van(day.rates, result)

  if additions.is_empty() { return at_departure(day.rates) }
  last = additions.size - 1
  visit_with(day, last, levels_after(day, additions[..last]), additions[last]).leaving
}

pub spec fn skips(day: Day, additions: [Addition], position: Int) -> Bool {
  require are_allowed(day, additions) and 0 <= position < additions.size

  visit_with(
    day,
    position,
    levels_after(day, additions[..position]),
    additions[position],
  ).is_skipped
}

// Which of today's stops would be skipped. This is far quicker than making the changed day.
pub fn skipped_with(day: Day, additions: [Addition]) -> List<Bool> {
  proved require are_allowed(day, additions)
  claim result.size == additions.size
  claim every position, is_skipped in result { is_skipped == skips(day, additions, position) }

  var skipped = List<Bool>(), levels = at_departure(day.rates)
  for position, addition in additions {
    invariant levels == levels_after(day, additions[..position])

    made = visit_with(day, position, levels, addition)
    levels = made.leaving
    skipped.push(made.is_skipped)
  }

  skipped
}

// Where today's stop at `position` ends up, once the new stops are in.
pub spec fn moved(additions: [Addition], position: Int) -> Int {
  require 0 <= position < additions.size

  position + count_new_stops(additions[..position + 1])
}

// Whether `stop` is at `at`, with just the minutes or the new stop before it that `addition` says.
spec fn is_carried_out(stop: Stop, addition: Addition, stops: [Stop], at: Int) -> Bool {
  0 <= at < stops.size
    and stops[at].id == stop.id
    and stops[at].drive == stop.drive
    and (match stop.purpose {
      :dog(_) => stops[at].purpose == stop.purpose
      :refill(was) => stops[at].purpose is :refill(now)
        and now.plugged_in == was.plugged_in + 10 * addition.minutes
        and (now.fills_fresh, now.empties_waste) == (was.fills_fresh, was.empties_waste)
    })
    and if addition.is_new_stop {
      at > 0
        and stops[at - 1].drive == 0
        and stops[at - 1].purpose is :refill(added)
        and added.fills_fresh
        and added.empties_waste
        and added.plugged_in == 10 * addition.minutes
    }
}

// Whether `changed` is `day` with these additions, and with no other change.
pub spec fn has_just(day: Day, additions: [Addition], changed: Day) -> Bool {
  identical(changed.rates, day.rates)
    and additions.size == day.stops.size
    and changed.stops.size == day.stops.size + count_new_stops(additions)
    and every position, stop in day.stops {
      is_carried_out(stop, additions[position], changed.stops, moved(additions, position))
    }
}

// The forecast of the changed day skips just the dogs that `skips` says, among the first `count`.
pub proof fn forecast_agrees(day: Day, additions: [Addition], changed: Day, count: Size) {
  require are_allowed(day, additions) and has_just(day, additions, changed)
  require count <= day.stops.size
  claim if forecast(changed) returns visits {
    (every position in 0..count {
      visits[moved(additions, position)].is_skipped == skips(day, additions, position)
    })
      and if count > 0 {
        visits[moved(additions, count - 1)].leaving == levels_after(day, additions[..count])
      }
  }

  if count > 0 { forecast_agrees(day, additions, changed, count - 1) }
}

pub fn day_with(day: Day, additions: [Addition]) -> Day {
  proved require additions.size == day.stops.size and are_allowed(day, additions)
  claim has_just(day, additions, result)

  var changed = copy day, added = 0
  for position, stop in day.stops {
    invariant added == count_new_stops(additions[..position])
    invariant changed.stops.size == day.stops.size + added
    invariant every later in position..day.stops.size {
      changed.stops[later + added] == day.stops[later]
    }

    // A stop that has been dealt with stays where it is, since new ones only go in after it.
    invariant every done in 0..position {
      moved(additions, done) < position + added
        and is_carried_out(day.stops[done], additions[done], changed.stops, moved(additions, done))
    }

    addition = additions[position]
    changed.set_purpose(stop.id, lengthened(stop.purpose, addition))
    if addition.is_new_stop {
      _ = changed.add(position + added, 0, new_refill(addition))
      added += 1
    }
  }

  changed
}
