// What a plan may add to a day, and what would come of it. A list of additions has one for each of
// today's stops.
import ./day { Day }
import ./levels { Levels, at_departure }
import ./stops { Purpose, Refill, Stop, longest_wait }
import ./usage { tenths_in_a_minute }
import ./visits { Visit, fits_the_van, visit }

pub const most_minutes = longest_wait / tenths_in_a_minute

pub type Minutes = Int where 0 <= it <= most_minutes

// At a dog, this may be a new refill stop before it, which is plugged in for `minutes`. At one of
// her own refill stops, `minutes` are added to its time.
pub data Addition { is_new_stop: Bool = false, minutes: Minutes = 0 }

// The most that a plan may do at one stop.
pub fn fullest(day: Day, position: Size) -> Addition {
  require position < day.stops.size

  if day.stops[position].purpose is :refill(service) {
    Addition { minutes: (longest_wait - service.plugged_in) / tenths_in_a_minute }
  } else if day.gap_before(position) == :open {
    Addition { is_new_stop: true, minutes: most_minutes }
  } else {
    Addition {}
  }
}

pub fn all_to_the_full(day: Day) -> List<Addition> {
  List.filled_by(day.stops.size, position => fullest(day, position))
}

fn new_refill(addition: Addition) -> Purpose {
  :refill(Refill { plugged_in: addition.minutes * tenths_in_a_minute })
}

fn lengthened(purpose: Purpose, addition: Addition) -> Purpose {
  :refill(service) = purpose else return purpose
  :refill(Refill {
    ..service,
    plugged_in: service.plugged_in + addition.minutes * tenths_in_a_minute,
  })
}

// The visit to the stop at `position`, if she leaves the one before it with `levels`.
pub fn visit_with(day: Day, position: Size, levels: Levels, addition: Addition) -> Visit {
  proved require fits_the_van(day.rates, levels)

  stop = day.stops[position]
  setting_off = if addition.is_new_stop {
    visit(day.rates, levels, Stop { ..stop, drive: 0, purpose: new_refill(addition) }).leaving
  } else {
    levels
  }

  visit(day.rates, setting_off, Stop { ..stop, purpose: lengthened(stop.purpose, addition) })
}

// Which of today's stops would be skipped. This is far quicker than making the changed day.
pub fn skipped_with(day: Day, additions: [Addition]) -> List<Bool> {
  var skipped = List<Bool>(), levels = at_departure(day.rates)
  for position, addition in additions {
    made = visit_with(day, position, levels, addition)
    levels = made.leaving
    skipped.push(made.is_skipped)
  }

  skipped
}

pub fn day_with(day: Day, additions: [Addition]) -> Day {
  var changed = copy day, added = 0
  for position, stop in day.stops {
    addition = additions[position]
    changed.set_purpose(stop.id, lengthened(stop.purpose, addition))
    if addition.is_new_stop {
      _ = changed.add(position + added, 0, new_refill(addition))
      added += 1
    }
  }

  changed
}
