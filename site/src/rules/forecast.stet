// Follows the van through the whole round.
import ./day { Day }
import ./levels { at_departure }
import ./stops { Dog, Stop }
import ./visits {
  Visit, fits_the_van, has_true_verdict, is_accounted_for, is_safe, keeps_reserve, visit,
}

pub fn forecast(day: Day) -> List<Visit> {
  claim never panics
  claim result.size == day.stops.size
  claim every i, made in result { made.stop == day.stops[i] }

  // Each visit begins with what the one before it left.
  claim every i, made in result {
    made.setting_off == if i == 0 { at_departure(day.rates) } else { result[i - 1].leaving }
  }

  claim every i in 0..result.size {
    result[i] == visit(
      day.rates,
      if i == 0 { at_departure(day.rates) } else { result[i - 1].leaving },
      day.stops[i],
    )
  }

  claim every made in result {
    is_accounted_for(day.rates, made) and has_true_verdict(day.rates, made)
  }

  // A dog is skipped exactly when it isn't safe with what she has on arriving.
  claim every made in result {
    made.is_skipped
      == (made.stop.purpose is :dog(dog) and not is_safe(day.rates, made.arriving, dog))
  }

  // She drives away from every safe dog with her reserve intact.
  claim every made in result {
    if made.stop.is_dog() and not made.is_skipped { keeps_reserve(day.rates, made.leaving) }
  }

  // If she follows the forecast, nothing ever runs below empty or over full.
  claim every made in result {
    fits_the_van(day.rates, made.arriving) and fits_the_van(day.rates, made.leaving)
  }

  var made = List<Visit>(), levels = at_departure(day.rates)
  for at, stop in day.stops {
    invariant fits_the_van(day.rates, levels)
    invariant levels == if at == 0 { at_departure(day.rates) } else { made[at - 1].leaving }

    next = visit(day.rates, levels, stop)
    levels = next.leaving
    made.push(next)
  }

  made
}

// Whatever comes later in the round, such as a refill of any kind, the first `count` visits have
// the same levels and the same verdicts.
pub proof fn later_stops_change_nothing_earlier(one: Day, other: Day, count: Size) {
  require identical(one.rates, other.rates)
  require count <= one.stops.size and count <= other.stops.size
  require one.stops[..count] == other.stops[..count]
  claim if forecast(one) returns these and forecast(other) returns those {
    every i in 0..count { these[i] == those[i] }
  }

  if count > 0 { later_stops_change_nothing_earlier(one, other, count - 1) }
}

// The first `count` visits of a round that leaves out the skipped dog at `position` are the same as
// those stops' visits in the whole round.
proof fn a_skipped_dog_leaves_no_mark(whole: Day, rest: Day, position: Size, count: Size) {
  require identical(whole.rates, rest.rates)
  require position < whole.stops.size and count <= rest.stops.size
  require rest.stops.size == whole.stops.size - 1
  require every i, stop in rest.stops {
    stop == whole.stops[if i < position { i } else { i + 1 }]
  }

  claim if forecast(whole) returns these
      and forecast(rest) returns those
      and these[position].is_skipped {
    every i in 0..count {
      those[i] == these[if i < position { i } else { i + 1 }]
    }
  }

  if count > 0 {
    a_skipped_dog_leaves_no_mark(whole, rest, position, count - 1)
  }
}

// Removing a dog that's skipped changes no other stop's levels or verdict. Nothing calls this. It's
// a function because a claim can't edit a day, as the page does.
pub fn forecast_without(day: Day, position: Size) -> List<Visit> {
  require position < day.stops.size
  claim if forecast(day) returns visits and visits[position].is_skipped {
    result == visits[..position] + visits[position + 1..]
  }

  var rest = copy day
  rest.remove(day.stops[position].id)
  proof a_skipped_dog_leaves_no_mark(day, rest, position, rest.stops.size)
  forecast(rest)
}

spec fn is_same_but_for_a_mark(one: Stop, other: Stop) -> Bool {
  one == other
    or (one.purpose is :dog(dog)
      and other
        == Stop { ..one, purpose: :dog(Dog { ..dog, no_stop_before: not dog.no_stop_before }) })
}

// Marking dogs "No stop before this dog", or unmarking them, changes no level or verdict at the
// first `count` stops, which may be all of them.
pub proof fn marks_change_no_visit(one: Day, other: Day, count: Size) {
  require identical(one.rates, other.rates)
  require count <= one.stops.size and one.stops.size == other.stops.size
  require every i, stop in one.stops { is_same_but_for_a_mark(stop, other.stops[i]) }
  claim if forecast(one) returns these and forecast(other) returns those {
    every i in 0..count { those[i] == Visit { ..these[i], stop: other.stops[i] } }
  }

  if count > 0 { marks_change_no_visit(one, other, count - 1) }
}

// The forecast if a refill stop were added at `position`.
pub fn forecast_with_refill(day: Day, position: Size) -> List<Visit> {
  require position <= day.stops.size
  claim day.with_refill(position) returns _
  claim result == forecast(day.with_refill(position))

  // A refill never rescues a dog that's earlier in the round.
  claim if forecast(day) returns without {
    every i in 0..position { result[i] == without[i] }
  }

  trial = day.with_refill(position)

  // The two rounds have the same stops up to the refill.
  proof later_stops_change_nothing_earlier(day, trial, position)
  forecast(trial)
}

pub fn count_safe(visits: [Visit]) -> Size {
  visits.count(made => made.stop.is_dog() and not made.is_skipped)
}
