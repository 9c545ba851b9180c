import ./day { sample_day }
import ./helpers { repeated, sample_with }

// Each new stop's position in today's round, and its minutes.
fn stops_for(day: Day) -> List<(Int, Int)> {
  var stops = List<(Int, Int)>()
  for position, addition in best_additions(day) {
    if addition.is_new_stop { stops.push((position, addition.minutes)) }
  }

  stops
}

test "a stop comes as late as it can, for as few minutes as it can" {
  expect stops_for(sample_day()) == [(3, 0)]
  expect stops_for(sample_with([(:battery, 3900)])) == [(3, 23)]
  expect stops_for(sample_with([(:battery, 2416)])) == [(3, 47), (5, 20)]
}

test "with a slow charger, she starts early and the later stops do all that they can" {
  expect stops_for(sample_with([(:battery, 3000), (:mains, 200)])) == [(2, 133), (3, 180), (5, 180)]
}

test "thirty dogs take nine stops" {
  stops = stops_for(repeated(sample_day(), 5))
  expect stops.map(stop => stop.0 + 1) == [4, 7, 10, 13, 16, 19, 22, 25, 28]
  expect stops.map(stop => stop.1) == [0, 44, 67, 55, 66, 55, 67, 54, 67]
}

test "a round that works, or an empty one, needs no stop" {
  var day = sample_with([(:flow, 20)])
  if each(true, false) { day.clear_round() }
  expect stops_for(day).is_empty()
}
