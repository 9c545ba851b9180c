// Finds the additions that make every dog within reach safe, and waste nothing.
//
// Stopping only when she has to isn't enough, since a slow charger may need an early start. So this
// follows every choice of stops through the round at once, and drops those that can't win.
import ./additions { Addition, all_to_the_full, fullest, skipped_with, visit_with }
import ./day { Day }
import ./levels { Levels, at_departure }

// One choice of new stops for the round so far, with every stop plugged in for as long as it can
// be. `stops_before` says whether there's a new one before each of today's stops.
data Route { new_stops: Size = 0, stops_before: List<Bool> = [], levels: Levels }

// Fewer new stops come first, and then later ones, since false sorts before true.
fn Route.rank(self) -> (Size, List<Bool>) { (@new_stops, @stops_before) }

fn has_as_much(one: Levels, other: Levels) -> Bool {
  one.fresh >= other.fresh and one.waste <= other.waste and one.battery >= other.battery
}

// The most that can be added at `position`, with or without a new stop.
fn longest(day: Day, position: Size, is_stopping: Bool) -> Addition {
  most = fullest(day, position)
  if most.is_new_stop == is_stopping { most } else { Addition {} }
}

// Each way of taking `routes` past the stop at `position`, without skipping a dog within reach.
fn extended(day: Day, routes: [Route], position: Size, is_out_of_reach: Bool) -> List<Route> {
  var longer = List<Route>()
  for route in routes {
    for is_stopping in [false, true] {
      if is_stopping and not fullest(day, position).is_new_stop { continue }
      made = visit_with(day, position, route.levels, longest(day, position, is_stopping))
      if made.is_skipped != is_out_of_reach { continue }
      longer.push(Route {
        new_stops: route.new_stops + if is_stopping { 1 } else { 0 },
        stops_before: route.stops_before + [is_stopping],
        levels: made.leaving,
      })
    }
  }

  longer
}

// A route can't win if one that ranks ahead of it has as much of everything. The rest are returned
// in order of rank.
fn contenders(take routes: List<Route>) -> List<Route> {
  routes.sort_by(route => route.rank())
  var kept = List<Route>()
  for route in take routes {
    if not kept.any(ahead => has_as_much(ahead.levels, route.levels)) { kept.push(route) }
  }

  kept
}

// The fewest new stops, each as late as it can be, and plugged in for as long as it can be.
fn best_stops(day: Day, out_of_reach: [Bool]) -> List<Addition> {
  var routes: List<Route> = [Route { levels: at_departure(day.rates) }]
  for position, is_out_of_reach in out_of_reach {
    routes = contenders(extended(day, routes, position, is_out_of_reach))
  }

  List.filled_by(day.stops.size, at => longest(day, at, routes[0].stops_before[at]))
}

// Gives the stop at `position` the fewest minutes with which no dog within reach is skipped.
fn shorten(day: Day, out_of_reach: [Bool], edit additions: List<Addition>, position: Size) {
  var low = 0, enough = additions[position].minutes
  while low < enough {
    middle = (low + enough) / 2
    additions[position].minutes = middle
    if skipped_with(day, additions) == out_of_reach { enough = middle } else { low = middle + 1 }
  }

  additions[position].minutes = enough
}

pub fn best_additions(day: Day) -> List<Addition> {
  out_of_reach = skipped_with(day, all_to_the_full(day))
  var additions = best_stops(day, out_of_reach)
  for position in 0..day.stops.size { shorten(day, out_of_reach, edit additions, position) }
  additions
}
