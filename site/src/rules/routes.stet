// Chooses where a plan's new stops go.
//
// Stopping only when she has to isn't enough, since a slow charger may need an early start. So this
// follows every choice of stops through the round at once, and drops those that can't win. The
// proof shows that whatever rival plan would do, some route always keeps up with it.
//
// planner.stet says how this fits in with the rest of the planner.
import ./additions {
  Addition, are_allowed, count_new_stops, fullest, is_allowed, is_at_most, levels_after, visit_with,
}
import ./day { Day }
import ./levels { Levels, at_departure }
import ./reach {
  has_as_much, is_out_of_reach, more_is_no_worse, most_after, saves_all_so_far, saves_no_others,
  tells_the_reach, would_do,
}

// One choice of new stops for the round so far, with every stop plugged in for as long as it can
// be. `levels` is what that leaves her, and the last two fields are its rank.
data Route {
  additions: List<Addition> = [],
  levels: Levels,
  new_stops: Size = 0,
  stops_before: List<Bool> = [],
}

pub spec fn stops_in(additions: [Addition]) -> [Bool] {
  additions.map(addition => addition.is_new_stop)
}

// Whether `one` has fewer new stops than `other`, or else as many and none earlier where they first
// differ, since false sorts before true.
pub spec fn stops_no_worse(one: [Addition], other: [Addition]) -> Bool {
  count_new_stops(one) < count_new_stops(other)
    or (count_new_stops(one) == count_new_stops(other) and stops_in(one) <= stops_in(other))
}

// Whether the route gets past `count` stops, and its other fields are true of its additions.
spec fn is_sound(day: Day, route: Route, count: Int) -> Bool {
  route.additions.size == count
    and saves_all_so_far(day, route.additions)
    and route.levels == levels_after(day, route.additions)
    and route.new_stops == count_new_stops(route.additions)
    and route.stops_before == stops_in(route.additions)
    and every at, addition in route.additions {
      addition == fullest(day, at, may_stop: addition.is_new_stop)
    }
}

// Whether the route leaves her as much as the same part of a rival plan does, and ranks no lower.
spec fn keeps_up(day: Day, route: Route, rival: [Addition]) -> Bool {
  are_allowed(day, rival)
    and has_as_much(route.levels, levels_after(day, rival))
    and stops_no_worse(route.additions, rival)
}

// Takes `route` past the stop at `position`, unless that would skip a dog within reach.
fn extended(day: Day, route: Route, position: Size, is_stopping: Bool, is_out: Bool) -> Route? {
  proved require position < day.stops.size and is_sound(day, route, position)
  proved require is_out == is_out_of_reach(day, position)
  claim if result is some(next) { is_sound(day, next, position + 1) }
  claim every rival: List<Addition> {
    if would_do(day, rival)
        and rival[position].is_new_stop == is_stopping
        and keeps_up(day, route, rival[..position]) {
      result is some(next) and keeps_up(day, next, rival[..position + 1])
    }
  }

  addition = fullest(day, position, may_stop: is_stopping)
  if addition.is_new_stop != is_stopping { return none }
  made = visit_with(day, position, route.levels, addition)
  prove every rival: List<Addition> {
    if would_do(day, rival)
        and rival[position].is_new_stop == is_stopping
        and keeps_up(day, route, rival[..position]) {
      (is_out or not made.is_skipped)
        and has_as_much(made.leaving, levels_after(day, rival[..position + 1]))
    }
  } by {
    stays_ahead(day, route.additions, addition, rival)
  }

  if made.is_skipped and not is_out { return none }
  Route {
    new_stops: route.new_stops + if is_stopping { 1 } else { 0 },
    additions: route.additions + [addition],
    levels: made.leaving,
    stops_before: route.stops_before + [is_stopping],
  }
}

// With as much in hand as a rival, and as much added at the next stop, we have as much after it.
proof fn stays_ahead(day: Day, ours: [Addition], addition: Addition, rival: [Addition]) {
  require saves_all_so_far(day, ours) and would_do(day, rival) and ours.size < rival.size
  require is_allowed(day, ours.size, addition) and is_at_most(rival[ours.size], addition)
  require has_as_much(levels_after(day, ours), levels_after(day, rival[..ours.size]))

  spec made = visit_with(day, ours.size, levels_after(day, ours), addition)
  claim made.is_skipped == is_out_of_reach(day, ours.size)
  claim has_as_much(made.leaving, levels_after(day, rival[..ours.size + 1]))

  position = ours.size
  saves_no_others(day, ours, position)
  more_is_no_worse(
    day,
    position,
    levels_after(day, rival[..position]),
    rival[position],
    levels_after(day, ours),
    addition,
  )
  more_is_no_worse(
    day,
    position,
    levels_after(day, ours),
    addition,
    most_after(day, position),
    fullest(day, position),
  )
}

fn ranks_no_lower(one: Route, other: Route) -> Bool {
  (one.new_stops, one.stops_before) <= (other.new_stops, other.stops_before)
}

// A route can't win if one that ranks ahead of it has as much of everything. The rest are returned
// with the best first.
fn contenders(routes: [Route]) -> List<Route> {
  claim every route in result { routes.has(route) and ranks_no_lower(result[0], route) }
  claim every route in routes {
    any ahead in result {
      has_as_much(ahead.levels, route.levels) and ranks_no_lower(ahead, route)
    }
  }

  var ranked: List<Route> = copy routes
  ranked.sort_with((one, other) => not ranks_no_lower(other, one))
  prove every later in 0..ranked.size {
    every earlier in 0..=later { ranks_no_lower(ranked[earlier], ranked[later]) }
  }

  var kept = List<Route>()
  for at, route in ranked {
    invariant every ahead in kept { ranked[..at].has(ahead) }
    invariant every done in ranked[..at] {
      any ahead in kept {
        has_as_much(ahead.levels, done.levels) and ranks_no_lower(ahead, done)
      }
    }

    if not kept.any(ahead => has_as_much(ahead.levels, route.levels)) { kept.push(route) }
  }

  kept
}

// Whether these routes are sound, and one of them keeps up with any plan that would do.
spec fn has_a_winner(day: Day, routes: [Route], count: Int) -> Bool {
  0 <= count <= day.stops.size
    and (every route in routes { is_sound(day, route, count) })
    and every rival: List<Addition> {
      if would_do(day, rival) {
        any route in routes { keeps_up(day, route, rival[..count]) }
      }
    }
}

// The routes that are still in the running after the stop at `position`.
fn advanced(day: Day, routes: [Route], position: Size, is_out: Bool) -> List<Route> {
  proved require position < day.stops.size and has_a_winner(day, routes, position)
  proved require is_out == is_out_of_reach(day, position)
  claim has_a_winner(day, result, position + 1)
  claim every route in result { ranks_no_lower(result[0], route) }

  var longer = List<Route>()
  for at, route in routes {
    invariant every next in longer { is_sound(day, next, position + 1) }
    invariant every rival: List<Addition> {
      every done in 0..at {
        if would_do(day, rival) and keeps_up(day, routes[done], rival[..position]) {
          any next in longer { keeps_up(day, next, rival[..position + 1]) }
        }
      }
    }

    if extended(day, route, position, false, is_out) is some(next) { longer.push(next) }
    if extended(day, route, position, true, is_out) is some(next) { longer.push(next) }
  }

  kept = contenders(longer)
  prove every rival: List<Addition> {
    if would_do(day, rival) {
      any route in kept { keeps_up(day, route, rival[..position + 1]) }
    }
  } by {
    one_still_keeps_up(day, longer, kept, rival[..position + 1])
  }

  kept
}

// If a route that kept up with a rival is dropped, the one that it lost to keeps up.
proof fn one_still_keeps_up(day: Day, routes: [Route], kept: [Route], rival: [Addition]) {
  require every route in routes { is_sound(day, route, rival.size) }
  require every route in kept { is_sound(day, route, rival.size) }
  require every route in routes {
    any ahead in kept {
      has_as_much(ahead.levels, route.levels) and ranks_no_lower(ahead, route)
    }
  }

  require any route in routes { keeps_up(day, route, rival) }
  claim any route in kept { keeps_up(day, route, rival) }
}

// The fewest new stops, each as late as it can be, and plugged in for as long as it can be.
pub fn best_stops(day: Day, out_of_reach: [Bool]) -> List<Addition> {
  proved require tells_the_reach(day, out_of_reach)
  claim would_do(day, result)
  claim every at, addition in result {
    addition == fullest(day, at, may_stop: addition.is_new_stop)
  }

  claim every rival: List<Addition> {
    if would_do(day, rival) { stops_no_worse(result, rival) }
  }

  var routes: List<Route> = [Route { levels: at_departure(day.rates) }]
  for position, is_out in out_of_reach {
    invariant has_a_winner(day, routes, position)
    invariant every route in routes { ranks_no_lower(routes[0], route) }

    routes = advanced(day, routes, position, is_out)
  }

  prove every rival: List<Addition> {
    if would_do(day, rival) {
      routes.size > 0 and stops_no_worse(routes[0].additions, rival)
    }
  } by {
    prove rival[..day.stops.size] == rival
    prove any route in routes { stops_no_worse(route.additions, rival) }
    prove every route in routes { stops_no_worse(routes[0].additions, route.additions) }
  }

  routes[0].additions
}
