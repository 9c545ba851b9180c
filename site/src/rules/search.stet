// Finds the additions that make every dog within reach safe, and waste nothing: first where the new
// stops go, and then how few minutes each stop needs.
//
// planner.stet says how this fits in with the rest of the planner.
import ./additions { Addition, are_allowed, skipped_with, skips }
import ./day { Day }
import ./reach { dogs_out_of_reach, is_out_of_reach, more_would_do, tells_the_reach, would_do }
import ./routes { best_stops, stops_in, stops_no_worse }

// Whether `less` has the same new stops as `more`, and no more minutes at any stop.
spec fn is_shortened(less: [Addition], more: [Addition]) -> Bool {
  less.size == more.size and every at in 0..less.size {
    less[at].is_new_stop == more[at].is_new_stop and less[at].minutes <= more[at].minutes
  }
}

// Gives the stop at `position` the fewest minutes with which no dog within reach is skipped. It can
// halve the range each time, since more minutes never cost such a dog its turn.
fn shorten(day: Day, out_of_reach: [Bool], edit additions: List<Addition>, position: Size) {
  proved require tells_the_reach(day, out_of_reach)
    and would_do(day, additions)
    and position < additions.size
  claim would_do(day, additions) and is_shortened(additions, old additions)
  claim every at in 0..additions.size { at == position or additions[at] == (old additions)[at] }
  claim every rival: List<Addition> {
    if would_do(day, rival) and is_shortened(rival, old additions) {
      rival[position].minutes >= additions[position].minutes
    }
  }

  var low = 0, enough = additions[position].minutes
  while low < enough {
    invariant 0 <= low and would_do(day, additions) and is_shortened(additions, old additions)
    invariant additions[position].minutes == enough
    invariant every at in 0..additions.size {
      at == position or additions[at] == (old additions)[at]
    }

    invariant every rival: List<Addition> {
      if would_do(day, rival) and is_shortened(rival, old additions) {
        rival[position].minutes >= low
      }
    }

    middle = (low + enough) / 2
    additions[position].minutes = middle
    prove every rival: List<Addition> {
      if would_do(day, rival)
          and is_shortened(rival, old additions)
          and rival[position].minutes <= middle {
        every at in 0..additions.size { skips(day, additions, at) == is_out_of_reach(day, at) }
      }
    } by {
      more_would_do(day, rival, additions, additions.size)
    }

    if skipped_with(day, additions) == out_of_reach { enough = middle } else { low = middle + 1 }
    additions[position].minutes = enough
  }
}

// Whether `rival` has the same new stops as `ours`, and the same minutes before `position`.
pub spec fn starts_alike(rival: [Addition], ours: [Addition], position: Int) -> Bool {
  rival.size == ours.size and every at in 0..ours.size {
    rival[at].is_new_stop == ours[at].is_new_stop
      and (at >= position or rival[at].minutes == ours[at].minutes)
  }
}

// The three rules that choose a plan.
pub spec fn is_best(day: Day, ours: [Addition]) -> Bool {
  would_do(day, ours)
    and (every rival: List<Addition> {
      if would_do(day, rival) { stops_no_worse(ours, rival) }
    })
    and every rival: List<Addition> {
      every position in 0..ours.size {
        if would_do(day, rival) and starts_alike(rival, ours, position) {
          ours[position].minutes <= rival[position].minutes
        }
      }
    }
}

pub fn best_additions(day: Day) -> List<Addition> {
  claim is_best(day, result)

  out_of_reach = dogs_out_of_reach(day)
  var additions = best_stops(day, out_of_reach)
  spec at_their_fullest = additions
  for position in 0..day.stops.size {
    invariant every later in position..additions.size {
      additions[later] == at_their_fullest[later]
    }

    invariant every rival: List<Addition> {
      every done in 0..position {
        if would_do(day, rival) and starts_alike(rival, additions, done) {
          additions[done].minutes <= rival[done].minutes
        }
      }
    }

    shorten(day, out_of_reach, edit additions, position)
  }

  prove stops_in(additions) == stops_in(at_their_fullest)
  additions
}

// A minute less at any one stop leaves a dog within reach unsafe.
pub proof fn no_minute_is_spare(day: Day, ours: [Addition], position: Size, less: List<Addition>) {
  require is_best(day, ours) and position < ours.size and less.size == ours.size
  require every at in 0..ours.size { at == position or less[at] == ours[at] }
  require less[position].is_new_stop == ours[position].is_new_stop
  require less[position].minutes == ours[position].minutes - 1
  claim are_allowed(day, less)
    and any dog in 0..less.size { skips(day, less, dog) and not is_out_of_reach(day, dog) }
}
