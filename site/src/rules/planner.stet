// A plan of her stops for the whole day, and what she's told about it.
//
// The planner is five files. Read `plan_stops` here first, and then the others in this order, in
// which each builds on those before it:
//
//   additions.stet   What a plan may add at each stop. The most that it may add is the `fullest`.
//   reach.stet       Which dogs would be safe with the fullest additions. A plan saves just those.
//   routes.stet      Where the new stops go, with every stop still at its fullest.
//   search.stet      Takes those stops, and cuts each down to the fewest minutes.
//
// This file turns the additions that are left into the changed day, and the lines that she reads.
import ./additions {
  Addition, are_allowed, day_with, forecast_agrees, has_just, moved, skipped_with, skips,
}
import ./day { Day }
import ./forecast { count_safe, forecast }
import ./positions { find_lost }
import ./reach { dogs_out_of_reach, is_out_of_reach, saves_no_others, tells_the_reach, would_do }
import ./search { best_additions, is_best }

// A stop that a plan adds or lengthens, and the dog that it's needed for.
pub data Line { key position: Size, addition: Addition, needed_for: Size }

// A plan turns the day `before` into the day `after`, and all of its positions are in `before`.
// `lost` has the dogs that are safe now and wouldn't be.
pub data Plan { before: Day, after: Day, lines: List<Line>, safe_dogs: Size, lost: List<Size> }

// Whether `dog` is the first within reach that would be skipped without the addition at `position`.
spec fn is_needed_for(day: Day, additions: [Addition], position: Int, dog: Int) -> Bool {
  require are_allowed(day, additions) and 0 <= position < additions.size

  without = additions[..position] + [Addition {}] + additions[position + 1..]
  0 <= dog < additions.size and every at in 0..=dog {
    (skips(day, without, at) and not is_out_of_reach(day, at)) == (at == dog)
  }
}

fn needed_for(day: Day, additions: [Addition], position: Size, out_of_reach: [Bool]) -> Size {
  proved require would_do(day, additions)
    and position < additions.size
    and tells_the_reach(day, out_of_reach)
  claim is_needed_for(day, additions, position, result)

  without = additions[..position] + [Addition {}] + additions[position + 1..]
  for at, is_skipped in skipped_with(day, without) {
    if is_skipped and not out_of_reach[at] { return at }
  }

  panic("a plan has a line that no dog needs")
}

// Whether there's a line for each addition that does anything, in round order, and no other line.
spec fn are_listed(day: Day, additions: [Addition], lines: [Line]) -> Bool {
  are_allowed(day, additions)
    and (every i in 1..lines.size { lines[i - 1].position < lines[i].position })
    and (every line in lines {
      line.position < additions.size
        and line.addition == additions[line.position]
        and line.addition != Addition {}
        and is_needed_for(day, additions, line.position, line.needed_for)
    })
    and every position, addition in additions {
      addition == Addition {} or any line in lines { line.position == position }
    }
}

fn lines_of(day: Day, additions: [Addition], out_of_reach: [Bool]) -> List<Line> {
  proved require would_do(day, additions) and tells_the_reach(day, out_of_reach)
  claim are_listed(day, additions, result)

  var lines = List<Line>()
  for position, addition in additions {
    if addition == Addition {} { continue }
    lines.push(Line {
      position,
      addition,
      needed_for: needed_for(day, additions, position, out_of_reach),
    })
  }

  lines
}

pub fn plan_stops(day: Day) -> Plan? {
  // There's a plan only if more dogs are within reach than are safe now. A refill stop is never
  // skipped, so that's when fewer dogs are out of reach than are skipped now.
  claim if forecast(day) returns now and dogs_out_of_reach(day) returns out_of_reach {
    (result is not none) == (out_of_reach.count(it => it) < now.count(made => made.is_skipped))
  }

  // It's the plan that the three rules choose, and it changes nothing but what it lists.
  claim if result is some(plan) and best_additions(day) returns additions {
    plan.before == day
      and is_best(day, additions)
      and are_listed(day, additions, plan.lines)
      and has_just(day, additions, plan.after)
  }

  // It comes true: once it's used, exactly the dogs within reach are safe.
  claim if result is some(plan)
      and best_additions(day) returns additions
      and forecast(plan.after) returns visits {
    plan.safe_dogs == count_safe(visits) and every position in 0..day.stops.size {
      visits[moved(additions, position)].is_skipped == is_out_of_reach(day, position)
    }
  }

  // No dog loses its turn without a warning, and there's no warning about any other.
  claim if result is some(plan) and forecast(day) returns now {
    (every position in plan.lost { position < now.size }) and every position, made in now {
      plan.lost.has(position) == (not made.is_skipped and is_out_of_reach(day, position))
    }
  }

  now = forecast(day)
  out_of_reach = dogs_out_of_reach(day)
  if out_of_reach.count(it => it) >= now.count(made => made.is_skipped) { return none }

  additions = best_additions(day)
  after = day_with(day, additions)
  proof saves_no_others(day, additions, additions.size)
  proof forecast_agrees(day, additions, after, additions.size)
  Plan {
    before: day,
    after,
    lines: lines_of(day, additions, out_of_reach),
    safe_dogs: count_safe(forecast(after)),
    lost: find_lost(now, out_of_reach),
  }
}

pub fn Plan.minutes(self) -> Int { @lines.sum(line => Int(line.addition.minutes)) }

// A plan is only ever used on the day that it was made for.
pub fn Plan.carry_out(self, edit day: Day) {
  claim day == if old day == @before { @after } else { old day }

  if day == @before { day = @after }
}
