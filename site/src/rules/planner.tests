import random
import ./day { sample_day }
import ./helpers { sample_with }
import ./positions { positions_of }
import ./rates { Rate }
import ./stops { Coat, Dirt, Dog, DogSize, Refill }

// A slow planner, written from README.md. It edits real days and reads their forecasts, and shares
// nothing with the search. Each of its changes is some minutes at one of today's stops.
data Change { position: Size, minutes: Int }

fn changed_by(day: Day, changes: [Change]) -> Day {
  var changed = copy day
  for change in changes {
    stop = day.stops[change.position]
    if stop.purpose is :refill(service) {
      changed.set_plugged_in(stop.id, service.plugged_in + 10 * change.minutes)
    } else {
      id = changed.add_refill(changed.position_of(stop.id) else panic("a dog has gone"))
      changed.set_plugged_in(id, 10 * change.minutes)
    }
  }

  changed
}

// Their positions in today's round.
fn safe_dogs(day: Day, changes: [Change]) -> List<Size> {
  forecast(changed_by(day, changes))
    .filter(made => made.stop.is_dog() and not made.is_skipped)
    .filter_map(made => day.position_of(made.stop.id))
}

fn first_unsafe(day: Day, changes: [Change], dogs: [Size]) -> Size? {
  safe = safe_dogs(day, changes)
  dogs.first_where(dog => not safe.has(dog))
}

// Every choice of new stops, with each stop plugged in for as long as it can be. The last has all.
fn every_choice(day: Day) -> List<List<Change>> {
  var choices: List<List<Change>> = [[]]
  for position, stop in day.stops {
    match stop.purpose {
      :refill(service) => {
        longest = Change { position, minutes: (1800 - service.plugged_in) / 10 }
        for edit choice in choices { choice.push(longest) }
      }
      :dog(dog) if position > 0 and day.stops[position - 1].is_dog() and not dog.no_stop_before => {
        choices += choices.map(choice => choice + [Change { position, minutes: 180 }])
      }
      :dog(_) => {}
    }
  }

  choices
}

fn slow_plan(day: Day, within_reach: [Size]) -> List<Change> {
  working = every_choice(day).filter(choice => first_unsafe(day, choice, within_reach) is none)
  best = working.min_by(choice => (choice.size, choice.map(change => -change.position)))
  var changes = copy (best else panic("no choice works"))
  for i in 0..changes.size {
    changes[i].minutes = 0
    while first_unsafe(day, changes, within_reach) is not none { changes[i].minutes += 1 }
  }

  changes.filter(change => change.minutes > 0 or day.stops[change.position].is_dog())
}

// Up to nine stops, with marks and refills of every kind, in a van that's usually too small.
fn hard_day(seed: u64) -> Day {
  var picks = random.new(seed), day = sample_day()
  day.clear_round()
  ranges: List<(Rate, Int, Int)> = [
    (:fresh_tank, 600, 3000),
    (:waste_tank, 600, 3000),
    (:battery, 1500, 5000),
    (:battery_start, 40, 100),
    (:alternator, 0, 900),
    (:mains, 0, if picks.below(2) == 0 { 400 } else { 3000 }),
  ]
  for (rate, low, high) in ranges { day.set_rate(rate, low + picks.below(high - low + 1)) }
  for position in 0..2 + picks.below(8) {
    dog = Dog {
      name: "Fern",
      size: DogSize.all[picks.below(4)],
      coat: Coat.all[picks.below(5)],
      dirt: Dirt.all[picks.below(3)],
      no_stop_before: picks.below(6) == 0,
    }

    service = Refill {
      fills_fresh: picks.below(3) > 0,
      empties_waste: picks.below(3) > 0,
      plugged_in: [0, 55, 1703, 1795, 1800][picks.below(5)],
    }

    _ = day.add(
      position,
      picks.below(300),
      if picks.below(6) == 0 { :refill(service) } else { :dog(dog) },
    )
  }

  day
}

const seeds = 1000

test "every part of a plan agrees with a planner that tries every choice" {
  set_time_limit(120s)
  day = hard_day(u64(each(0..seeds)))
  safe_now = safe_dogs(day, [])
  within_reach = safe_dogs(day, every_choice(day).last() else panic("there's no choice"))
  out_of_reach = positions_of(dogs_out_of_reach(day))
  for position, stop in day.stops {
    expect out_of_reach.has(position) == (stop.is_dog() and not within_reach.has(position))
  }

  found = plan_stops(day)
  expect (found is not none) == (within_reach.size > safe_now.size)
  plan = found else return
  changes = slow_plan(day, within_reach)
  expect plan.lines.map(it => Change { position: it.position, minutes: it.addition.minutes })
    == changes
  expect plan.after == changed_by(day, changes) and safe_dogs(day, changes) == within_reach
  expect plan.safe_dogs == within_reach.size and plan.minutes() == changes.sum(it => it.minutes)
  expect plan.lost == safe_now.filter(dog => not within_reach.has(dog))
  for line in plan.lines {
    others = changes.filter(change => change.position != line.position)
    expect line.needed_for == first_unsafe(day, others, within_reach)
    expect line.addition.is_new_stop == day.stops[line.position].is_dog()
  }
}

test "those days include each kind of plan" {
  plans = List.filled_by(seeds, seed => hard_day(u64(seed))).filter_map(day => plan_stops(day))
  expect 300 <= plans.size <= 900
  expect plans.any(plan => plan.lines.size >= 4) and plans.any(plan => not plan.lost.is_empty())
  expect plans.any(plan => plan.lines.any(line => not line.addition.is_new_stop))
  expect plans.any(plan => plan.lines.any(line => line.addition.minutes == 180))
}

test "a plan does nothing to a day that has since changed" {
  plan = plan_stops(sample_day()) else panic("the sample has a plan")
  var day = sample_with([(:flow, 36)])
  plan.carry_out(edit day)
  expect day == sample_with([(:flow, 36)])
}

test "an empty round, a lone dog and a round that works have no plan" {
  var day = sample_with([(:flow, each(20, 120))])
  for id in 2..=6 { day.remove(id) }
  expect plan_stops(day) is none
  day.clear_round()
  expect plan_stops(day) is none and plan_stops(sample_with([(:flow, 20)])) is none
}
