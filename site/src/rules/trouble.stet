// Finds where a skipped dog's groom would go wrong.
import ./day { Day }
import ./forecast { forecast }
import ./levels { Levels, Resource }
import ./rates { Rates }
import ./steps { Step, all_steps, shows, steps_through }
import ./visits { Check, Visit, check, keeps_reserve }

// Unless it `runs_out`, the resource would last, but only by using some of the reserve.
pub data Trouble { step: Step, resource: Resource, runs_out: Bool }

spec fn is_what_if_for(step: Step, stop_id: Int) -> Bool {
  step.visit is some(made)
    and made.stop.id == stop_id
    and made.is_skipped
    and step.phase is :wash | :rinse | :dry
}

spec fn has_run_out(rates: Rates, levels: Levels) -> Bool {
  levels.fresh < 0 or levels.waste > rates.get(:waste_tank) or levels.battery < 0
}

// Whether that resource really is as short at that step as the trouble says.
spec fn is_real(rates: Rates, trouble: Trouble) -> Bool {
  after = trouble.step.after
  left = match trouble.resource {
    :fresh => after.fresh
    :waste => rates.get(:waste_tank) - after.waste
    :battery => after.battery
  }

  left < rates.get(trouble.resource.reserve) and trouble.runs_out == (left < 0)
}

// Running out matters more than using the reserve, so it's reported even if it comes later.
pub fn trouble_at(rates: Rates, steps: [Step], stop_id: Int) -> Trouble? {
  claim (result is none) == every step in steps {
    if is_what_if_for(step, stop_id) { keeps_reserve(rates, step.after) }
  }

  claim if result is some(trouble) {
    steps.has(trouble.step) and is_what_if_for(trouble.step, stop_id) and is_real(rates, trouble)
  }

  // She's never told that a dog would only use her reserve, if anything would run out.
  claim if result is some(trouble) and not trouble.runs_out {
    every step in steps {
      not (is_what_if_for(step, stop_id) and has_run_out(rates, step.after))
    }
  }

  var troubles = List<Trouble>()
  for at, step in steps {
    invariant every it in troubles {
      steps.has(it.step) and is_what_if_for(it.step, stop_id) and is_real(rates, it)
    }

    invariant if troubles.is_empty() {
      every i in 0..at {
        if is_what_if_for(steps[i], stop_id) { keeps_reserve(rates, steps[i].after) }
      }
    }

    invariant if every it in troubles { not it.runs_out } {
      every i in 0..at {
        not (is_what_if_for(steps[i], stop_id) and has_run_out(rates, steps[i].after))
      }
    }

    if not step.is_what_if() or step.point().stop_id != stop_id { continue }

    // A drive uses nothing, so it isn't to blame if she arrives inside a reserve.
    if step.phase == :drive { continue }
    troubles.append(troubles_after(rates, step))
  }

  troubles.first_where(trouble => trouble.runs_out) else troubles.first()
}

fn troubles_after(rates: Rates, step: Step) -> List<Trouble> {
  claim every trouble in result { trouble.step == step and is_real(rates, trouble) }
  claim result.is_empty() == keeps_reserve(rates, step.after)
  claim result.any(trouble => trouble.runs_out) == has_run_out(rates, step.after)

  var troubles = List<Trouble>()
  for resource in Resource.all {
    left = step.after.available(rates, resource)
    if left < rates.get(resource.reserve) {
      troubles.push(Trouble { step, resource, runs_out: left < 0 })
    }
  }

  troubles
}

// A card takes its color from the trouble, and its words from the verdict. They always agree.
pub proof fn trouble_is_found_just_for_a_skipped_dog(day: Day, position: Size) {
  require position < day.stops.size
  claim if forecast(day) returns visits
      and all_steps(day) returns steps
      and trouble_at(day.rates, steps, day.stops[position].id) returns found {
    (found is not none) == visits[position].is_skipped
      and if found is some(trouble) { trouble.step.visit == visits[position] }
  }

  // A skipped dog's blow-dry, which is its fourth step, ends inside a reserve.
  prove if forecast(day) returns visits
      and all_steps(day) returns steps
      and visits[position].is_skipped {
    first = steps_through(visits[..position])
    shows(day.rates, visits[position], steps, first)
      and is_what_if_for(steps[first + 3], day.stops[position].id)
      and not keeps_reserve(day.rates, steps[first + 3].after)
  }
}

// The trouble with the first dog that she couldn't finish.
pub fn first_trouble(day: Day) -> Trouble? {
  // With none, she's told that she can finish every dog.
  claim if forecast(day) returns visits {
    (result is none) == every made in visits { not made.is_skipped }
  }

  claim if forecast(day) returns visits and result is some(trouble) {
    trouble.step.visit == visits.first_where(made => made.is_skipped)
      and is_real(day.rates, trouble)
  }

  position = try forecast(day).find_where(made => made.is_skipped)
  proof trouble_is_found_just_for_a_skipped_dog(day, position)
  trouble_at(day.rates, all_steps(day), day.stops[position].id)
}

// The three checks behind a dog's verdict. A refill stop has none.
pub fn checks(rates: Rates, visit: Visit) -> List<Check> {
  :dog(dog) = visit.stop.purpose else return []
  Resource.all.map(resource => check(rates, visit.arriving, dog, resource))
}
