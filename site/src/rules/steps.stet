// The round as one list of steps. The gauges, the traces and the ledger are all drawn from it.
import ./day { Day }
import ./forecast { forecast }
import ./levels { Levels, at_departure }
import ./rates { Rates }
import ./stops { Dog }
import ./usage
import ./visits { Visit, has_true_verdict, is_accounted_for, keeps_reserve, whole_groom }

pub table Phase | label: Str {
  departure     | "Start of the day"
  drive         | "Drive"
  wash          | "Wash"
  rinse         | "Rinse"
  dry           | "Blow-dry"
  skip          | "Skipped"
  refill        | "Refill"
}

// Names a step in a way that outlasts changes to the round. Only the departure has no stop.
pub data Point { stop_id: Int?, phase: Phase }

pub data Step { visit: Visit?, phase: Phase, change: Levels, after: Levels }

pub fn Step.point(self) -> Point { Point { stop_id: @visit?.stop.id, phase: @phase } }

pub fn Step.before(self) -> Levels { @after.minus(@change) }

// Whether this only shows what would happen if she went to a dog that isn't safe.
pub fn Step.is_what_if(self) -> Bool {
  @phase is :drive | :wash | :rinse | :dry and (@visit?.is_skipped else false)
}

pub fn Step.title(self) -> Text {
  made = @visit else return @phase.label
  if @phase == :refill { made.stop.name() } else { "{made.stop.name()} · {@phase.label}" }
}

pub fn grooming_changes(rates: Rates, dog: Dog) -> List<(Phase, Levels)> {
  [
    (:wash, usage.wash(rates, dog)),
    (:rinse, usage.rinse(rates, dog)),
    (:dry, usage.dry(rates, dog)),
  ]
}

// A skipped dog keeps its drive, wash, rinse and blow-dry, so that she can see where they go wrong.
// One more step then takes them all back.
fn steps_of(rates: Rates, made: Visit) -> List<Step> {
  proved require is_accounted_for(rates, made) and has_true_verdict(rates, made)
  claim result.size == step_count(made) and add_up(made.setting_off, result)
  claim shows(rates, made, result, 0)
  claim every step in result { step.visit == made }

  var steps = List<Step>()
  add_step(edit steps, made, :drive, usage.drive(rates, made.setting_off, made.stop.drive))
  match made.stop.purpose {
    :refill(service) =>
      add_step(edit steps, made, :refill, usage.refill(rates, made.arriving, service))
    :dog(dog) => {
      add_step(edit steps, made, :wash, usage.wash(rates, dog))
      add_step(edit steps, made, :rinse, usage.rinse(rates, dog))
      add_step(edit steps, made, :dry, usage.dry(rates, dog))
      if made.is_skipped {
        if_she_went = made.arriving.plus(whole_groom(rates, dog))
        add_step(edit steps, made, :skip, made.setting_off.minus(if_she_went))
      }
    }
  }

  steps
}

fn add_step(edit steps: List<Step>, made: Visit, phase: Phase, change: Levels) {
  before = steps.last()?.after else made.setting_off
  steps.push(Step { visit: made, phase, change, after: before.plus(change) })
}

// Each step's reading is the one before it plus that step's change.
spec fn add_up(start: Levels, steps: [Step]) -> Bool {
  every i in 0..steps.size {
    follows(if i == 0 { start } else { steps[i - 1].after }, steps[i])
  }
}

spec fn follows(before: Levels, step: Step) -> Bool {
  step.after.fresh == before.fresh + step.change.fresh
    and step.after.waste == before.waste + step.change.waste
    and step.after.battery == before.battery + step.change.battery
}

pub spec fn step_count(made: Visit) -> Int {
  if made.stop.purpose is :refill(_) { 2 } else if made.is_skipped { 5 } else { 4 }
}

// How many steps there are up to the end of these visits, counting the departure.
pub spec fn steps_through(visits: [Visit]) -> Int { 1 + visits.sum(step_count) }

// Whether this visit's steps begin at `first`, and agree with the levels that its verdict goes by.
pub spec fn shows(rates: Rates, made: Visit, steps: [Step], first: Int) -> Bool {
  last = first + step_count(made) - 1
  0 <= first
    and last < steps.size
    and is_step(steps[first], made, :drive)
    and steps[first].after == made.arriving
    and steps[last].after == made.leaving
    and match made.stop.purpose {
      :refill(_) => is_step(steps[last], made, :refill) and not made.is_skipped
      :dog(dog) => {
        (wash, rinse, dry) = (steps[first + 1], steps[first + 2], steps[first + 3])
        is_step(wash, made, :wash)
          and wash.change == usage.wash(rates, dog)
          and is_step(rinse, made, :rinse)
          and rinse.change == usage.rinse(rates, dog)
          and is_step(dry, made, :dry)
          and dry.change == usage.dry(rates, dog)
          and made.is_skipped != keeps_reserve(rates, dry.after)
          and (not made.is_skipped or is_step(steps[last], made, :skip))
      }
    }
}

pub spec fn is_step(step: Step, made: Visit, phase: Phase) -> Bool {
  step.visit == made and step.phase == phase
}

pub fn all_steps(day: Day) -> List<Step> {
  claim result.size >= 1 and add_up(Levels {}, result)
  claim result[0].phase == :departure and result[0].after == at_departure(day.rates)

  // The rest are the steps of each visit in the forecast, in order, and no others.
  claim if forecast(day) returns visits {
    result.size == steps_through(visits)
      and every i, made in visits { shows(day.rates, made, result, steps_through(visits[..i])) }
  }

  claim if forecast(day) returns visits {
    every step in result {
      if step.visit is some(made) { visits.has(made) }
    }
  }

  start = at_departure(day.rates)
  visits = forecast(day)
  var steps: List<Step> = [Step { visit: none, phase: :departure, change: start, after: start }]
  for at, made in visits {
    // Each stop carries on from the last reading, so joining its steps on keeps the sum.
    invariant steps.size >= 1 and add_up(Levels {}, steps)
    invariant steps[steps.size - 1].after == if at == 0 { start } else { visits[at - 1].leaving }
    invariant steps.size == steps_through(visits[..at])
    invariant every i in 0..at {
      shows(day.rates, visits[i], steps, steps_through(visits[..i]))
    }

    steps.append(steps_of(day.rates, made))
  }

  steps
}
