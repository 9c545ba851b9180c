// The round as one list of steps. The gauges, the traces and the ledger are all drawn from it.
import ./day { Day }
import ./levels { Levels, at_departure }
import ./rates { Rates }
import ./stops { Dog, Stop }
import ./usage
import ./visits { Visit, visit, whole_groom }

pub table Phase | label: Str {
  departure     | "Start of the day"
  drive         | "Drive"
  wash          | "Wash"
  rinse         | "Rinse"
  dry           | "Blow-dry"
  skip          | "Skipped"
  refill        | "Refill"
}

// Names a step in a way that outlasts changes to the round. Only the departure has no stop.
pub data Point { stop_id: Int?, phase: Phase }

pub data Step { visit: Visit?, phase: Phase, change: Levels, after: Levels }

pub fn Step.point(self) -> Point { Point { stop_id: @visit?.stop.id, phase: @phase } }

pub fn Step.before(self) -> Levels { @after.minus(@change) }

// Whether this only shows what would happen if she started a dog that isn't safe.
pub fn Step.is_what_if(self) -> Bool {
  @phase is :wash | :rinse | :dry and (@visit?.is_skipped else false)
}

pub fn Step.title(self) -> Text {
  made = @visit else return @phase.label
  if @phase == :refill { made.stop.name() } else { "{made.stop.name()} · {@phase.label}" }
}

pub fn grooming_changes(rates: Rates, dog: Dog) -> List<(Phase, Levels)> {
  [
    (:wash, usage.wash(rates, dog)),
    (:rinse, usage.rinse(rates, dog)),
    (:dry, usage.dry(rates, dog)),
  ]
}

// A skipped dog keeps its wash, rinse and blow-dry, so that she can see where they go wrong. One
// more step then gives back all that they took.
fn steps_of(rates: Rates, setting_off: Levels, stop: Stop) -> List<Step> {
  claim result.size >= 2 and add_up(setting_off, result)

  // The steps agree with the levels that the verdicts go by.
  claim if visit(rates, setting_off, stop) returns expected {
    result[0].after == expected.arriving and result[result.size - 1].after == expected.leaving
  }

  made = visit(rates, setting_off, stop)
  var steps = List<Step>()
  add_step(edit steps, made, :drive, usage.drive(rates, setting_off, stop.drive))
  match stop.purpose {
    :refill(service) =>
      add_step(edit steps, made, :refill, usage.refill(rates, made.arriving, service))
    :dog(dog) => {
      add_step(edit steps, made, :wash, usage.wash(rates, dog))
      add_step(edit steps, made, :rinse, usage.rinse(rates, dog))
      add_step(edit steps, made, :dry, usage.dry(rates, dog))
      if made.is_skipped {
        add_step(edit steps, made, :skip, Levels {}.minus(whole_groom(rates, dog)))
      }
    }
  }

  steps
}

fn add_step(edit steps: List<Step>, made: Visit, phase: Phase, change: Levels) {
  before = steps.last()?.after else made.setting_off
  steps.push(Step { visit: made, phase, change, after: before.plus(change) })
}

// Each step's reading is the one before it plus that step's change.
spec fn add_up(start: Levels, steps: [Step]) -> Bool {
  every i in 0..steps.size {
    follows(if i == 0 { start } else { steps[i - 1].after }, steps[i])
  }
}

spec fn follows(before: Levels, step: Step) -> Bool {
  step.after.fresh == before.fresh + step.change.fresh
    and step.after.waste == before.waste + step.change.waste
    and step.after.battery == before.battery + step.change.battery
}

pub fn all_steps(day: Day) -> List<Step> {
  claim result.size >= 1 and add_up(Levels {}, result)

  start = at_departure(day.rates)
  var steps: List<Step> = [Step { visit: none, phase: :departure, change: start, after: start }]
  for stop in day.stops {
    // Each stop carries on from the last reading, so joining its steps on keeps the sum.
    invariant steps.size >= 1 and add_up(Levels {}, steps)

    steps.append(steps_of(day.rates, steps[steps.size - 1].after, stop))
  }

  steps
}
