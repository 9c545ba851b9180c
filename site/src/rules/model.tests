// A plain model of a day, written from README.md. The claims and the code read the same tables of
// coats, sizes and resources, so a slip in a table would be in both. This shares none of them, and
// calls none of the rules.
import random
import ./day { Day }
import ./helpers { varied_day }
import ./rates { Rate }
import ./steps { all_steps }
import ./stops { Coat, Dirt, Dog, DogSize, Purpose, Wait }
import ./trouble { trouble_at }

// `ledger` has a line for each step, and `verdicts` one for each dog.
type Model {
  day: Day,
  fresh: Int = 0,
  waste: Int = 0,
  battery: Int = 0,
  ledger: List<Text> = [],
  verdicts: List<Text> = [],
}

fn Model.rate(self, name: Str) -> Int {
  @day.rates.get(Rate.from_name(name) else panic("there's no such rate"))
}

fn Model.note(edit self, step: Str) { @ledger.push("{step} {@fresh} {@waste} {@battery}") }

fn Model.charge(edit self, charger: Str, time: Int) {
  @battery = min(@rate("battery"), @battery + @rate(charger) * time / 600)
}

fn Model.do_step(edit self, dog: Dog, step: Str) {
  sized = @rate("{dog.coat.name}_{step}") * @rate(dog.size.name)
  if step == "dry" {
    @battery -= (sized.ceil_div(100) * @rate("dryer")).ceil_div(600)
    return
  }

  usual = (sized * @rate(dog.dirt.name)).ceil_div(10_000)
  time = if step == "rinse" and dog.own_rinse is some(own) { Int(own) } else { usual }
  water = (time * @rate("flow")).ceil_div(10)
  @fresh -= water
  @waste += (water * @rate("drained")).ceil_div(100)
  @battery -= (time * @rate("pump")).ceil_div(600) + (water * @rate("heater")).ceil_div(10)
}

// Tries the groom. If any step ends inside a reserve, the levels go back to before the drive.
fn Model.groom(edit self, dog: Dog, before_the_drive: (Int, Int, Int)) {
  var out = List<Text>(), low = List<Text>()
  for step in ["wash", "rinse", "dry"] {
    @do_step(dog, step)
    @note(step)
    room = @rate("waste_tank") - @waste
    for (resource, left) in [("fresh", @fresh), ("waste", room), ("battery", @battery)] {
      if left < 0 { out.push("out of {resource} at {step}") }
      if left < @rate("{resource}_reserve") { low.push("low on {resource} at {step}") }
    }
  }

  mishaps = out + low
  @verdicts.push(mishaps.first() else "safe")
  if not mishaps.is_empty() {
    (@fresh, @waste, @battery) = before_the_drive
    @note("skip")
  }
}

fn model_of(day: Day) -> Model {
  var van = Model { day }
  van.fresh = van.rate("fresh_tank") * van.rate("fresh_start") / 100
  van.waste = (van.rate("waste_tank") * van.rate("waste_start")).ceil_div(100)
  van.battery = van.rate("battery") * van.rate("battery_start") / 100
  van.note("departure")
  for stop in day.stops {
    before_the_drive = (van.fresh, van.waste, van.battery)
    van.charge("alternator", stop.drive)
    van.note("drive")
    match stop.purpose {
      :dog(dog) => van.groom(dog, before_the_drive)
      :refill(service) => {
        if service.fills_fresh { van.fresh = van.rate("fresh_tank") }
        if service.empties_waste { van.waste = 0 }
        van.charge("mains", service.plugged_in)
        van.note("refill")
      }
    }
  }

  van
}

fn ledger_of(day: Day) -> List<Text> {
  all_steps(day).map(it => "{it.phase.name} {it.after.fresh} {it.after.waste} {it.after.battery}")
}

fn verdicts_of(day: Day) -> List<Text> {
  steps = all_steps(day)
  day.stops.filter(stop => stop.is_dog()).map(stop => {
    trouble = trouble_at(day.rates, steps, stop.id) else return "safe"
    kind = if trouble.runs_out { "out of" } else { "low on" }
    "{kind} {trouble.resource.name} at {trouble.step.phase.name}"
  })
}

test "every reading and verdict agrees with a plain model" (
  rates: List<(Rate, u16)>,
  stops: List<(u8, Wait, Purpose)>,
) {
  day = varied_day(rates, stops)
  model = model_of(day)
  expect ledger_of(day) == model.ledger
  expect verdicts_of(day) == model.verdicts
}

test "every kind of dog agrees with the model, when every rate is varied" (seed: u64) {
  var picks = random.new(seed)
  rates = Rate.all.map(rate => (rate, u16(picks.below(65_536))))
  var stops = List<(u8, Wait, Purpose)>()
  for size in DogSize.all {
    for coat in Coat.all {
      for dirt in Dirt.all {
        stops.push((0, 100, :dog(Dog { name: "Fern", size, coat, dirt })))
      }
    }
  }

  day = varied_day(rates, stops)
  model = model_of(day)
  expect ledger_of(day) == model.ledger
  expect verdicts_of(day) == model.verdicts
}
