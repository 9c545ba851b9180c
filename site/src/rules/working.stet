// Explains one gauge's reading at one step. The first equation gives the reading, and those after
// it give each figure that was used on the way, down to her own assumptions.
import ./equations { Equation, Formula, Operator, Term, rate_term }
import ./levels { Resource }
import ./rates { Rate, Rates }
import ./steps { Phase, Step, grooming_changes }
import ./stops { Dog, Refill, Wait }
import ./usage
import ./visits { Visit }

pub fn working(rates: Rates, step: Step, resource: Resource) -> List<Equation> {
  sheet = Sheet { rates, step, resource }
  visit = step.visit else return sheet.departure()
  if step.phase == :drive { return sheet.drive(visit.stop.drive) }

  match visit.stop.purpose {
    :refill(service) => sheet.refill(service)
    :dog(dog) if step.phase == :skip => sheet.skip(visit, dog)
    :dog(dog) if step.phase == :dry => sheet.dry(dog)
    :dog(dog) => sheet.spray(dog)
  }
}

// What's being explained.
data Sheet { rates: Rates, step: Step, resource: Resource }

const an_hour = Term { label: "In an hour", unit: :minutes, amount: 600 }

fn Sheet.rate(self, rate: Rate) -> Term { rate_term(@rates, rate) }

fn Sheet.before(self) -> Term {
  amount = @step.before().get(@resource)
  Term { label: "Before this step", unit: @resource.unit, amount, source: :step_before }
}

fn Sheet.reading(self, take formula: Formula) -> Equation {
  formula.gives("{@resource.label} gauge", @resource.unit, @step.after.get(@resource))
}

fn Sheet.unchanged(self) -> List<Equation> { [@reading(Formula(@before()))] }

// The first of the `reasons` gives the size of the change.
fn Sheet.changed(self, operator: Operator, take reasons: List<Equation>) -> List<Equation> {
  [@reading(Formula(@before()).then(operator, reasons[0].answer))] + reasons
}

fn Sheet.departure(self) -> List<Equation> {
  share = Formula(@rate(@resource.capacity)).then(:times, @rate(@resource.start))
  [@reading(share).rounded(if @resource == :waste { :up } else { :down })]
}

fn Sheet.drive(self, time: Wait) -> List<Equation> {
  if @resource != :battery { return @unchanged() }
  @charging(:alternator, Term {
    label: "Drive here",
    unit: :minutes,
    amount: time,
    source: :drive_time,
  })
}

fn Sheet.refill(self, service: Refill) -> List<Equation> {
  change = @step.change.get(@resource)
  match @resource {
    :fresh if service.fills_fresh => {
      space = Formula(@rate(:fresh_tank)).then(:minus, @before())
      @changed(:plus, [space.gives("Water taken on", :litres, change)])
    }
    :waste if service.empties_waste =>
      @changed(:minus, [Formula(@before()).gives("Waste emptied", :litres, -change)])
    :battery => {
      time = Term {
        label: "Plugged in",
        unit: :minutes,
        amount: service.plugged_in,
        source: :plug_time,
      }

      @charging(:mains, time)
    }
    else => @unchanged()
  }
}

fn Sheet.running(self, power: Rate, time: Term) -> Formula {
  Formula(@rate(power)).then(:times, time).then(:over, an_hour)
}

fn Sheet.charging(self, power: Rate, time: Term) -> List<Equation> {
  energy = usage.energy_offered(@rates, power, time.amount)
  offered = @running(power, time).gives("Charge on offer", :watt_hours, energy).rounded(:down)

  space = @rates.get(:battery) - @before().amount
  room = Formula(@rate(:battery)).then(:minus, @before()).gives("Room for it", :watt_hours, space)

  taken = Formula(offered.answer).then(:up_to, room.answer)
  @changed(:plus, [taken.gives("Charge gained", :watt_hours, @step.change.battery), offered, room])
}

fn Sheet.spray(self, dog: Dog) -> List<Equation> {
  (time, timing) = if @step.phase == :rinse { @rinse_time(dog) } else { @wash_time(dog) }
  litres = -@step.change.fresh
  flowing = Formula(time).then(:times, @rate(:flow))
  water = flowing.gives("{@step.phase.label} water", :litres, litres).rounded(:up)

  match @resource {
    :fresh => @changed(:minus, [water, timing])
    :waste => {
      share = Formula(water.answer).then(:times, @rate(:drained))
      drained = share.gives("Down the drain", :litres, @step.change.waste).rounded(:up)
      @changed(:plus, [drained, water, timing])
    }
    :battery => @changed(:minus, @spray_energy(time, water.answer) + [water, timing])
  }
}

fn Sheet.spray_energy(self, time: Term, water: Term) -> List<Equation> {
  // The time's slider comes further down, with the water.
  pumping = @running(:pump, Term { ..time, source: :worked_out })
  to_pump = usage.energy_used(@rates, :pump, time.amount)
  pump = pumping.gives("Pump", :watt_hours, to_pump).rounded(:up)

  heating = Formula(water).then(:times, @rate(:heater))
  to_heat = usage.heating_energy(@rates, water.amount)
  heater = heating.gives("Heater", :watt_hours, to_heat).rounded(:up)

  both = Formula(pump.answer).then(:plus, heater.answer)
  [both.gives("Charge used", :watt_hours, -@step.change.battery), pump, heater]
}

fn Sheet.scaled_for(self, dog: Dog, usual: Rate) -> Formula {
  Formula(@rate(usual)).then(:times, @rate(dog.size.factor)).then(:times, @rate(dog.dirt.factor))
}

fn Sheet.wash_time(self, dog: Dog) -> (Term, Equation) {
  scaled = @scaled_for(dog, dog.coat.wash)
  timing = scaled.gives("Wash time", :minutes, usage.wash_time(@rates, dog)).rounded(:up)
  (timing.answer, timing)
}

// Her usual figure is still shown when a dog has its own, so that she can see that it's untouched.
fn Sheet.rinse_time(self, dog: Dog) -> (Term, Equation) {
  usual_label = if dog.own_rinse is none { "Rinse time" } else { "Usual time, unused" }
  time = Term {
    label: "Rinse time",
    unit: :minutes,
    amount: usage.rinse_time(@rates, dog),
    source: :rinse_time,
  }

  usual = usage.usual_rinse_time(@rates, dog)
  (time, @scaled_for(dog, dog.coat.rinse).gives(usual_label, :minutes, usual).rounded(:up))
}

fn Sheet.dry(self, dog: Dog) -> List<Equation> {
  if @resource != :battery { return @unchanged() }
  scaled = Formula(@rate(dog.coat.dry)).then(:times, @rate(dog.size.factor))
  timing = scaled.gives("Blow-dry time", :minutes, usage.dry_time(@rates, dog)).rounded(:up)
  used = @running(:dryer, timing.answer).gives("Charge used", :watt_hours, -@step.change.battery)
  @changed(:minus, [used.rounded(:up), timing])
}

fn Sheet.skip(self, visit: Visit, dog: Dog) -> List<Equation> {
  drive = (Phase.drive, usage.drive(@rates, visit.setting_off, visit.stop.drive))
  var formula = Formula(@before())
  for (phase, change) in [drive] + grooming_changes(@rates, dog) {
    amount = change.get(@resource)
    if amount == 0 { continue }
    term = Term {
      label: "{phase.label} not done",
      unit: @resource.unit,
      amount: amount.abs(),
      source: :step_of_this_stop(phase),
    }

    formula = formula.then(if amount < 0 { :plus } else { :minus }, term)
  }

  [@reading(formula)]
}
