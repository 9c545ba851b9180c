// Explains a dog's verdict: what she'd have to spare of one resource, after the dog and her
// reserve.
import ./equations { Equation, Formula, Term, rate_term }
import ./levels { Levels, Resource }
import ./rates { Rates }
import ./steps { grooming_changes }
import ./stops { Dog }
import ./visits { check }

table spare_label(resource: Resource) -> Str {
  :fresh   => "Water to spare"
  :waste   => "Waste room to spare"
  :battery => "Charge to spare"
}

pub fn margin(rates: Rates, arriving: Levels, dog: Dog, resource: Resource) -> Equation {
  unit = resource.unit
  level = Term {
    label: "{resource.label} on arrival",
    unit,
    amount: arriving.get(resource),
    source: :step_of_this_stop(:drive),
  }

  var formula = if resource == :waste {
    Formula(rate_term(rates, :waste_tank)).then(:minus, level)
  } else {
    Formula(level)
  }

  for (phase, change) in grooming_changes(rates, dog) {
    amount = change.get(resource).abs()
    if amount == 0 { continue }
    used = Term { label: phase.label, unit, amount, source: :step_of_this_stop(phase) }
    formula = formula.then(:minus, used)
  }

  spare = check(rates, arriving, dog, resource).spare()
  formula.then(:minus, rate_term(rates, resource.reserve)).gives(spare_label(resource), unit, spare)
}
