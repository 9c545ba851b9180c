// Finds where a skipped dog's groom would go wrong.
import ./levels { Resource }
import ./rates { Rates }
import ./steps { Step }
import ./visits { Check, Visit, check }

// Unless it `runs_out`, the resource would last, but only by using some of the reserve.
pub data Trouble { step: Step, resource: Resource, runs_out: Bool }

// Running out matters more than using the reserve, so it's reported even if it comes later.
pub fn trouble_at(rates: Rates, steps: [Step], stop_id: Int) -> Trouble? {
  var troubles = List<Trouble>()
  for step in steps {
    if not step.is_what_if() or step.point().stop_id != stop_id { continue }
    for resource in Resource.all {
      left = step.after.available(rates, resource)
      if left < rates.get(resource.reserve) {
        troubles.push(Trouble { step, resource, runs_out: left < 0 })
      }
    }
  }

  troubles.first_where(trouble => trouble.runs_out) else troubles.first()
}

// The three checks behind a dog's verdict. A refill stop has none.
pub fn checks(rates: Rates, visit: Visit) -> List<Check> {
  :dog(dog) = visit.stop.purpose else return []
  Resource.all.map(resource => check(rates, visit.arriving, dog, resource))
}
