// Tries a refill stop in each gap between two dogs.
import ./day { Day }
import ./forecast { count_safe, forecast_with_refill }

// `clear_run` is how many stops would come before the first dog that's skipped.
pub data Trial { key position: Size, safe_dogs: Size, clear_run: Size }

pub fn trials(day: Day) -> List<Trial> {
  var tried = List<Trial>()
  for position in 1..day.stops.size {
    if not day.stops[position - 1].is_dog() or not day.stops[position].is_dog() { continue }
    visits = forecast_with_refill(day, position)
    clear_run = visits.find_where(visit => visit.is_skipped) else visits.size
    tried.push(Trial { position, safe_dogs: count_safe(visits), clear_run })
  }

  tried
}

// The trial that makes the most dogs safe, if any beats `safe_now`. A tie goes to the one that puts
// off trouble for longest, and then to the later one, which leaves more water for the end of the
// day.
pub fn best(tried: [Trial], safe_now: Size) -> Trial? {
  helpful = tried.filter(trial => trial.safe_dogs > safe_now)
  helpful.max_by(trial => (trial.safe_dogs, trial.clear_run, trial.position))
}
