// Tries a refill stop in each gap between two dogs.
import ./day { Day }
import ./forecast { count_safe, forecast, forecast_with_refill }

// `clear_run` is how many stops would come before the first dog that's skipped.
pub data Trial { key position: Size, safe_dogs: Size, clear_run: Size }

spec fn is_between_dogs(day: Day, position: Int) -> Bool {
  1 <= position < day.stops.size
    and day.stops[position - 1].purpose is :dog(_)
    and day.stops[position].purpose is :dog(_)
}

pub fn trials(day: Day) -> List<Trial> {
  // There's one for each gap between two dogs, in order.
  claim every trial in result { is_between_dogs(day, trial.position) }
  claim every gap in 0..day.stops.size {
    if is_between_dogs(day, gap) {
      any trial in result { trial.position == gap }
    }
  }

  claim every i in 1..result.size { result[i - 1].position < result[i].position }

  claim every trial in result {
    if day.with_refill(trial.position) returns changed and forecast(changed) returns visits {
      trial.safe_dogs == visits.count(made => made.stop.purpose is :dog(_) and not made.is_skipped)
        and trial.clear_run == (visits.find_where(made => made.is_skipped) else visits.size)
    }
  }

  var tried = List<Trial>()
  for position in 1..day.stops.size {
    if not day.stops[position - 1].is_dog() or not day.stops[position].is_dog() { continue }
    visits = forecast_with_refill(day, position)
    clear_run = visits.find_where(visit => visit.is_skipped) else visits.size
    tried.push(Trial { position, safe_dogs: count_safe(visits), clear_run })
  }

  tried
}

// The count under a gap is the count that she gets once she adds that refill. Nothing calls this.
// It's a function because a claim can't edit a day, as the page does.
pub fn count_comes_true(take day: Day, index: Size) -> Bool {
  claim result

  trial = trials(day).get(index) else return true
  _ = day.add_refill(trial.position)
  count_safe(forecast(day)) == trial.safe_dogs
}

spec fn beats(one: Trial, other: Trial) -> Bool {
  if one.safe_dogs != other.safe_dogs { return one.safe_dogs > other.safe_dogs }
  if one.clear_run != other.clear_run { return one.clear_run > other.clear_run }
  one.position > other.position
}

// The trial that makes the most dogs safe, if any beats `safe_now`. A tie goes to the one that puts
// off trouble for longest, and then to the later one, which leaves more water for the end of the
// day.
pub fn best(tried: [Trial], safe_now: Size) -> Trial? {
  claim (result is none) == every trial in tried { trial.safe_dogs <= safe_now }
  claim if result is some(chosen) { tried.has(chosen) and chosen.safe_dogs > safe_now }
  claim if result is some(chosen) {
    every trial in tried { not beats(trial, chosen) }
  }

  helpful = tried.filter(trial => trial.safe_dogs > safe_now)
  helpful.max_by(trial => (trial.safe_dogs, trial.clear_run, trial.position))
}
