// Tries a refill stop in each open gap between two dogs.
import ./day { Day }
import ./forecast { count_safe, forecast, forecast_with_refill }
import ./positions { find_lost }
import ./visits { Visit }

// `clear_run` is how many dogs would come before the first one that's skipped. `lost` has the
// positions, in today's round, of the dogs that the refill would cost their turn.
pub data Trial { key position: Size, safe_dogs: Size, clear_run: Size, lost: List<Size> = [] }

pub spec fn is_open_gap(day: Day, position: Int) -> Bool {
  1 <= position < day.stops.size
    and day.stops[position - 1].purpose is :dog(_)
    and day.stops[position].purpose is :dog(dog)
    and not dog.no_stop_before
}

// Whether `lost` has just the dogs that are safe `now` and skipped `then`, once each and in order.
spec fn are_the_lost(lost: [Size], now: [Visit], then: [Visit]) -> Bool {
  (every at in lost { at < now.size })
    and (every i in 1..lost.size { lost[i - 1] < lost[i] })
    and every at, made in now {
      lost.has(at)
        == (not made.is_skipped
          and any later in then { later.stop.id == made.stop.id and later.is_skipped })
    }
}

// Which of today's stops are skipped in `then`. That's the forecast with a refill at `position`,
// which moves each later stop along by one.
fn skipped_in(now: [Visit], then: [Visit], position: Size) -> List<Bool> {
  proved require then.size == now.size + 1 and position <= now.size
  proved require every at, made in now {
    every i, later in then {
      (later.stop.id == made.stop.id) == (i == if at < position { at } else { at + 1 })
    }
  }

  claim result.size == now.size
  claim every at, made in now {
    result[at] == any later in then { later.stop.id == made.stop.id and later.is_skipped }
  }

  List.filled_by(now.size, at => then[if at < position { at } else { at + 1 }].is_skipped)
}

pub fn trials(day: Day) -> List<Trial> {
  // There's one for each open gap between two dogs, in order.
  claim every trial in result { is_open_gap(day, trial.position) }
  claim every gap in 0..day.stops.size {
    if is_open_gap(day, gap) {
      any trial in result { trial.position == gap }
    }
  }

  claim every i in 1..result.size { result[i - 1].position < result[i].position }

  claim every trial in result {
    if day.with_refill(trial.position) returns changed and forecast(changed) returns visits {
      first_unsafe = visits.find_where(made => made.is_skipped) else visits.size
      trial.safe_dogs == visits.count(made => made.stop.purpose is :dog(_) and not made.is_skipped)
        and trial.clear_run == visits[..first_unsafe].count(made => made.stop.purpose is :dog(_))
    }
  }

  claim every trial in result {
    if forecast(day) returns now
        and day.with_refill(trial.position) returns changed
        and forecast(changed) returns then {
      are_the_lost(trial.lost, now, then)
    }
  }

  without = forecast(day)
  var tried = List<Trial>()
  for position in 1..day.stops.size {
    if day.gap_before(position) != :open { continue }
    visits = forecast_with_refill(day, position)
    first_skipped = visits.find_where(visit => visit.is_skipped) else visits.size
    clear_run = visits[..first_skipped].count(visit => visit.stop.is_dog())
    lost = find_lost(without, skipped_in(without, visits, position))
    tried.push(Trial { position, safe_dogs: count_safe(visits), clear_run, lost })
  }

  tried
}

// The count under a gap is the count that she gets once she adds that refill. Nothing calls this.
// It's a function because a claim can't edit a day, as the page does.
pub fn count_comes_true(take day: Day, index: Size) -> Bool {
  claim result

  trial = trials(day).get(index) else return true
  _ = day.add_refill(trial.position)
  count_safe(forecast(day)) == trial.safe_dogs
}

spec fn beats(one: Trial, other: Trial) -> Bool {
  if one.safe_dogs != other.safe_dogs { return one.safe_dogs > other.safe_dogs }
  if one.clear_run != other.clear_run { return one.clear_run > other.clear_run }
  one.position > other.position
}

// The trial that makes the most dogs safe, if any beats `safe_now`. A tie goes to the one with the
// most dogs before the first unsafe dog, and then to the later one, which leaves more water for the
// end of the day.
pub fn best(tried: [Trial], safe_now: Size) -> Trial? {
  claim (result is none) == every trial in tried { trial.safe_dogs <= safe_now }
  claim if result is some(chosen) { tried.has(chosen) and chosen.safe_dogs > safe_now }
  claim if result is some(chosen) {
    every trial in tried { not beats(trial, chosen) }
  }

  helpful = tried.filter(trial => trial.safe_dogs > safe_now)
  helpful.max_by(trial => (trial.safe_dogs, trial.clear_run, trial.position))
}
