import ./day { Day, sample_day }
import ./rates { Amount, Rate }
import ./stops { Purpose, Wait }

// The sample day, with generated rates and with more stops put anywhere in it.
pub fn varied_day(rates: [(Rate, u16)], stops: [(u8, Wait, Purpose)]) -> Day {
  var day = sample_day()
  for (rate, pick) in rates {
    day.set_rate(rate, rate.low + pick % (rate.high - rate.low + 1))
  }

  for (pick, drive, purpose) in stops { _ = day.add(pick % (day.stops.size + 1), drive, purpose) }
  day
}

pub fn sample_with(rates: [(Rate, Amount)]) -> Day {
  var day = sample_day()
  for (rate, amount) in rates { day.set_rate(rate, amount) }
  day
}

// The same day, with its round entered `times` over.
pub fn repeated(day: Day, times: Int) -> Day {
  var long = copy day
  for _ in 1..times {
    for stop in day.stops { _ = long.add(long.stops.size, stop.drive, stop.purpose) }
  }

  long
}
