import ./day { sample_day }
import ./levels { Levels }
import ./rates { Rate }

fn skipped(visits: [Visit]) -> List<Text> {
  visits.filter(made => made.is_skipped).map(made => made.stop.name())
}

test "the sample round, worked out by hand" {
  visits = forecast(sample_day())
  expect skipped(visits) == ["Moose", "Willow"]
  expect visits[3].arriving == Levels { fresh: 499, waste: 815, battery: 3284 }
  expect visits[5].leaving == Levels { fresh: 436, waste: 872, battery: 3020 }
}

// Biscuit, Juno and Pickle leave 49.9 L of water, 81.5 L of waste and 3084 Wh.
test "a dog that leaves exactly the reserve is safe, and with a hair less it isn't" {
  (rate, just_enough) = each((Rate.fresh_tank, 1051), (Rate.waste_tank, 915), (Rate.battery, 2416))
  var day = sample_day()
  day.set_rate(rate, just_enough)
  expect not forecast(day)[2].is_skipped
  day.set_rate(rate, just_enough - 1)
  expect forecast(day)[2].is_skipped
}

test "a refill helps only the dogs after it, and may come too early" {
  expect skipped(forecast_with_refill(sample_day(), 2)) == ["Willow"]
  expect skipped(forecast_with_refill(sample_day(), 3)).is_empty()
  expect skipped(forecast_with_refill(sample_day(), 4)) == ["Moose"]
}

test "a van that leaves below its reserve can start no dog" {
  var day = sample_day()
  day.set_rate(:fresh_start, 10)
  expect count_safe(forecast(day)) == 0
}

test "a refill stop isn't counted as a safe dog" {
  expect count_safe(forecast_with_refill(sample_day(), 3)) == 6
}

test "an empty round has no visits" {
  var day = sample_day()
  day.clear_round()
  expect forecast(day).is_empty()
}
