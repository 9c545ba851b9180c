import json

test "a refill goes between two visits, and gets an id of its own" {
  var day = sample_day()
  expect day.add_refill(2) == 7
  expect day.stops.map(stop => stop.id) == [1, 2, 7, 3, 4, 5, 6]
}

test "a saved day reads back" {
  var day = sample_day()
  day.rates.set(:flow, 42)
  day.set_own_rinse(1, 75)
  _ = day.add_refill(2)
  expect json.try_decode<Day>(json.encode(day)) == day
}

test "a saved rate that's out of range isn't loaded" {
  var day = sample_day()
  day.rates.set(:flow, 42)
  expect json.try_decode<Day>(json.encode(day).replace("42", "420")) is none
}
