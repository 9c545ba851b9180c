import json

test "a refill goes between two visits, and gets an id of its own" {
  var day = sample_day()
  expect day.add_refill(2) == 7
  expect day.stops.map(stop => stop.id) == [1, 2, 7, 3, 4, 5, 6]
}

test "a saved day reads back" {
  var day = sample_day()
  day.set_rate(:flow, 42)
  day.set_own_rinse(2, 75)
  _ = day.add_refill(2)
  expect json.try_decode<Day>(json.encode(day)) == day
}

test "a day that was saved before there were marks loads unmarked" {
  saved = `{"rates":{"chosen":[["flow",42]]},"stops":[{"id":1,"drive":100,"purpose":{"dog":`
    + `{"name":"Fern","size":"medium","coat":"curly","dirt":"tidy"}}}]}`
  expect json.try_decode<Day>(saved)?.stops.map(stop => stop.purpose)
    == [:dog(Dog { name: "Fern", size: :medium, coat: :curly, dirt: :tidy, no_stop_before: false })]
}

test "a saved rate that's out of range isn't loaded" {
  var day = sample_day()
  day.set_rate(:flow, 42)
  expect json.try_decode<Day>(json.encode(day).replace("42", "420")) is none
}

test "a saved day in which two stops share an id isn't loaded" {
  saved = json.encode(sample_day())
  expect json.try_decode<Day>(saved.replace(`"id":6`, `"id":9`)) is not none
  expect json.try_decode<Day>(saved.replace(`"id":6`, each(`"id":1`, `"id":5`))) is none
}

test "a stop that's added after one was removed doesn't take another's id" {
  var day = sample_day()
  for id in [1, 2] { day.remove(id) }
  _ = day.add_refill(1)
  expect day.stops.map(stop => stop.id) == [3, 7, 4, 5, 6]
}

test "a dog's own rinse time goes by its id, wherever it is in the round" {
  var day = sample_day()
  refill = day.add_refill(1)
  before = json.encode(day)
  for id in [refill, 99] { day.set_own_rinse(id, 75) }
  expect json.encode(day) == before

  day.set_own_rinse(2, 75)
  juno = `"coat":"double","dirt":"grubby"`
  expect json.encode(day) == before.replace(juno, juno + `,"own_rinse":75`)
}
