import ./day { sample_day }

test "of refills that save as many dogs, the best puts off trouble longest, and then comes latest" {
  tried = [
    Trial { position: 1, safe_dogs: 5, clear_run: 6 },
    Trial { position: 2, safe_dogs: 5, clear_run: 6 },
    Trial { position: 3, safe_dogs: 5, clear_run: 3 },
    Trial { position: 4, safe_dogs: 4, clear_run: 7 },
  ]
  expect best(tried, 3)?.position == 2
  expect best(tried, 5) is none
}

// Moose is the first unsafe dog with each of the three best refills.
test "a refill stop doesn't count as putting off trouble" {
  var day = sample_day()
  day.set_rate(:battery, 3900)
  expect trials(day).map(trial => trial.safe_dogs) == [5, 4, 4, 5, 5]
  expect [0, 3, 4].map(i => trials(day)[i].clear_run) == [3, 3, 3]
  expect best(trials(day), 4)?.position == 5
}
