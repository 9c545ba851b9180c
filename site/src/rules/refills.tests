test "of refills that save as many dogs, the best puts off trouble longest, and then comes latest" {
  tried = [
    Trial { position: 1, safe_dogs: 5, clear_run: 6 },
    Trial { position: 2, safe_dogs: 5, clear_run: 6 },
    Trial { position: 3, safe_dogs: 5, clear_run: 3 },
    Trial { position: 4, safe_dogs: 4, clear_run: 7 },
  ]
  expect best(tried, 3)?.position == 2
  expect best(tried, 5) is none
}
