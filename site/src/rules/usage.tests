import ./levels

const juno = Dog { name: "Juno", size: :large, coat: :double, dirt: :grubby }

test "a large, grubby double coat, worked out by hand" {
  // 2.5 min × 1.4 × 1.25 is 4.4 min, or 15.4 L. The pump takes 7 Wh, and the heater 124.
  expect wash(Rates(), juno) == Levels { fresh: -154, waste: 139, battery: -131 }

  // 6 min × 1.4 × 1.25 is 10.5 min, or 36.8 L. The pump takes 16 Wh, and the heater 295.
  expect rinse(Rates(), juno) == Levels { fresh: -368, waste: 332, battery: -311 }

  // 22 min × 1.4 is 30.8 min, at 1500 W.
  expect dry(Rates(), juno) == Levels { battery: -770 }
}

test "a dog's own rinse time isn't scaled for its size or dirt" {
  expect rinse(Rates(), Dog { ..juno, own_rinse: 40 }).fresh == -140
}

test "driving charges the battery until it's full" {
  expect drive(Rates(), Levels { battery: 1000 }, 150) == Levels { battery: 150 }
  expect drive(Rates(), Levels { battery: 4960 }, 150) == Levels { battery: 40 }
}

test "a refill stop does only what's ticked" {
  before = Levels { fresh: 300, waste: 900, battery: 1000 }
  expect refill(Rates(), before, Refill {}) == Levels { fresh: 1100, waste: -900 }
  expect refill(Rates(), before, Refill { empties_waste: false }) == Levels { fresh: 1100 }

  // Twenty minutes at 2000 W is 666.7 Wh.
  charging = Refill { fills_fresh: false, plugged_in: 200 }
  expect refill(Rates(), before, charging) == Levels { waste: -900, battery: 666 }
}

test "she may leave with tanks that are part full" {
  var rates = Rates()
  rates.set(:fresh_start, 50)
  rates.set(:waste_start, 25)
  rates.set(:battery_start, 80)
  expect levels.at_departure(rates) == Levels { fresh: 700, waste: 400, battery: 4000 }
}

test "a part-full tank that doesn't divide exactly is rounded against her" {
  var rates = Rates()
  for rate in [Rate.fresh_tank, :waste_tank, :battery] { rates.set(rate, 1001) }
  rates.set(:fresh_start, 99)
  rates.set(:waste_start, 1)
  rates.set(:battery_start, 99)

  // Unrounded, these are 990.99, 10.01 and 990.99.
  expect levels.at_departure(rates) == Levels { fresh: 990, waste: 11, battery: 990 }
}

test "the usual rinse reaches each end of a dog's own slider" {
  var least = Rates(), most = Rates()
  for rate in Rate.all {
    least.set(rate, rate.low)
    most.set(rate, rate.high)
  }

  expect usual_rinse_time(least, juno) == 1
  expect usual_rinse_time(most, juno) == longest_rinse
}
