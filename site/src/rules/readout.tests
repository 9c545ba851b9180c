import ./helpers { sample_with, varied_day }
import ./rates { Rate }
import ./steps { all_steps }
import ./stops { Purpose, Wait }

fn in_percent(size: Int) -> Readout {
  Readout(sample_with([(:battery, size)]).rates, :battery, true)
}

test "a percent is rounded down, below zero too" {
  shown = [2000, 1999, 500, 499, 19, 0, -1, -200, -201].map(battery => {
    in_percent(2000).show(Levels { battery })
  })

  expect shown == ["100%", "99%", "25%", "24%", "0%", "0%", "−1%", "−10%", "−11%"]
}

test "a change is how far the reading moves, whatever share of the battery it is" {
  (before, after, points) = each((2000, 1999, -1), (1999, 1980, 0), (1999, 1961, -1), (-1, 0, 1))
  step = Step {
    visit: none,
    phase: :wash,
    change: Levels { battery: after - before },
    after: Levels { battery: after },
  }

  expect in_percent(2000).change(step) == points
}

test "only the battery is ever in percent, and only when she asks" {
  levels = Levels { fresh: 1165, waste: 212, battery: 1700 }
  (is_on, battery) = each((true, "34%"), (false, "1700 Wh"))
  expect Resource.all.map(it => Readout(Rates(), it, is_on).show(levels))
    == ["116.5 L", "21.2 L", battery]
}

test "a day's changes add up to each of its readings" (
  rates: List<(Rate, u16)>,
  stops: List<(u8, Wait, Purpose)>,
  resource: Resource,
) {
  day = varied_day(rates, stops)
  readout = Readout(day.rates, resource, each(true, false))
  var total = 0
  for step in all_steps(day) {
    total += readout.change(step)
    expect total == readout.reading(step.after)
  }
}
