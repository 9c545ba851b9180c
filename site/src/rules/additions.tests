import ./day { sample_day }
import ./helpers { varied_day }
import ./rates { Rate }
import ./stops { Dog, Wait }

// The sample round, with a refill of 5.5 minutes before Pickle, and with Olive marked.
fn day_with_a_refill_and_a_mark() -> Day {
  var day = sample_day()
  day.set_plugged_in(day.add_refill(2), 55)
  olive = Dog { name: "Olive", size: :small, coat: :smooth, dirt: :tidy, no_stop_before: true }
  day.set_purpose(5, :dog(olive))
  day
}

test "a plan may stop in each open gap, and add whole minutes to her own stops up to 180.0" {
  (nothing, stop) = (Addition {}, Addition { is_new_stop: true, minutes: 180 })
  expect fullest_everywhere(day_with_a_refill_and_a_mark())
    == [nothing, stop, Addition { minutes: 174 }, nothing, stop, nothing, stop]
}

test "additions become ordinary refill stops, and change nothing else" {
  day = day_with_a_refill_and_a_mark()
  var additions = List.filled(7, Addition {})
  additions[1] = Addition { is_new_stop: true }
  additions[2] = Addition { minutes: 17 }
  additions[6] = Addition { is_new_stop: true, minutes: 20 }

  var by_hand = copy day
  _ = by_hand.add_refill(1)
  by_hand.set_plugged_in(7, 225)
  by_hand.set_plugged_in(by_hand.add_refill(7), 200)
  expect day_with(day, additions) == by_hand
}

test "the dogs that would be skipped are the ones that the changed day skips" (
  rates: List<(Rate, u16)>,
  stops: List<(u8, Wait, Purpose)>,
  picks: List<u8>,
) {
  day = varied_day(rates, stops)
  var additions = fullest_everywhere(day)
  for i, pick in picks[..min(picks.size, additions.size)] {
    additions[i].minutes = min(additions[i].minutes, pick)
    if pick % 3 == 0 { additions[i] = Addition {} }
  }

  visits =
    forecast(day_with(day, additions)).filter(made => day.position_of(made.stop.id) is not none)
  expect skipped_with(day, additions) == visits.map(made => made.is_skipped)
}
