import ./day { sample_day }
import ./forecast { forecast }
import ./helpers { varied_day }
import ./rates { Rate }
import ./stops { Purpose, Wait }

test "a skipped dog's steps show the tank running dry, and are then given back" {
  moose = all_steps(sample_day()).filter(step => step.point().stop_id == 4)
  expect moose.map(step => (step.phase, step.after.fresh, step.is_what_if())) == [
    (Phase.drive, 499, true),
    (Phase.wash, 261, true),
    (Phase.rinse, -306, true),
    (Phase.dry, -306, true),
    (Phase.skip, 499, false),
  ]
}

test "a dog is skipped just when one of its steps ends inside a reserve" (
  rates: List<(Rate, u16)>,
  stops: List<(u8, Wait, Purpose)>,
) {
  day = varied_day(rates, stops)
  steps = all_steps(day)
  for made in forecast(day) {
    grooming = steps.filter(
      step => step.point().stop_id == made.stop.id and step.phase is :wash | :rinse | :dry
    )
    expect made.is_skipped == grooming.any(step => {
      step.after.fresh < day.rates.get(:fresh_reserve)
        or step.after.waste + day.rates.get(:waste_reserve) > day.rates.get(:waste_tank)
        or step.after.battery < day.rates.get(:battery_reserve)
    })
  }
}

test "the steps pass through the same visits as the forecast" (
  rates: List<(Rate, u16)>,
  stops: List<(u8, Wait, Purpose)>,
) {
  day = varied_day(rates, stops)
  drives = all_steps(day).filter(step => step.phase == :drive)
  expect drives.filter_map(step => step.visit) == forecast(day)
}

test "removing a skipped dog leaves every other stop's steps as they were" (
  rates: List<(Rate, u16)>,
  stops: List<(u8, Wait, Purpose)>,
) {
  day = varied_day(rates, stops)
  steps = all_steps(day)
  for made in forecast(day).filter(it => it.is_skipped) {
    var rest = copy day
    rest.remove(made.stop.id)
    expect all_steps(rest) == steps.filter(step => step.point().stop_id != made.stop.id)
  }
}
