import ./forecast { forecast }
import ./helpers { varied_day }
import ./margins { margin }
import ./steps { all_steps }
import ./stops { Purpose }

test "every reading's working adds up, and leaves no figure unexplained" (
  rates: List<(Rate, u16)>,
  stops: List<(u8, Wait, Purpose)>,
) {
  day = varied_day(rates, stops)
  for step in all_steps(day) {
    for resource in Resource.all {
      equations = working(day.rates, step, resource)
      expect equations[0].answer.amount == step.after.get(resource)
      for i, equation in equations {
        _ = equation.rounding()  // This panics if it's false, or rounded in her favor.
        for term in equation.formula.terms() { expect is_explained(term, equations[i + 1..]) }
      }
    }
  }
}

test "the sums behind a verdict add up, and one is below zero just when the dog is skipped" (
  rates: List<(Rate, u16)>,
  stops: List<(u8, Wait, Purpose)>,
) {
  day = varied_day(rates, stops)
  for visit in forecast(day) {
    :dog(dog) = visit.stop.purpose else continue
    sums = Resource.all.map(resource => margin(day.rates, visit.arriving, dog, resource))
    for sum in sums { _ = sum.rounding() }
    expect visit.is_skipped == sums.any(sum => sum.answer.amount < 0)
  }
}

fn is_explained(term: Term, later: [Equation]) -> Bool {
  if term.source != :worked_out or term == an_hour { return true }
  on_its_slider = Term { ..term, source: :rinse_time }
  later.any(equation => equation.answer == term or equation.formula.terms().has(on_its_slider))
}
