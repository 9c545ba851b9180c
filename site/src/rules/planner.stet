// A plan of her stops for the whole day, and what she's told about it.
import ./additions { Addition, all_to_the_full, day_with, skipped_with }
import ./day { Day }
import ./forecast { count_safe, forecast }
import ./search { best_additions }

// A stop that a plan adds or lengthens, and the dog that it's needed for.
pub data Line { key position: Size, addition: Addition, needed_for: Size }

// A plan turns the day `before` into the day `after`, and all of its positions are in `before`.
// `lost` has the dogs that are safe now and wouldn't be.
pub data Plan { before: Day, after: Day, lines: List<Line>, safe_dogs: Size, lost: List<Size> }

// The positions of the dogs that would be skipped even with all that a plan may do.
pub fn out_of_reach(day: Day) -> List<Size> {
  var positions = List<Size>()
  for position, is_skipped in skipped_with(day, all_to_the_full(day)) {
    if is_skipped { positions.push(position) }
  }

  positions
}

// The first dog within reach that would be skipped without the addition at `position`.
fn needed_for(day: Day, additions: [Addition], position: Size, unreached: [Size]) -> Size {
  var without: List<Addition> = additions
  without[position] = Addition {}
  for at, is_skipped in skipped_with(day, without) {
    if is_skipped and not unreached.has(at) { return at }
  }

  panic("a plan has a line that no dog needs")
}

// There's a plan only if more dogs are within reach than are safe now.
pub fn plan_stops(day: Day) -> Plan? {
  now = forecast(day)
  unreached = out_of_reach(day)
  if unreached.size >= now.count(made => made.is_skipped) { return none }

  additions = best_additions(day)
  var lines = List<Line>()
  for position, addition in additions {
    if addition == Addition {} { continue }
    lines.push(Line {
      position,
      addition,
      needed_for: needed_for(day, additions, position, unreached),
    })
  }

  after = day_with(day, additions)
  lost = unreached.filter(position => not now[position].is_skipped)
  Plan { before: day, after, lines, safe_dogs: count_safe(forecast(after)), lost }
}

pub fn Plan.minutes(self) -> Int { @lines.sum(line => Int(line.addition.minutes)) }

// A plan is only ever used on the day that it was made for.
pub fn Plan.carry_out(self, edit day: Day) {
  claim day == if old day == @before { @after } else { old day }

  if day == @before { day = @after }
}
