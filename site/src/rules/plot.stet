// Where each step goes on a trace. Positions are percentages from the top left corner.
//
// Every stop is equally wide, whatever it takes in minutes. A short wash is then as easy to select
// as a long blow-dry, and no point slides sideways while an assumption is dragged.
import ./levels { Resource }
import ./rates { Rates }
import ./steps { Phase, Step }

// The space above and below a trace, which keeps its dots clear of the edges.
const margin = 10.0

table quarters_of_a_stop(phase: Phase) -> Int {
  :departure or :skip               => 0
  :drive or :wash or :rinse or :dry => 1
  :refill                           => 3
}

pub data Spot { x: F64, y: F64 }

pub data Segment { step: Step, from: Spot, to: Spot, is_in_reserve: Bool }

// `full`, `empty` and `reserve` are the heights of those lines.
pub data Plot { full: F64, empty: F64, reserve: F64, segments: List<Segment> }

data Scale { low: Int, high: Int }

fn Scale.y(self, level: Int) -> F64 {
  margin + (100.0 - 2.0 * margin) * F64(@high - level) / F64(@high - @low)
}

pub fn plot(rates: Rates, steps: [Step], resource: Resource) -> Plot {
  // A gauge reads the segment at the selected step's position.
  claim result.segments.size == steps.size
  claim every i, segment in result.segments { segment.step == steps[i] }

  capacity = rates.get(resource.capacity)
  reserve = rates.get(resource.reserve)
  scale = scale_for(steps.map(step => step.after.get(resource)), capacity)
  width = F64(max(1, steps.sum(step => quarters_of_a_stop(step.phase))))

  var segments = List<Segment>(), quarters = 0
  for step in steps {
    from = Spot { x: 100.0 * F64(quarters) / width, y: scale.y(step.before().get(resource)) }
    quarters += quarters_of_a_stop(step.phase)
    to = Spot { x: 100.0 * F64(quarters) / width, y: scale.y(step.after.get(resource)) }
    segments.push(Segment {
      step,
      from,
      to,
      is_in_reserve: step.after.is_in_reserve(rates, resource),
    })
  }

  // A reserve that's larger than the tank covers all of it.
  band = min(reserve, capacity)
  edge = if resource == :waste { capacity - band } else { band }
  Plot { full: scale.y(capacity), empty: scale.y(0), reserve: scale.y(edge), segments }
}

// The scale stretches past empty or full, to show how far short a skipped dog would fall.
fn scale_for(levels: [Int], capacity: Int) -> Scale {
  Scale { low: min(0, levels.min() else 0), high: max(capacity, levels.max() else 0) }
}

// The line that the level really follows, which runs flat past a skipped dog.
pub fn Plot.course(self) -> List<Spot> {
  @segments.filter(segment => not segment.step.is_what_if()).map(segment => segment.to)
}
