// All that the groomer has entered, and the changes that she can make to it.
import json { Json }
import ./rates { Rates }
import ./stops { Dog, Purpose, Refill, RinseTime, Stop, Wait }

pub const usual_drive = 150

pub data Day { rates: Rates, stops: List<Stop> }

pub Day is Json

pub fn Day.position_of(self, id: Int) -> Size? { @stops.find_where(stop => stop.id == id) }

// Puts a new stop at `position`, and returns its id.
pub fn Day.add(edit self, position: Size, drive: Wait, take purpose: Purpose) -> Int {
  require position <= @stops.size
  claim every stop in old @stops { stop.id != result }
  claim @stops.size == old @stops.size + 1
  claim @stops[position] == Stop { id: result, drive, purpose }
  claim @stops[..position] == (old @stops)[..position]
  claim @stops[position + 1..] == (old @stops)[position..]
  claim identical(@rates, old @rates)

  id = (@stops.map(stop => stop.id).max() else 0) + 1
  @stops.insert(position, Stop { id, drive, purpose })
  id
}

// A new refill stop is taken to be on the way, so that trying one adds no charge from a detour.
pub fn Day.add_refill(edit self, position: Size) -> Int {
  require position <= @stops.size

  @add(position, 0, :refill(Refill {}))
}

// Gives one dog a rinse time of its own, or with none, puts it back on the usual figure.
pub fn Day.set_own_rinse(edit self, position: Size, time: RinseTime?) {
  require position < @stops.size
  claim if (old @stops)[position].purpose is :dog(dog) {
    @stops[position].purpose == :dog(Dog { ..dog, own_rinse: time })
  }

  // Her usual figures are left alone, and so is every other dog.
  claim identical(@rates, old @rates)
  claim @stops.size == old @stops.size
  claim every i in 0..@stops.size { i == position or @stops[i] == (old @stops)[i] }

  if edit @stops[position].purpose is :dog(dog) { dog.own_rinse = time }
}

// The round on a first visit. The water runs out on its fourth dog, so there's something to solve.
pub fn sample_day() -> Day {
  bookings: List<(Wait, Dog)> = [
    (100, Dog { name: "Biscuit", size: :medium, coat: :curly, dirt: :tidy }),
    (150, Dog { name: "Juno", size: :large, coat: :double, dirt: :grubby }),
    (120, Dog { name: "Pickle", size: :small, coat: :wire, dirt: :muddy }),
    (200, Dog { name: "Moose", size: :giant, coat: :double, dirt: :muddy }),
    (80, Dog { name: "Olive", size: :small, coat: :smooth, dirt: :tidy }),
    (180, Dog { name: "Willow", size: :large, coat: :long, dirt: :grubby }),
  ]

  var day = Day { rates: Rates(), stops: [] }
  for (drive, dog) in bookings { _ = day.add(day.stops.size, drive, :dog(dog)) }
  day
}
