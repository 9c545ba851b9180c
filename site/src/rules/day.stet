// All that the groomer has entered, and the changes that she can make to it.
import json { Json }
import extra/sortable/moves { Move }
import ./rates { Amount, Rate, Rates }
import ./stops { Dog, Purpose, Refill, RinseTime, Stop, Wait }

pub const usual_drive = 150

pub type Day { pub readonly rates: Rates, pub readonly stops: List<Stop> }
  // An id names just one stop. A saved day that breaks this isn't loaded.
  // allow(slow-guard): A round is one day's work, and trying its refills is quadratic anyway.
  claim every later in 0..@stops.size {
    every earlier in 0..later { @stops[earlier].id != @stops[later].id }
  }

pub Day is Json

pub fn Day.position_of(self, id: Int) -> Size? {
  claim every i in 0..@stops.size { (result == i) == (@stops[i].id == id) }
  claim if result is some(at) { at < @stops.size }

  @stops.find_where(stop => stop.id == id)
}

// What comes just before a stop. There's a gap only between two dogs, and her mark closes it.
pub type Gap = open | closed

pub fn Day.gap_before(self, position: Size) -> Gap? {
  require position < @stops.size

  if position == 0 or not @stops[position - 1].is_dog() { return none }
  :dog(dog) = @stops[position].purpose else return none
  if dog.no_stop_before { Gap.closed } else { Gap.open }
}

// This doesn't count on from the largest id, since a saved one could be the largest Int.
fn Day.unused_id(self) -> Int {
  claim every stop in @stops { stop.id != result }

  var id = @stops.size + 1
  while @position_of(id) is not none { id += 1 }
  id
}

// Puts a new stop at `position`, and returns its id.
pub fn Day.add(edit self, position: Size, drive: Wait, take purpose: Purpose) -> Int {
  require position <= @stops.size
  claim every stop in old @stops { stop.id != result }
  claim @stops.size == old @stops.size + 1
  claim @stops[position] == Stop { id: result, drive, purpose }
  claim @stops[..position] == (old @stops)[..position]
  claim @stops[position + 1..] == (old @stops)[position..]
  claim identical(@rates, old @rates)

  id = @unused_id()
  @stops.insert(position, Stop { id, drive, purpose })
  id
}

// A new refill stop is taken to be on the way, so that trying one adds no charge from a detour.
pub fn Day.add_refill(edit self, position: Size) -> Int {
  require position <= @stops.size
  claim @stops[position] == Stop { id: result, drive: 0, purpose: :refill(Refill {}) }

  // Trying one changes nothing else about the day.
  claim identical(@rates, old @rates)
  claim @stops[..position] == (old @stops)[..position]
  claim @stops[position + 1..] == (old @stops)[position..]

  @add(position, 0, :refill(Refill {}))
}

pub fn Day.with_refill(self, position: Size) -> Day {
  require position <= @stops.size

  var changed = copy self
  _ = changed.add_refill(position)
  changed
}

// Gives one dog a rinse time of its own, or with none, puts it back on the usual figure.
pub fn Day.set_own_rinse(edit self, id: Int, time: RinseTime?) {
  claim @stops.size == old @stops.size
  claim every i, stop in old @stops {
    if stop.id == id and stop.purpose is :dog(dog) {
      @stops[i] == Stop { ..stop, purpose: :dog(Dog { ..dog, own_rinse: time }) }
    } else {
      @stops[i] == stop
    }
  }

  // Her usual figures are left alone.
  claim identical(@rates, old @rates)

  position = @position_of(id) else return
  if edit @stops[position].purpose is :dog(dog) { dog.own_rinse = time }
}

pub fn Day.set_drive(edit self, id: Int, time: Wait) {
  claim identical(@rates, old @rates) and @stops.size == old @stops.size
  claim every i, stop in old @stops {
    @stops[i] == if stop.id == id { Stop { ..stop, drive: time } } else { stop }
  }

  position = @position_of(id) else return
  @stops[position].drive = time
}

pub fn Day.set_purpose(edit self, id: Int, purpose: Purpose) {
  claim identical(@rates, old @rates) and @stops.size == old @stops.size
  claim every i, stop in old @stops {
    @stops[i] == if stop.id == id { Stop { ..stop, purpose } } else { stop }
  }

  position = @position_of(id) else return
  @stops[position].purpose = purpose
}

pub fn Day.set_plugged_in(edit self, id: Int, time: Wait) {
  claim identical(@rates, old @rates) and @stops.size == old @stops.size
  claim every i, stop in old @stops {
    if stop.id == id and stop.purpose is :refill(service) {
      @stops[i] == Stop { ..stop, purpose: :refill(Refill { ..service, plugged_in: time }) }
    } else {
      @stops[i] == stop
    }
  }

  position = @position_of(id) else return
  if edit @stops[position].purpose is :refill(service) { service.plugged_in = time }
}

pub fn Day.remove(edit self, id: Int) {
  claim identical(@rates, old @rates)
  claim @stops == (old @stops).filter(stop => stop.id != id)

  @stops.retain(stop => stop.id != id)
}

pub fn Day.reorder(edit self, move: Move<Int>) {
  claim identical(@rates, old @rates) and is_permutation(@stops, old @stops)

  move.apply(edit @stops, stop => stop.id)
}

pub fn Day.clear_round(edit self) {
  claim identical(@rates, old @rates) and @stops.is_empty()

  @stops.clear()
}

pub fn Day.load_sample_round(edit self) {
  claim identical(@rates, old @rates)

  @stops = sample_day().stops
}

pub fn Day.set_rate(edit self, rate: Rate, amount: Amount) {
  require rate.allows(amount)
  claim every other: Rate {
    @rates.get(other) == if other == rate { amount } else { (old @rates).get(other) }
  }

  // A dog keeps its own rinse time, whatever becomes of the usual one.
  claim @stops == old @stops

  @rates.set(rate, amount)
}

pub fn Day.load_sample_rates(edit self) {
  claim every rate: Rate { @rates.get(rate) == rate.sample }
  claim @stops == old @stops

  @rates = Rates()
}

// The round on a first visit. The water runs out on its fourth dog, so there's something to solve.
pub fn sample_day() -> Day {
  bookings: List<(Wait, Dog)> = [
    (100, Dog { name: "Biscuit", size: :medium, coat: :curly, dirt: :tidy }),
    (150, Dog { name: "Juno", size: :large, coat: :double, dirt: :grubby }),
    (120, Dog { name: "Pickle", size: :small, coat: :wire, dirt: :muddy }),
    (200, Dog { name: "Moose", size: :giant, coat: :double, dirt: :muddy }),
    (80, Dog { name: "Olive", size: :small, coat: :smooth, dirt: :tidy }),
    (180, Dog { name: "Willow", size: :large, coat: :long, dirt: :grubby }),
  ]

  var day = Day { rates: Rates(), stops: [] }
  for (drive, dog) in bookings { _ = day.add(day.stops.size, drive, :dog(dog)) }
  day
}
