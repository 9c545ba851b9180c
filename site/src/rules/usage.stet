// What a dog uses, and what a drive or a refill gives back. Use is rounded up and gain is rounded
// down, so that rounding never makes a dog look safe.
import ./levels { Levels }
import ./rates { Rate, Rates }
import ./stops { Dog, Refill, Wait }

const tenths_in_a_litre = 10
const tenths_in_a_minute = 10
const tenths_in_an_hour = 600

fn spray_time(rates: Rates, dog: Dog, usual: Rate) -> Size {
  scaled = rates.get(usual) * rates.get(dog.size.factor) * rates.get(dog.dirt.factor)
  scaled.ceil_div(100 * 100)
}

pub fn wash_time(rates: Rates, dog: Dog) -> Size { spray_time(rates, dog, dog.coat.wash) }

pub fn usual_rinse_time(rates: Rates, dog: Dog) -> Size { spray_time(rates, dog, dog.coat.rinse) }

pub fn rinse_time(rates: Rates, dog: Dog) -> Size {
  dog.own_rinse else usual_rinse_time(rates, dog)
}

// The dog is clean by now, so dirt doesn't count.
pub fn dry_time(rates: Rates, dog: Dog) -> Size {
  (rates.get(dog.coat.dry) * rates.get(dog.size.factor)).ceil_div(100)
}

pub fn water_sprayed(rates: Rates, time: Size) -> Size {
  (time * rates.get(:flow)).ceil_div(tenths_in_a_minute)
}

// The rest leaves in the coat and the towels.
pub fn water_drained(rates: Rates, water: Size) -> Size {
  (water * rates.get(:drained)).ceil_div(100)
}

pub fn heating_energy(rates: Rates, water: Size) -> Size {
  (water * rates.get(:heater)).ceil_div(tenths_in_a_litre)
}

pub fn energy_used(rates: Rates, power: Rate, time: Size) -> Size {
  (rates.get(power) * time).ceil_div(tenths_in_an_hour)
}

pub fn energy_offered(rates: Rates, power: Rate, time: Wait) -> Size {
  rates.get(power) * time / tenths_in_an_hour
}

fn spraying(rates: Rates, time: Size) -> Levels {
  water = water_sprayed(rates, time)
  energy = energy_used(rates, :pump, time) + heating_energy(rates, water)
  Levels { fresh: -water, waste: water_drained(rates, water), battery: -energy }
}

pub fn wash(rates: Rates, dog: Dog) -> Levels { spraying(rates, wash_time(rates, dog)) }

pub fn rinse(rates: Rates, dog: Dog) -> Levels { spraying(rates, rinse_time(rates, dog)) }

pub fn dry(rates: Rates, dog: Dog) -> Levels {
  Levels { battery: -energy_used(rates, :dryer, dry_time(rates, dog)) }
}

// A full battery takes no more.
fn charge_taken(rates: Rates, before: Levels, power: Rate, time: Wait) -> Int {
  min(energy_offered(rates, power, time), rates.get(:battery) - before.battery)
}

pub fn drive(rates: Rates, before: Levels, time: Wait) -> Levels {
  Levels { battery: charge_taken(rates, before, :alternator, time) }
}

pub fn refill(rates: Rates, before: Levels, service: Refill) -> Levels {
  Levels {
    fresh: if service.fills_fresh { rates.get(:fresh_tank) - before.fresh } else { 0 },
    waste: if service.empties_waste { -before.waste } else { 0 },
    battery: charge_taken(rates, before, :mains, service.plugged_in),
  }
}
