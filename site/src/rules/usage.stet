// What a dog uses, and what a drive or a refill gives back. Use is rounded up and gain is rounded
// down, so that rounding never makes a dog look safe.
import ./levels { Levels }
import ./rates { Rate, Rates }
import ./stops { Dog, Refill, Wait, longest_rinse }
import ./units { is_rounded_down, is_rounded_up }

const tenths_in_a_litre = 10
pub const tenths_in_a_minute = 10
const tenths_in_an_hour = 600

fn spray_time(rates: Rates, dog: Dog, usual: Rate) -> Size {
  scaled = rates.get(usual) * rates.get(dog.size.factor) * rates.get(dog.dirt.factor)
  scaled.ceil_div(100 * 100)
}

// This is a percentage of a percentage, so 10,000 leaves a time as it is.
spec fn size_and_dirt(rates: Rates, dog: Dog) -> Int {
  rates.get(dog.size.factor) * rates.get(dog.dirt.factor)
}

pub fn wash_time(rates: Rates, dog: Dog) -> Size {
  claim is_rounded_up(result, rates.get(dog.coat.wash) * size_and_dirt(rates, dog), 10_000)

  spray_time(rates, dog, dog.coat.wash)
}

pub fn usual_rinse_time(rates: Rates, dog: Dog) -> Size {
  claim is_rounded_up(result, rates.get(dog.coat.rinse) * size_and_dirt(rates, dog), 10_000)

  // The dog's own slider can show it, whatever her rates are.
  claim 1 <= result <= longest_rinse

  // The longest comes with all three sliders at their highest.
  prove rates.get(dog.size.factor) <= 250 and rates.get(dog.dirt.factor) <= 200
  prove rates.get(dog.coat.rinse) <= 120 and size_and_dirt(rates, dog) <= 250 * 200
  spray_time(rates, dog, dog.coat.rinse)
}

pub fn rinse_time(rates: Rates, dog: Dog) -> Size {
  claim result == if dog.own_rinse is some(own) { own } else { usual_rinse_time(rates, dog) }

  dog.own_rinse else usual_rinse_time(rates, dog)
}

// The dog is clean by now, so dirt doesn't count.
pub fn dry_time(rates: Rates, dog: Dog) -> Size {
  claim is_rounded_up(result, rates.get(dog.coat.dry) * rates.get(dog.size.factor), 100)

  (rates.get(dog.coat.dry) * rates.get(dog.size.factor)).ceil_div(100)
}

pub fn water_sprayed(rates: Rates, time: Size) -> Size {
  claim is_rounded_up(result, time * rates.get(:flow), 10)

  (time * rates.get(:flow)).ceil_div(tenths_in_a_minute)
}

// The rest leaves in the coat and the towels.
pub fn water_drained(rates: Rates, water: Size) -> Size {
  claim is_rounded_up(result, water * rates.get(:drained), 100)

  (water * rates.get(:drained)).ceil_div(100)
}

pub fn heating_energy(rates: Rates, water: Size) -> Size {
  claim is_rounded_up(result, water * rates.get(:heater), 10)

  (water * rates.get(:heater)).ceil_div(tenths_in_a_litre)
}

pub fn energy_used(rates: Rates, power: Rate, time: Size) -> Size {
  claim is_rounded_up(result, rates.get(power) * time, 600)

  (rates.get(power) * time).ceil_div(tenths_in_an_hour)
}

pub fn energy_offered(rates: Rates, power: Rate, time: Wait) -> Size {
  claim is_rounded_down(result, rates.get(power) * time, 600)

  rates.get(power) * time / tenths_in_an_hour
}

fn spraying(rates: Rates, time: Size) -> Levels {
  water = water_sprayed(rates, time)
  energy = energy_used(rates, :pump, time) + heating_energy(rates, water)
  Levels { fresh: -water, waste: water_drained(rates, water), battery: -energy }
}

// Whether `change` takes at least what spraying would with no rounding anywhere. `time` is in
// hundred-thousandths of a minute, which makes `water` millionths of a litre.
spec fn covers_spraying(rates: Rates, change: Levels, time: Int) -> Bool {
  water = time * rates.get(:flow)
  -change.fresh * 100_000 >= water
    and change.waste * 10_000_000 >= water * rates.get(:drained)
    and -change.battery * 6_000_000 >= time * rates.get(:pump) + 6 * water * rates.get(:heater)
}

// Whether `change` takes no more than rounding explains, so that no safe dog is turned away. That's
// under 0.1 L for each tank, and under 2 Wh, since the pump and the heater are each rounded.
spec fn is_near_spraying(rates: Rates, change: Levels, time: Int) -> Bool {
  water = -change.fresh
  (water - 1) * 10 < time * rates.get(:flow)
    and (change.waste - 1) * 100 < water * rates.get(:drained)
    and (-change.battery - 2) * 600 < time * rates.get(:pump) + 60 * water * rates.get(:heater)
}

pub fn wash(rates: Rates, dog: Dog) -> Levels {
  claim never panics
  claim is_near_spraying(rates, result, wash_time(rates, dog))
  claim covers_spraying(rates, result, rates.get(dog.coat.wash) * size_and_dirt(rates, dog))

  spraying(rates, wash_time(rates, dog))
}

pub fn rinse(rates: Rates, dog: Dog) -> Levels {
  claim never panics
  claim is_near_spraying(rates, result, rinse_time(rates, dog))
  claim if dog.own_rinse is some(own) {
    covers_spraying(rates, result, own * 10_000)
  } else {
    covers_spraying(rates, result, rates.get(dog.coat.rinse) * size_and_dirt(rates, dog))
  }

  spraying(rates, rinse_time(rates, dog))
}

pub fn dry(rates: Rates, dog: Dog) -> Levels {
  claim result.fresh == 0 and result.waste == 0
  claim is_rounded_up(-result.battery, rates.get(:dryer) * dry_time(rates, dog), 600)

  // It takes at least what the dryer would with no rounding anywhere.
  claim -result.battery * 100 * 600
    >= rates.get(dog.coat.dry) * rates.get(dog.size.factor) * rates.get(:dryer)

  Levels { battery: -energy_used(rates, :dryer, dry_time(rates, dog)) }
}

// A full battery takes no more.
fn charge_taken(rates: Rates, before: Levels, power: Rate, time: Wait) -> Int {
  min(energy_offered(rates, power, time), rates.get(:battery) - before.battery)
}

// Whether the battery ends up full, or else gains every whole watt-hour that's on offer. `offered`
// is in watts × tenths of a minute.
spec fn wastes_no_charge(rates: Rates, before: Levels, change: Levels, offered: Int) -> Bool {
  before.battery + change.battery == rates.get(:battery)
    or is_rounded_down(change.battery, offered, 600)
}

pub fn drive(rates: Rates, before: Levels, time: Wait) -> Levels {
  claim result.fresh == 0 and result.waste == 0

  // She's never promised charge that the drive wouldn't give.
  claim result.battery * 600 <= rates.get(:alternator) * time
  claim wastes_no_charge(rates, before, result, rates.get(:alternator) * time)

  Levels { battery: charge_taken(rates, before, :alternator, time) }
}

pub fn refill(rates: Rates, before: Levels, service: Refill) -> Levels {
  claim before.fresh + result.fresh
    == if service.fills_fresh { rates.get(:fresh_tank) } else { before.fresh }
  claim before.waste + result.waste == if service.empties_waste { 0 } else { before.waste }
  claim result.battery * 600 <= rates.get(:mains) * service.plugged_in
  claim wastes_no_charge(rates, before, result, rates.get(:mains) * service.plugged_in)

  Levels {
    fresh: if service.fills_fresh { rates.get(:fresh_tank) - before.fresh } else { 0 },
    waste: if service.empties_waste { -before.waste } else { 0 },
    battery: charge_taken(rates, before, :mains, service.plugged_in),
  }
}
