// What happens at one stop, and whether its dog is safe to start.
import ./levels { Levels, Resource }
import ./rates { Rates }
import ./stops { Dog, Stop }
import ./usage

pub data Visit {
  stop: Stop,
  // The levels as she sets off for this stop, as she gets there, and as she leaves it.
  setting_off: Levels,
  arriving: Levels,
  leaving: Levels,
  // A dog that isn't safe to start is skipped, and she doesn't drive to it. Then `arriving` is only
  // what she would have if she went, and `leaving` is the same as `setting_off`.
  is_skipped: Bool,
}

// One resource's part in the verdict on a dog.
pub data Check { resource: Resource, available: Int, needed: Int, reserve: Int }

pub fn Check.spare(self) -> Int { @available - @needed - @reserve }

pub fn whole_groom(rates: Rates, dog: Dog) -> Levels {
  claim never panics

  usage.wash(rates, dog).plus(usage.rinse(rates, dog)).plus(usage.dry(rates, dog))
}

pub fn check(rates: Rates, arriving: Levels, dog: Dog, resource: Resource) -> Check {
  Check {
    resource,
    available: arriving.available(rates, resource),
    needed: whole_groom(rates, dog).get(resource).abs(),
    reserve: rates.get(resource.reserve),
  }
}

pub spec fn keeps_reserve(rates: Rates, levels: Levels) -> Bool {
  levels.fresh >= rates.get(:fresh_reserve)
    and levels.waste <= rates.get(:waste_tank) - rates.get(:waste_reserve)
    and levels.battery >= rates.get(:battery_reserve)
}

// A gauge's warning goes by the same line as a dog's verdict.
pub proof fn warnings_agree_with_verdicts(rates: Rates, levels: Levels) {
  claim if levels.is_in_reserve(rates, :waste) returns is_waste_high {
    keeps_reserve(rates, levels)
      != (levels.is_in_reserve(rates, :fresh)
        or is_waste_high
        or levels.is_in_reserve(rates, :battery))
  }
}

pub spec fn fits_the_van(rates: Rates, levels: Levels) -> Bool {
  0 <= levels.fresh <= rates.get(:fresh_tank)
    and 0 <= levels.waste <= rates.get(:waste_tank)
    and 0 <= levels.battery <= rates.get(:battery)
}

pub fn is_safe(rates: Rates, arriving: Levels, dog: Dog) -> Bool {
  proved require fits_the_van(rates, arriving)

  spec washed = arriving.plus(usage.wash(rates, dog))
  spec rinsed = washed.plus(usage.rinse(rates, dog))
  spec dried = rinsed.plus(usage.dry(rates, dog))

  claim result == keeps_reserve(rates, dried)

  // She's never left partway through a safe dog with no water, a full waste tank or no power.
  claim if result {
    keeps_reserve(rates, washed) and keeps_reserve(rates, rinsed)
  }

  Resource.all.all(resource => check(rates, arriving, dog, resource).spare() >= 0)
}

// Whether the levels move by just the drive, and then by just what she does at the stop. A skipped
// dog leaves them as they were before the drive.
pub spec fn is_accounted_for(rates: Rates, made: Visit) -> Bool {
  fits_the_van(rates, made.setting_off)
    and made.arriving
      == made.setting_off.plus(usage.drive(rates, made.setting_off, made.stop.drive))
    and made.leaving == match made.stop.purpose {
      :refill(service) => made.arriving.plus(usage.refill(rates, made.arriving, service))
      :dog(_) if made.is_skipped => made.setting_off
      :dog(dog) => made.arriving.plus(whole_groom(rates, dog))
    }
}

// Whether it's skipped just if it's a dog whose groom would end inside a reserve.
pub spec fn has_true_verdict(rates: Rates, made: Visit) -> Bool {
  made.is_skipped
    == (made.stop.purpose is :dog(dog)
      and not keeps_reserve(rates, made.arriving.plus(whole_groom(rates, dog))))
}

pub fn visit(rates: Rates, setting_off: Levels, stop: Stop) -> Visit {
  proved require fits_the_van(rates, setting_off)
  claim result.stop == stop and result.setting_off == setting_off
  claim is_accounted_for(rates, result) and has_true_verdict(rates, result)
  claim fits_the_van(rates, result.arriving) and fits_the_van(rates, result.leaving)

  arriving = setting_off.plus(usage.drive(rates, setting_off, stop.drive))
  (leaving, is_skipped) = match stop.purpose {
    :refill(service) => (arriving.plus(usage.refill(rates, arriving, service)), false)
    :dog(dog) if is_safe(rates, arriving, dog) => (arriving.plus(whole_groom(rates, dog)), false)
    :dog(_) => (setting_off, true)
  }

  Visit { stop, setting_off, arriving, leaving, is_skipped }
}
