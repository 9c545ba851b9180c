// The three things that the van can run out of, and how much of each it has.
import ./rates { Rate, Rates }
import ./units { Unit, is_rounded_down, is_rounded_up }

pub table Resource | label: Str    | unit: Unit  | capacity: Rate | start: Rate    | reserve: Rate {
  fresh            | "Fresh water" | :litres     | :fresh_tank    | :fresh_start   | :fresh_reserve
  waste            | "Waste tank"  | :litres     | :waste_tank    | :waste_start   | :waste_reserve
  battery          | "Battery"     | :watt_hours | :battery       | :battery_start | :battery_reserve
}

// What the gauges read, or a change in that.
pub data Levels { fresh: Int = 0, waste: Int = 0, battery: Int = 0 }

pub fn Levels.get(self, resource: Resource) -> Int {
  match resource {
    :fresh => @fresh
    :waste => @waste
    :battery => @battery
  }
}

pub fn Levels.plus(self, other: Levels) -> Levels {
  Levels {
    fresh: @fresh + other.fresh,
    waste: @waste + other.waste,
    battery: @battery + other.battery,
  }
}

pub fn Levels.minus(self, other: Levels) -> Levels {
  Levels {
    fresh: @fresh - other.fresh,
    waste: @waste - other.waste,
    battery: @battery - other.battery,
  }
}

// How much is left to use, reserve included. For the waste tank, that's its empty space.
pub fn Levels.available(self, rates: Rates, resource: Resource) -> Int {
  if resource == :waste { rates.get(:waste_tank) - @waste } else { @get(resource) }
}

pub fn Levels.is_in_reserve(self, rates: Rates, resource: Resource) -> Bool {
  @available(rates, resource) < rates.get(resource.reserve)
}

pub fn at_departure(rates: Rates) -> Levels {
  claim 0 <= result.fresh <= rates.get(:fresh_tank)
  claim 0 <= result.waste <= rates.get(:waste_tank)
  claim 0 <= result.battery <= rates.get(:battery)

  // Each level is rounded in the direction that leaves her less.
  claim is_rounded_down(result.fresh, rates.get(:fresh_tank) * rates.get(:fresh_start), 100)
  claim is_rounded_up(result.waste, rates.get(:waste_tank) * rates.get(:waste_start), 100)
  claim is_rounded_down(result.battery, rates.get(:battery) * rates.get(:battery_start), 100)

  Levels {
    fresh: rates.get(:fresh_tank) * rates.get(:fresh_start) / 100,
    waste: (rates.get(:waste_tank) * rates.get(:waste_start)).ceil_div(100),
    battery: rates.get(:battery) * rates.get(:battery_start) / 100,
  }
}
