// The groomer's assumptions: her van, her reserve, and her usual figures for each kind of dog.
import json { Json }
import ./units { Unit }

pub table Group | title: Str {
  equipment     | "Sprayer, dryer and chargers"
  reserve       | "Your reserve"
  van           | "Tanks and battery"
  rinse         | "Usual rinse, for a medium dog"
  wash          | "Usual wash spray, for a medium dog"
  dry           | "Usual blow-dry, for a medium dog"
  size          | "Size, which scales every step"
  dirt          | "Dirt, which scales the wash and rinse"
}

pub type Amount = Int where 0 <= it <= 20_000

// `notch` is the least that a drag or a key moves its slider.
pub table Rate | label: Str | group: Group | unit: Unit | sample: Amount | low: Amount
    | high: Amount | notch: Int {
  flow            | "Sprayer flow"            | :equipment | :litres_a_minute      | 35   | 5   | 120    | 1
  drained         | "Share that drains"       | :equipment | :percent              | 90   | 50  | 100    | 1
  pump            | "Pump power"              | :equipment | :watts                | 90   | 0   | 600    | 5
  heater          | "Water heating"           | :equipment | :watt_hours_per_litre | 8    | 0   | 40     | 1
  dryer           | "Dryer power"             | :equipment | :watts                | 1500 | 200 | 4000   | 50
  alternator      | "Charging on the road"    | :equipment | :watts                | 600  | 0   | 3000   | 10
  mains           | "Charging from mains"     | :equipment | :watts                | 2000 | 0   | 7000   | 50
  fresh_reserve   | "Fresh water reserve"     | :reserve   | :litres               | 150  | 0   | 600    | 5
  waste_reserve   | "Waste room reserve"      | :reserve   | :litres               | 100  | 0   | 600    | 5
  battery_reserve | "Battery reserve"         | :reserve   | :watt_hours           | 500  | 0   | 3000   | 10
  fresh_tank      | "Fresh tank size"         | :van       | :litres               | 1400 | 200 | 5000   | 10
  fresh_start     | "Fresh tank at the start" | :van       | :percent              | 100  | 0   | 100    | 1
  waste_tank      | "Waste tank size"         | :van       | :litres               | 1600 | 200 | 5000   | 10
  waste_start     | "Waste tank at the start" | :van       | :percent              | 0    | 0   | 100    | 1
  battery         | "Battery size"            | :van       | :watt_hours           | 5000 | 500 | 20_000 | 100
  battery_start   | "Battery at the start"    | :van       | :percent              | 100  | 0   | 100    | 1
  smooth_rinse    | "Smooth coat rinse"       | :rinse     | :minutes              | 20   | 5   | 120    | 1
  wire_rinse      | "Wire coat rinse"         | :rinse     | :minutes              | 30   | 5   | 120    | 1
  long_rinse      | "Long coat rinse"         | :rinse     | :minutes              | 40   | 5   | 120    | 1
  curly_rinse     | "Curly coat rinse"        | :rinse     | :minutes              | 45   | 5   | 120    | 1
  double_rinse    | "Double coat rinse"       | :rinse     | :minutes              | 60   | 5   | 120    | 1
  smooth_wash     | "Smooth coat wash"        | :wash      | :minutes              | 10   | 5   | 80     | 1
  wire_wash       | "Wire coat wash"          | :wash      | :minutes              | 15   | 5   | 80     | 1
  long_wash       | "Long coat wash"          | :wash      | :minutes              | 20   | 5   | 80     | 1
  curly_wash      | "Curly coat wash"         | :wash      | :minutes              | 22   | 5   | 80     | 1
  double_wash     | "Double coat wash"        | :wash      | :minutes              | 25   | 5   | 80     | 1
  smooth_dry      | "Smooth coat blow-dry"    | :dry       | :minutes              | 60   | 0   | 600    | 5
  wire_dry        | "Wire coat blow-dry"      | :dry       | :minutes              | 100  | 0   | 600    | 5
  long_dry        | "Long coat blow-dry"      | :dry       | :minutes              | 160  | 0   | 600    | 5
  curly_dry       | "Curly coat blow-dry"     | :dry       | :minutes              | 200  | 0   | 600    | 5
  double_dry      | "Double coat blow-dry"    | :dry       | :minutes              | 220  | 0   | 600    | 5
  small           | "Small dog"               | :size      | :percent              | 60   | 20  | 250    | 5
  medium          | "Medium dog"              | :size      | :percent              | 100  | 20  | 250    | 5
  large           | "Large dog"               | :size      | :percent              | 140  | 20  | 250    | 5
  giant           | "Giant dog"               | :size      | :percent              | 180  | 20  | 250    | 5
  tidy            | "Tidy dog"                | :dirt      | :percent              | 100  | 50  | 200    | 5
  grubby          | "Grubby dog"              | :dirt      | :percent              | 125  | 50  | 200    | 5
  muddy           | "Muddy dog"               | :dirt      | :percent              | 150  | 50  | 200    | 5
}

pub fn Rate.allows(self, amount: Int) -> Bool { @low <= amount <= @high }

// A rate that she hasn't set has its sample value.
pub type Rates { chosen: Map<Rate, Amount> }
  claim every rate, amount in @chosen { rate.allows(amount) }

pub Rates is Json

pub fn Rates.new() -> Rates { Rates { chosen: Map() } }

pub fn Rates.get(self, rate: Rate) -> Amount { @chosen.get(rate) else rate.sample }

// A rate that she has set back to its sample value counts as the sample's.
pub fn Rates.is_sample(self) -> Bool {
  claim result == every rate: Rate { @get(rate) == rate.sample }

  Rate.all.all(rate => @get(rate) == rate.sample)
}

pub fn Rates.set(edit self, rate: Rate, amount: Amount) {
  require rate.allows(amount)
  claim @get(rate) == amount
  claim every other: Rate { other == rate or @get(other) == (old self).get(other) }

  @chosen[rate] = amount
}

claim every rate: Rate { rate.allows(rate.sample) }

test "a slider's notches land on each sample value" {
  for rate in Rate.all { expect (rate.sample - rate.low) % rate.notch == 0 }
}
