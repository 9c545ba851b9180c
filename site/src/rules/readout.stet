// The figures that a gauge, its trace and its column in the ledger show. The battery's may be in
// percent. That's only a way of looking, so every verdict and warning goes by the levels
// themselves.
import ./levels { Levels, Resource }
import ./rates { Rates }
import ./steps { Step }
import ./units { Unit }

type Capacity = Int where it > 0

// `percent_of` is none if the figures are in the resource's own unit.
pub type Readout { resource: Resource, percent_of: Capacity? }

pub fn Readout.new(rates: Rates, resource: Resource, is_battery_in_percent: Bool) -> Readout {
  if resource == :battery and is_battery_in_percent {
    Readout { resource, percent_of: rates.get(:battery) }
  } else {
    Readout { resource, percent_of: none }
  }
}

pub fn Readout.unit(self) -> Unit {
  if @percent_of is none { @resource.unit } else { :percent }
}

pub fn Readout.reading(self, levels: Levels) -> Int {
  level = levels.get(@resource)
  capacity = @percent_of else return level
  (100 * level).floor_div(capacity)
}

// If a change were rounded by itself, the ledger wouldn't add up.
pub fn Readout.change(self, step: Step) -> Int { @reading(step.after) - @reading(step.before()) }

pub fn Readout.show(self, levels: Levels) -> Text { @unit().show(@reading(levels)) }
