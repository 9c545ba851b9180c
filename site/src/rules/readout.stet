// The figures that a gauge, its trace and its column in the ledger show. The battery's may be in
// percent. That's only a way of looking, so every verdict and warning goes by the levels
// themselves.
import ./day { Day }
import ./levels { Levels, Resource }
import ./rates { Rates }
import ./steps { Step, all_steps }
import ./units { Unit, is_rounded_down }

type Capacity = Int where it > 0

// `percent_of` is none if the figures are in the resource's own unit.
pub type Readout { resource: Resource, percent_of: Capacity? }

pub fn Readout.new(rates: Rates, resource: Resource, is_battery_in_percent: Bool) -> Readout {
  if resource == :battery and is_battery_in_percent {
    Readout { resource, percent_of: rates.get(:battery) }
  } else {
    Readout { resource, percent_of: none }
  }
}

pub fn Readout.unit(self) -> Unit {
  if @percent_of is none { @resource.unit } else { :percent }
}

pub fn Readout.reading(self, levels: Levels) -> Int {
  level = levels.get(@resource)
  capacity = @percent_of else return level
  (100 * level).floor_div(capacity)
}

// If a change were rounded by itself, the ledger wouldn't add up.
pub fn Readout.change(self, step: Step) -> Int { @reading(step.after) - @reading(step.before()) }

pub fn Readout.show(self, levels: Levels) -> Text { @unit().show(@reading(levels)) }

pub proof fn a_percent_is_rounded_down(rates: Rates, levels: Levels) {
  claim Readout(rates, :battery, true).unit() == :percent
  claim if Readout(rates, :battery, true).reading(levels) returns percent {
    is_rounded_down(percent, 100 * levels.battery, rates.get(:battery))
  }

  // She never sees 100% short of a full battery, nor 0% where it would have run out.
  claim if Readout(rates, :battery, true).reading(levels) returns percent {
    (percent >= 100) == (levels.battery >= rates.get(:battery))
      and (percent < 0) == (levels.battery < 0)
  }
}

pub proof fn the_rest_is_untouched(rates: Rates, resource: Resource, is_on: Bool, step: Step) {
  require resource != :battery or not is_on
  claim Readout(rates, resource, is_on).unit() == resource.unit
  claim Readout(rates, resource, is_on).reading(step.after) == step.after.get(resource)
  claim if Readout(rates, resource, is_on).change(step) returns change {
    change == step.change.get(resource)
  }
}

// Each reading in a column is the one above it plus its own change, and the first starts from zero.
pub proof fn the_ledger_adds_up(day: Day, readout: Readout) {
  claim if all_steps(day) returns steps {
    every row, step in steps {
      if readout.change(step) returns change {
        above = if row == 0 { 0 } else { readout.reading(steps[row - 1].after) }
        readout.reading(step.after) == above + change
      }
    }
  }
}
