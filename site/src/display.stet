// How she likes the battery shown. It's saved apart from the day, so Undo and "Start over" can't
// reach it.
import storage
import ./rules/levels { Resource }
import ./rules/readout { Readout }
import ./today

live store = storage.slot("battery_in_percent", false)

pub live is_battery_in_percent = @store.value

pub fn show_battery_in_percent(is_on: Bool) { @store.set(is_on) }

pub fn readout(resource: Resource) -> Readout {
  Readout(today.day.rates, resource, @is_battery_in_percent)
}
