// The day that's being planned, and all that follows from it.
import storage
import ./rules/day { sample_day }
import ./rules/steps { all_steps }

live store = storage.slot("day", sample_day())

pub live today = @store.value
pub live steps = all_steps(@today)
