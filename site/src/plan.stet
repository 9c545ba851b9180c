// The day that's being planned, and all that follows from it.
import storage
import ./rules/day { sample_day }
import ./rules/forecast { forecast }
import ./rules/steps { all_steps }
import ./rules/trouble { trouble_at }

live store = storage.slot("day", sample_day())

pub live today = @store.value
pub live steps = all_steps(@today)
pub live visits = forecast(@today)
pub live first_skipped = @visits.first_where(visit => visit.is_skipped)

pub live first_trouble = if @first_skipped is some(visit) {
  trouble_at(@today.rates, @steps, visit.stop.id)
} else {
  none
}
