// Today's day, and all that's worked out from it. To change it, go through changes.stet.
import ./rules/forecast { count_safe, forecast }
import ./rules/refills
import ./rules/steps { all_steps }
import ./rules/trouble
import ./saving

pub live day = saving.saved_day

pub live steps = all_steps(@day)
pub live dog_count = @day.stops.count(stop => stop.is_dog())
pub live visits = forecast(@day)
pub live safe_count = count_safe(@visits)
pub live first_trouble = trouble.first_trouble(@day)
pub live first_skipped = @first_trouble?.step.visit

pub live refill_trials = refills.trials(@day)
pub live best_refill = refills.best(@refill_trials, @safe_count)
