// The buttons that try a refill stop.
import icons { Icon }
import ../changes
import ../rules/refills { Trial }
import ../selection
import ../today
import ./wording { describe_loss }

// A button under each open gap between two dogs, which says how many would be safe with a refill
// there, and a sign under each closed one.
pub view RefillGaps() {
  <div class="caption board-side">
    if not today.refill_trials.is_empty() { "Try a refill" }
  </div>
  <div class="gaps">
    for trial in today.refill_trials {
      caveat = if warning(trial) is some(words) { ". {words}." } else { "" }
      <button
        class="gap"
        class.best={trial == today.best_refill}
        class.costly={not trial.lost.is_empty()}
        style.left="{across(trial.position)}%"
        aria-label="Try a refill before {next_dog(trial)}{caveat}"
        data-tip="A refill here makes {outcome(trial)}{caveat}"
        on.click={try_refill(trial)}
      >
        <Icon name={icons.droplet}/>
        "{trial.safe_dogs}/{today.dog_count}"
        if not trial.lost.is_empty() { <WarningMark/> }
      </button>
    }
    for position, stop in today.day.stops {
      if today.day.gap_before(position) != :closed { continue }
      <span
        class="closed"
        role="img"
        style.left="{across(position)}%"
        aria-label="No stop before {stop.name()}"
      >
        <Icon name={icons.droplet_off}/>
        "No stop"
      </span>
    }
  </div>
}

fn across(position: Size) -> F64 { 100.0 * F64(position) / F64(today.day.stops.size) }

pub view Suggestion() {
  trial = today.best_refill else return

  <button class="suggestion" data-offer={trial.position} on.click={try_refill(trial)}>
    <Icon name={icons.droplets}/>
    <span>
      <strong>"Refill before {next_dog(trial)}"</strong><small>"makes {outcome(trial)}"</small>
      if warning(trial) is some(words) { <small class="cost"><WarningMark/>{words}</small> }
    </span>
  </button>
}

view WarningMark() { <i class="mark"><Icon name={icons.triangle_alert}/></i> }

fn next_dog(trial: Trial) -> Text { today.day.stops[trial.position].name() }

fn outcome(trial: Trial) -> Text { "{trial.safe_dogs} of {today.dog_count} dogs safe" }

fn warning(trial: Trial) -> Text? {
  if trial.lost.is_empty() { return none }
  describe_loss(trial.lost.map(at => today.day.stops[at].name()))
}

fn try_refill(trial: Trial) {
  if changes.add_refill(trial.position) is some(id) { selection.select_stop(id) }
}
