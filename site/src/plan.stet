// The day that's being planned, and all that follows from it.
import storage
import tab
import extra/sortable { Move }
import extra/undo { History }
import widgets/toasts
import ./rules/day { Day, sample_day }
import ./rules/forecast { count_safe, forecast }
import ./rules/planner { Plan }
import ./rules/rates { Rate }
import ./rules/refills
import ./rules/steps { all_steps }
import ./rules/stops { Dog, Purpose, Wait }
import ./rules/trouble

// One drag, click on a track, typed figure or run of keys. All that it sets is undone together.
pub type Gesture { number: Int }

// An amount that a slider gives, and the gesture that gave it.
pub data Setting { amount: Int, gesture: Gesture }

var history = History<Day>.new()
var gesture_count = 0

// The latest change stays out of the history while its gesture may add to it, or take it back.
data OpenStep { gesture: Gesture, before: Day }

var open_step: OpenStep? = none

live store = storage.slot("day", sample_day(), on.outside_change: forget_history())

pub live today = @store.value
pub live steps = all_steps(@today)
pub live dog_count = @today.stops.count(stop => stop.is_dog())
pub live visits = forecast(@today)
pub live safe_count = count_safe(@visits)
pub live first_trouble = trouble.first_trouble(@today)
pub live first_skipped = @first_trouble?.step.visit

pub live refill_trials = refills.trials(@today)
pub live best_refill = refills.best(@refill_trials, @safe_count)

pub live is_unreadable = @store.is_unreadable
pub live is_on_sample = @store.found is none

pub live can_undo = @open_step is not none or @history.can_undo()
pub live can_redo = @open_step is none and @history.can_redo()

pub fn set_rate(rate: Rate, to: Setting) { adjust(to.gesture, it => it.set_rate(rate, to.amount)) }

pub fn set_own_rinse(id: Int, to: Setting) {
  adjust(to.gesture, it => it.set_own_rinse(id, to.amount))
}

pub fn use_usual_rinse(id: Int) { change(it => it.set_own_rinse(id, none)) }

pub fn set_drive(id: Int, to: Setting) { adjust(to.gesture, it => it.set_drive(id, to.amount)) }

pub fn set_plugged_in(id: Int, to: Setting) {
  adjust(to.gesture, it => it.set_plugged_in(id, to.amount))
}

pub fn set_purpose(id: Int, purpose: Purpose) { change(it => it.set_purpose(id, purpose)) }

// Returns the new stop's id, or none if this tab was behind.
pub fn add_dog(dog: Dog, drive: Wait) -> Int? {
  if not change(it => { _ = it.add(it.stops.size, drive, :dog(dog)) }) { return none }
  @today.stops[@today.stops.size - 1].id
}

// Returns the new stop's id, or none if this tab was behind.
pub fn add_refill(position: Size) -> Int? {
  if not change(it => { _ = it.add_refill(position) }) { return none }
  @today.stops[position].id
}

// Returns false if this tab was behind.
pub fn use_plan(chosen: Plan) -> Bool { change(it => chosen.carry_out(edit it)) }

pub fn clear_round() { change(it => it.clear_round()) }

pub fn load_sample_round() { change(it => it.load_sample_round()) }

pub fn load_sample_rates() { change(it => it.load_sample_rates()) }

pub fn remove_stop(id: Int) { change(it => it.remove(id)) }

pub fn move_stop(move: Move<Int>) { change(it => it.reorder(move)) }

pub fn new_gesture() -> Gesture {
  @gesture_count += 1
  Gesture { number: @gesture_count }
}

// Makes a change that's undone by itself.
fn change(make_change: pure fn(edit Day)) -> ignorable Bool { adjust(new_gesture(), make_change) }

// A gesture's adjustments are undone together, unless another change comes between them. This
// returns false, and changes nothing, if this tab was behind.
fn adjust(gesture: Gesture, make_change: pure fn(edit Day)) -> ignorable Bool {
  if catch_up() { return false }

  before = copy @today
  @store.change(make_change)
  if @today != before and @open_step?.gesture != gesture {
    close_step()
    @open_step = OpenStep { gesture, before }
  }

  true
}

fn close_step() {
  if @open_step.take() is some(step) { @history.record(step.before) }
}

// Leaves the day, Undo and Redo as if this gesture had never been made.
pub fn take_back(gesture: Gesture) {
  if catch_up() or @open_step?.gesture != gesture { return }
  if @open_step.take() is some(step) { @store.set(step.before) }
}

pub fn go_back() {
  if catch_up() { return }
  close_step()
  var restored = copy @today
  if @history.undo(edit restored) { @store.set(restored) }
}

pub fn go_forward() {
  if catch_up() { return }
  close_step()
  var restored = copy @today
  if @history.redo(edit restored) { @store.set(restored) }
}

task catch_up_when_shown {
  run while tab.visible

  _ = catch_up()
}

// A tab that's asleep misses other tabs' saves. This shows the saved day, and returns whether the
// tab was behind. If it was, the control that she has just used was about some other day.
pub fn catch_up() -> Bool {
  shown = copy @today
  @store.read_again()
  if @today == shown { return false }

  forget_history()
  toasts.show("The day was changed in another tab. Look it over before you change it here.")
  true
}

// Once another tab has changed the day, an undo here would erase that tab's work.
fn forget_history() {
  @history.clear()
  @open_step = none
}
