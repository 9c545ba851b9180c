// Every way in which she can change the day. Each is saved at once, and none is made if this tab
// turns out to be behind another.
import extra/sortable { Move }
import ./history { Direction, Gesture }
import ./rules/day { Day }
import ./rules/planner { Plan }
import ./rules/rates { Rate }
import ./rules/stops { Dog, Purpose, Wait }
import ./saving
import ./today

// An amount that a slider gives, and the gesture that gave it.
pub data Setting { amount: Int, gesture: Gesture }

pub fn set_rate(rate: Rate, to: Setting) {
  change_as_part_of(to.gesture, it => it.set_rate(rate, to.amount))
}

pub fn set_own_rinse(id: Int, to: Setting) {
  change_as_part_of(to.gesture, it => it.set_own_rinse(id, to.amount))
}

pub fn use_usual_rinse(id: Int) { change(it => it.set_own_rinse(id, none)) }

pub fn set_drive(id: Int, to: Setting) {
  change_as_part_of(to.gesture, it => it.set_drive(id, to.amount))
}

pub fn set_plugged_in(id: Int, to: Setting) {
  change_as_part_of(to.gesture, it => it.set_plugged_in(id, to.amount))
}

pub fn set_purpose(id: Int, purpose: Purpose) { change(it => it.set_purpose(id, purpose)) }

// Returns the new stop's id, or none if this tab was behind.
pub fn add_dog(dog: Dog, drive: Wait) -> Int? {
  if not change(it => { _ = it.add(it.stops.size, drive, :dog(dog)) }) { return none }
  today.day.stops[today.day.stops.size - 1].id
}

// Returns the new stop's id, or none if this tab was behind.
pub fn add_refill(position: Size) -> Int? {
  if not change(it => { _ = it.add_refill(position) }) { return none }
  today.day.stops[position].id
}

// Returns false if this tab was behind.
pub fn use_plan(plan: Plan) -> Bool { change(it => plan.carry_out(edit it)) }

pub fn clear_round() { change(it => it.clear_round()) }

pub fn load_sample_round() { change(it => it.load_sample_round()) }

pub fn load_sample_rates() { change(it => it.load_sample_rates()) }

pub fn remove_stop(id: Int) { change(it => it.remove(id)) }

pub fn move_stop(move: Move<Int>) { change(it => it.reorder(move)) }

pub fn undo() { go(:undo) }

pub fn redo() { go(:redo) }

// Leaves the day, Undo and Redo as if this gesture had never been made.
pub fn take_back(gesture: Gesture) {
  if saving.catch_up() { return }
  if history.withdraw(gesture) is some(before) { saving.save(before) }
}

fn go(direction: Direction) {
  if saving.catch_up() { return }
  if history.go(direction, today.day) is some(restored) { saving.save(restored) }
}

// Makes a change that's undone by itself.
fn change(make_change: pure fn(edit Day)) -> ignorable Bool {
  change_as_part_of(history.new_gesture(), make_change)
}

// Returns false if this tab was behind.
fn change_as_part_of(gesture: Gesture, make_change: pure fn(edit Day)) -> ignorable Bool {
  if saving.catch_up() { return false }

  before = copy today.day
  saving.save_change(make_change)
  if today.day != before { history.record(gesture, before) }
  true
}
