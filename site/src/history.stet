// Remembers the days that Undo and Redo lead to. changes.stet is what puts one of them back.
import extra/undo { History }
import ./rules/day { Day }

// One press, drag, typed figure or run of keys. All that it changes is undone together.
pub type Gesture { number: Int }

pub type Direction = undo | redo

// The latest gesture stays out of `days` while it may still change more, or be taken back.
data OpenGesture { gesture: Gesture, before: Day }

var days = History<Day>.new()
var open: OpenGesture? = none
var gesture_count = 0

pub live can_undo = @open is not none or @days.can_undo()
pub live can_redo = @open is none and @days.can_redo()

pub fn new_gesture() -> Gesture {
  @gesture_count += 1
  Gesture { number: @gesture_count }
}

// Notes that `gesture` has just changed the day from `before`. Its changes are undone together,
// unless another gesture's come between them.
pub fn record(gesture: Gesture, take before: Day) {
  if @open?.gesture == gesture { return }
  close_gesture()
  @open = OpenGesture { gesture, before }
}

fn close_gesture() {
  if @open.take() is some(latest) { @days.record(latest.before) }
}

// Returns the day that Undo or Redo leads to from `now`, if there is one.
pub fn go(direction: Direction, now: Day) -> Day? {
  close_gesture()
  var restored = copy now
  has_moved = match direction {
    :undo => @days.undo(edit restored)
    :redo => @days.redo(edit restored)
  }

  if has_moved { restored } else { none }
}

// If this gesture is still open, forgets it and returns the day from before it.
pub fn withdraw(gesture: Gesture) -> Day? {
  if @open?.gesture != gesture { return none }
  @open.take()?.before
}

pub fn forget() {
  @days.clear()
  @open = none
}
