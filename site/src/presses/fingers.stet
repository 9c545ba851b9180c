// Which fingers are down. A pen counts as a finger.
import browser

// A tap can wander this many pixels.
pub const wobble = 15.0

// The id of each pointer that's down, and whether it's a "touch" or a "pen".
var down = Map<Int, Text>()

// Whether the latest press was a mouse's.
pub var is_mouse = true

// This is true from when a second finger comes down, as in a pinch, until they've all gone.
pub var is_crowded = false

pub fn pointer_down(event: browser.PointerEvent) {
  // A primary pointer is the only one of its kind, so any other must have gone unheard.
  if event.is_primary { @down.retain((_, kind) => kind != event.pointer_type) }
  @is_mouse = event.pointer_type == "mouse"
  @is_crowded = not event.is_primary or not @down.is_empty()
  if not @is_mouse { @down[event.pointer_id] = event.pointer_type }
}

// It has either lifted, or been canceled because the browser is scrolling or zooming.
pub fn pointer_gone(event: browser.PointerEvent) { _ = @down.swap_remove(event.pointer_id) }

// Touch events go on after a pointer is canceled, so only they can tell when a pinch is over.
pub fn touch_gone(event: TouchEvent) {
  if event.touches.is_empty() { @is_crowded = false }
}

pub fn distance(from: browser.PointerEvent, to: browser.PointerEvent) -> F64 {
  (to.client_x - from.client_x).hypot(to.client_y - from.client_y)
}
