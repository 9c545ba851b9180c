// Follows her presses, wherever they are on the page.
import browser

// Each finger or pen that's down, and which of those it is.
var contacts = Map<Int, Text>()
var is_mouse = true

// This is true from when a second finger or a pen comes down, as in a pinch, until they've all
// gone.
pub var is_crowded = false

// Whether what the browser is doing now is for a finger or a pen, and not a mouse or a key.
pub var is_touching = false

task listen {
  window.on_pointerdown(event => begin(event), capture: true)
  window.on_pointerup(event => end(event), capture: true)
  window.on_pointercancel(event => end(event), capture: true)

  // Touch events go on after a pointer is canceled, and a tap's mouse events come after it lifts.
  window.on_touchstart(_ => @is_touching = true, capture: true, passive: true)
  window.on_touchmove(_ => @is_touching = true, capture: true, passive: true)
  window.on_touchend(event => end_touch(event), capture: true, passive: true)
  window.on_touchcancel(event => end_touch(event), capture: true, passive: true)
  window.on_mousedown(_ => @is_touching = not @is_mouse, capture: true)
  window.on_mouseup(_ => @is_touching = false, capture: true)

  await until false
}

fn begin(event: browser.PointerEvent) {
  if event.is_primary { @contacts.retain((_, kind) => kind != event.pointer_type) }
  @is_mouse = event.pointer_type == "mouse"
  @is_crowded = not event.is_primary or not @contacts.is_empty()
  if not @is_mouse { @contacts[event.pointer_id] = event.pointer_type }
}

fn end(event: browser.PointerEvent) {
  _ = @contacts.swap_remove(event.pointer_id)
  @is_touching = false
}

fn end_touch(event: TouchEvent) {
  @is_touching = false
  if event.touches.is_empty() { @is_crowded = false }
}
