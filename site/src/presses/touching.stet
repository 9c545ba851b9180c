// Whether what the browser is doing now is for a finger or a pen, and not a mouse or a key. A
// slider has to know, and its own input event doesn't say.
import browser
import ./fingers

pub var is_touching = false

// The browser moves a slider just after a finger's touchstart or touchmove, or a pen's mousedown.
// Each of the other events ends a touch, or shows that there's none.
table starts_touching(event: Str, is_mouse: Bool) -> Bool {
  "touchstart" or "touchmove" | _     => true
  "mousedown"                 | false => true
  _                           | _     => false
}

fn note(event: Event) { @is_touching = starts_touching(event.type, fingers.is_mouse) }

pub fn listen() {
  window.on_touchstart(event => note(event), capture: true, passive: true)
  window.on_touchmove(event => note(event), capture: true, passive: true)
  window.on_mousedown(event => note(event), capture: true)

  window.on_touchend(event => note(event), capture: true, passive: true)
  window.on_touchcancel(event => note(event), capture: true, passive: true)
  window.on_pointerup(event => note(event), capture: true)
  window.on_pointercancel(event => note(event), capture: true)
  window.on_mouseup(event => note(event), capture: true)
  window.on_keydown(event => note(event), capture: true)
}
