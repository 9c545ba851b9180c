// Follows her presses, wherever they are on the page, and tells each rule in presses/ of them.
//
//   fingers       knows which fingers are down.
//   touching      knows whether the browser is acting for a touch just now.
//   double_press  keeps the second half of a double press to the first half's control.
//   finishing     keeps a press that finishes a typed figure to the control that she pressed.
//
// The last two know nothing of each other. Each tells `confinement` which control she meant, and
// that hides the rest of the press from any other.
//
// The rules depend on the order of the browser's events, which in Chromium is:
//
//   a mouse or a pen   pointerdown, mousedown, pointermove…, pointerup, mouseup, click
//   a finger's tap     pointerdown, touchstart, pointerup, touchend, mousedown, mouseup, click
//   a finger's slide   pointerdown, touchstart, pointermove and touchmove…, pointerup, touchend
//   a scroll or pinch  pointerdown, touchstart, pointercancel, touchmove…, touchend
//
// A typed figure is finished just after pointerdown, so the page may change before the next event.
// The focus moves at mousedown, which is also the first event to count a mouse's clicks.
import browser
import ./presses/confinement { control_of }
import ./presses/double_press
import ./presses/fingers
import ./presses/finishing
import ./presses/touching

// These capture, so they hear each event before any control does. They last as long as the task
// that calls this.
pub fn listen() {
  // This goes first, so that it hears even the events that `confinement` stops.
  touching.listen()

  window.on_pointerdown(event => pointer_down(event), capture: true)
  window.on_mousedown(event => mouse_down(event), capture: true)
  window.on_pointermove(event => confinement.enforce_on_drag(event), capture: true)
  window.on_pointerup(event => pointer_up(event), capture: true)
  window.on_pointercancel(event => fingers.pointer_gone(event), capture: true)
  window.on_touchend(event => fingers.touch_gone(event), capture: true, passive: true)
  window.on_touchcancel(event => fingers.touch_gone(event), capture: true, passive: true)
  window.on_click(event => click(event), capture: true)
}

fn pointer_down(event: browser.PointerEvent) {
  pressed = control_of(event.target_element)
  meant_last = copy confinement.meant
  confinement.start_press(pressed)

  fingers.pointer_down(event)
  finishing.pointer_down(event, pressed)
  double_press.pointer_down(event, meant_last)
  confinement.enforce(event)
}

fn mouse_down(event: MouseEvent) {
  double_press.mouse_down(event)
  confinement.enforce(event)
}

fn pointer_up(event: browser.PointerEvent) {
  fingers.pointer_gone(event)
  double_press.pointer_up(event)
  finishing.pointer_up(event)
}

fn click(event: MouseEvent) {
  // A click that's made by a key, or by `finishing`, has no count and is no part of a press.
  if event.detail > 0 { confinement.enforce(event) }
}
