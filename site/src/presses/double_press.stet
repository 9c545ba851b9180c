// The second half of a double click or tap acts only on the control that the first half pressed.
import browser
import ./confinement { Control }
import ./fingers

// A tap is a second half if it lands this soon after the last one lifted, and this near.
const double_tap_ms = 500.0
const double_tap_pixels = 30.0

// The control that the press before this one was for. If that press was a second half itself, this
// is still the first half's.
var last_control: Control? = none

// Where and when a finger lifted, until the next press begins.
var last_lift: browser.PointerEvent? = none

pub fn pointer_down(event: browser.PointerEvent, meant_last: Control?) {
  @last_control = meant_last
  if @last_lift.take() is some(lifted) and not fingers.is_mouse and is_double_tap(lifted, event) {
    confinement.keep_to(@last_control)
  }
}

// The browser counts a mouse's clicks, but not until now.
pub fn mouse_down(event: MouseEvent) {
  if fingers.is_mouse and event.detail > 1 { confinement.keep_to(@last_control) }
}

pub fn pointer_up(event: browser.PointerEvent) {
  if not fingers.is_mouse { @last_lift = event }
}

fn is_double_tap(first: browser.PointerEvent, second: browser.PointerEvent) -> Bool {
  second.time_stamp - first.time_stamp <= double_tap_ms
    and fingers.distance(first, second) <= double_tap_pixels
}
