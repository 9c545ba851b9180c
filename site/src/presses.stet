// Follows her presses, wherever they are on the page, and keeps each to the control that she meant.
import browser

// A tap is the second half of a double tap if it comes this soon after the last one, and this near.
// For a mouse, the browser counts the clicks.
const double_tap_ms = 500.0
const double_tap_pixels = 30.0

// If what an element does can change while it stays on the page, it says what in `data-offer`.
data Control { element: Element, offer: Text? }

// A press that `is_confined` reaches no control but its own, if it has one.
data Press { control: Control?, is_confined: Bool = false }

data Lift { x: F64, y: F64, time: F64 }

var press = Press { control: none }
var last_control: Control? = none
var last_lift: Lift? = none

// Each finger or pen that's down, and which of those it is.
var contacts = Map<Int, Text>()
var is_mouse = true

// This is true from when a second finger or a pen comes down, as in a pinch, until they've all
// gone.
pub var is_crowded = false

// Whether what the browser is doing now is for a finger or a pen, and not a mouse or a key.
pub var is_touching = false

task listen {
  window.on_pointerdown(event => begin(event), capture: true)
  window.on_pointerup(event => lift(event), capture: true)
  window.on_pointercancel(event => end(event), capture: true)
  window.on_mousedown(event => mouse_down(event), capture: true)
  window.on_click(event => if event.detail > 0 { confine(event) }, capture: true)

  // Touch events go on after a pointer is canceled.
  window.on_touchstart(_ => @is_touching = true, capture: true, passive: true)
  window.on_touchmove(_ => @is_touching = true, capture: true, passive: true)
  window.on_touchend(event => end_touch(event), capture: true, passive: true)
  window.on_touchcancel(event => end_touch(event), capture: true, passive: true)
  window.on_mouseup(_ => @is_touching = false, capture: true)

  await until false
}

fn begin(event: browser.PointerEvent) {
  if event.is_primary { @contacts.retain((_, kind) => kind != event.pointer_type) }
  @is_mouse = event.pointer_type == "mouse"
  @is_crowded = not event.is_primary or not @contacts.is_empty()
  if not @is_mouse { @contacts[event.pointer_id] = event.pointer_type }

  @last_control = @press.control
  @press = Press { control: control_of(event.target_element) }
  if @last_lift.take() is some(lifted) and not @is_mouse and is_double_tap(lifted, event) {
    make_second_half()
  }

  confine(event)
}

fn is_double_tap(first: Lift, second: browser.PointerEvent) -> Bool {
  second.time_stamp - first.time <= double_tap_ms
    and (second.client_x - first.x).hypot(second.client_y - first.y) <= double_tap_pixels
}

fn make_second_half() { @press = Press { control: @last_control, is_confined: true } }

// A tap sends this too, after the finger has lifted.
fn mouse_down(event: MouseEvent) {
  @is_touching = not @is_mouse
  if @is_mouse and event.detail > 1 { make_second_half() }
  confine(event)
}

fn lift(event: browser.PointerEvent) {
  end(event)
  if not @is_mouse {
    @last_lift = Lift { x: event.client_x, y: event.client_y, time: event.time_stamp }
  }
}

fn end(event: browser.PointerEvent) {
  _ = @contacts.swap_remove(event.pointer_id)
  @is_touching = false
}

fn end_touch(event: TouchEvent) {
  @is_touching = false
  if event.touches.is_empty() { @is_crowded = false }
}

fn confine(event: Event) {
  if not @press.is_confined or is_pressed(event.target_element) { return }
  event.prevent_default()
  event.stop_immediate_propagation()
}

fn is_pressed(target: Element?) -> Bool { control_of(target) == @press.control }

fn control_of(target: Element?) -> Control? {
  element: Element = try (target?.closest("label") else target?.closest("button, input"))
  Control { element, offer: element.get_attribute("data-offer") }
}
