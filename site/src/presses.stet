// Follows her presses, wherever they are on the page, and keeps each to the control that she meant.
import browser

// A tap can wander this many pixels.
pub const wobble = 15.0

// A tap is the second half of a double tap if it comes this soon after the last one, and this near.
// For a mouse, the browser counts the clicks.
const double_tap_ms = 500.0
const double_tap_pixels = 30.0

// If what an element does can change while it stays on the page, it says what in `data-offer`.
data Control { element: HTMLElement, offer: Text?, is_disabled: Bool }

// Which controls hear the rest of a press.
type Reach = any_control | its_own | nothing

// `box` is where the control was as the press began, and `field` has the figure that it finished.
data Press {
  start: browser.PointerEvent,
  control: Control?,
  box: DOMRect?,
  reach: Reach = :any_control,
  field: HTMLElement? = none,
}

var press: Press? = none
var last_control: Control? = none
var last_lift: browser.PointerEvent? = none

// Each finger or pen that's down, and which of those it is.
var contacts = Map<Int, Text>()
var is_mouse = true

// This is true from when a second finger or a pen comes down, as in a pinch, until they've all
// gone.
pub var is_crowded = false

// Whether what the browser is doing now is for a finger or a pen, and not a mouse or a key.
pub var is_touching = false

task listen {
  window.on_pointerdown(event => begin(event), capture: true)
  window.on_pointerup(event => lift(event), capture: true)
  window.on_pointercancel(event => end(event), capture: true)
  window.on_mousedown(event => mouse_down(event), capture: true)
  window.on_pointermove(event => move(event), capture: true)

  // A click that's made by a key, or by `redirect`, has no count.
  window.on_click(event => if event.detail > 0 { confine(event) }, capture: true)

  // Touch events go on after a pointer is canceled.
  window.on_touchstart(_ => @is_touching = true, capture: true, passive: true)
  window.on_touchmove(_ => @is_touching = true, capture: true, passive: true)
  window.on_touchend(event => end_touch(event), capture: true, passive: true)
  window.on_touchcancel(event => end_touch(event), capture: true, passive: true)
  window.on_mouseup(_ => @is_touching = false, capture: true)
  window.on_keydown(_ => @is_touching = false, capture: true)

  await until false
}

fn begin(event: browser.PointerEvent) {
  if event.is_primary { @contacts.retain((_, kind) => kind != event.pointer_type) }
  @is_mouse = event.pointer_type == "mouse"
  @is_crowded = not event.is_primary or not @contacts.is_empty()
  if not @is_mouse { @contacts[event.pointer_id] = event.pointer_type }

  control = control_of(event.target_element)
  @last_control = @press?.control
  @press = Press { start: event, control, box: control?.element.get_bounding_client_rect() }
  if @last_lift.take() is some(lifted) and not @is_mouse and is_double_tap(lifted, event) {
    make_second_half()
  }

  confine(event)
}

fn is_double_tap(first: browser.PointerEvent, second: browser.PointerEvent) -> Bool {
  second.time_stamp - first.time_stamp <= double_tap_ms
    and distance(first, second) <= double_tap_pixels
}

fn distance(from: browser.PointerEvent, to: browser.PointerEvent) -> F64 {
  (to.client_x - from.client_x).hypot(to.client_y - from.client_y)
}

fn make_second_half() {
  if edit @press is some(press) { (press.control, press.reach) = (@last_control, :its_own) }
}

// The field that has the focus calls this when a press elsewhere finishes what she typed. That can
// move, remove or add any control before the press is over.
pub fn finish_typing() {
  if edit @press is some(press) {
    (press.field, press.reach) = (document.active_element?.as<HTMLElement>(), :its_own)
  }
}

// A tap sends this too, after the finger has lifted.
fn mouse_down(event: MouseEvent) {
  @is_touching = not @is_mouse
  if @is_mouse and event.detail > 1 { make_second_half() }
  confine(event)
}

// A mouse's clicks are only counted after its pointerdown, which may have taken hold of a card.
fn move(event: browser.PointerEvent) {
  if event.buttons != 0 and @press?.reach == :nothing { event.stop_immediate_propagation() }
}

fn lift(event: browser.PointerEvent) {
  end(event)
  if not @is_mouse { @last_lift = event }
  if @press is some(press) and press.field is some(field) and is_click(press, event) {
    under = document.element_from_point(event.client_x, event.client_y)
    if press.control is none or control_of(under) != press.control {
      redirect(field, press.control)
    }
  }
}

// Whether this would have clicked the press's control, had that stayed where it was.
fn is_click(press: Press, lifted: browser.PointerEvent) -> Bool {
  if @is_crowded { return false }
  if not @is_mouse { return distance(press.start, lifted) <= wobble }
  box = press.box else return false
  lifted.button == 0
    and box.left <= lifted.client_x <= box.right
    and box.top <= lifted.client_y <= box.bottom
}

// Does what the browser would have, in place of its click on whatever is under the pointer now.
action redirect(field: HTMLElement, pressed: Control?) {
  overlap if running

  drop_the_rest()
  field.blur()
  control = pressed else return
  if control.element.is_connected and control_of(control.element) == control {
    control.element.focus(focus_visible: false, prevent_scroll: true)
    await control.element.click()
  }
}

fn end(event: browser.PointerEvent) {
  _ = @contacts.swap_remove(event.pointer_id)
  @is_touching = false
}

fn end_touch(event: TouchEvent) {
  @is_touching = false
  if event.touches.is_empty() { @is_crowded = false }
}

fn confine(event: Event) {
  Press { control, reach, .. } = @press else return
  if reach == :any_control { return }
  if reach == :its_own and control_of(event.target_element) == control { return }
  drop_the_rest()
  event.prevent_default()
  event.stop_immediate_propagation()
}

fn drop_the_rest() {
  if edit @press is some(press) { press.reach = :nothing }
}

fn control_of(target: Element?) -> Control? {
  found = target?.closest("label") else target?.closest("button, input")
  element = try found?.as<HTMLElement>()
  Control {
    element,
    offer: element.get_attribute("data-offer"),
    is_disabled: element.has_attribute("disabled"),
  }
}
