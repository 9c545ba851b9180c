// Keeps the rest of a press from every control but the one that she meant, once a rule asks it to.
import browser

// If what an element does can change while it stays on the page, it says what in `data-offer`. So
// two of these are equal only if pressing them would do the same.
pub data Control { element: HTMLElement, offer: Text?, is_disabled: Bool }

pub fn control_of(target: Element?) -> Control? {
  found = target?.closest("label") else target?.closest("button, input")
  element = try found?.as<HTMLElement>()
  Control {
    element,
    offer: element.get_attribute("data-offer"),
    is_disabled: element.has_attribute("disabled"),
  }
}

// Which controls hear the rest of the latest press.
type Audience = any_control | only_the_meant | no_control

var audience = Audience.any_control

// The control that the latest press is for. It's the one that she pressed, unless a rule has named
// another, and it's none for a press on no control.
pub var meant: Control? = none

pub fn start_press(pressed: Control?) { (@meant, @audience) = (pressed, :any_control) }

pub fn keep_to(control: Control?) { (@meant, @audience) = (control, :only_the_meant) }

pub fn drop_the_rest() { @audience = :no_control }

// Once one event of a confined press has strayed to another control, all the rest are dropped too.
pub fn enforce(event: Event) {
  if @audience == :any_control { return }
  if @audience == :only_the_meant and control_of(event.target_element) == @meant { return }
  drop_the_rest()
  event.prevent_default()
  event.stop_immediate_propagation()
}

// A press may have taken hold of a card at its pointerdown, before it was dropped.
pub fn enforce_on_drag(event: browser.PointerEvent) {
  if event.buttons != 0 and @audience == :no_control { event.stop_immediate_propagation() }
}
