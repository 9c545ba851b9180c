// A press that finishes a typed figure acts on the control that she pressed, even if that has
// moved. The figure can move, remove or add any control before the press is over.
import browser
import ./confinement { Control, control_of }
import ./fingers

// `box` is where the control under the pointer was as the press began, and `field` has the figure
// that the press finished, if it did.
data Press { start: browser.PointerEvent, box: DOMRect?, field: HTMLElement? = none }

var press: Press? = none

pub fn pointer_down(event: browser.PointerEvent, pressed: Control?) {
  @press = Press { start: event, box: pressed?.element.get_bounding_client_rect() }
}

// The field that has the focus calls this when a press elsewhere is about to finish what she typed.
pub fn press_finishes_typing() {
  if edit @press is some(press) {
    press.field = document.active_element?.as<HTMLElement>()
    confinement.keep_to(confinement.meant)
  }
}

// If her control is still under the pointer, the browser's own click will reach it.
pub fn pointer_up(event: browser.PointerEvent) {
  if @press is some(press) and press.field is some(field) and is_click(press, event) {
    under = document.element_from_point(event.client_x, event.client_y)
    if confinement.meant is none or control_of(under) != confinement.meant {
      redirect(field, confinement.meant)
    }
  }
}

// Whether this press would have been a click, had its control stayed where it was.
fn is_click(press: Press, lifted: browser.PointerEvent) -> Bool {
  if fingers.is_crowded { return false }
  if not fingers.is_mouse {
    return fingers.distance(press.start, lifted) <= fingers.wobble
  }

  box = press.box else return false
  lifted.button == 0
    and box.left <= lifted.client_x <= box.right
    and box.top <= lifted.client_y <= box.bottom
}

// Does what the browser would have, in place of its click on whatever is under the pointer now. A
// control that has gone, or now offers something else, isn't clicked.
action redirect(field: HTMLElement, meant: Control?) {
  overlap if running

  confinement.drop_the_rest()
  field.blur()
  control = meant else return
  if control.element.is_connected and control_of(control.element) == control {
    control.element.focus(focus_visible: false, prevent_scroll: true)
    await control.element.click()
  }
}
