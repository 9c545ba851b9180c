// Tells a finger or a pen that's sliding along a track from one that's tapping, scrolling or
// zooming.
import ../presses/fingers

// Stet's look makes a slider's knob 1rem wide, which is 16 px at a browser's usual text size. The
// knob stays inside the track, so its middle stops half of this short of each end.
const knob_width = 16.0

type Contact = away | landed(id: Int, x: F64, y: F64) | sliding(id: Int)

// `on.slide` is given how far along the track it is, from 0 to 1. `on.take_back` comes if a slide
// turns out to have been the start of a scroll or a pinch.
pub helper slide(on.start, on.slide: F64, on.take_back) {
  var contact = Contact.away

  task watch_for_a_second_finger {
    run while @contact != :away and fingers.is_crowded

    cancel()
  }

  pub fn land(event: PointerEvent) {
    if (event.touch or event.pen) and not fingers.is_crowded {
      @contact = :landed(event.id, event.client_x, event.client_y)
    }
  }

  pub fn follow(event: PointerEvent) {
    if @contact is :landed(id, x, y) and id == event.id {
      (across, down) = ((event.client_x - x).abs(), (event.client_y - y).abs())
      if max(across, down) <= fingers.wobble { return }
      @contact = if across > down { :sliding(id) } else { :away }
      if across > down { on.start() }
    }

    if @contact == :sliding(event.id) {
      on.slide(((event.x - knob_width / 2.0) / (event.width - knob_width)).clamp(0.0, 1.0))
    }
  }

  pub fn lift() { @contact = :away }

  pub fn cancel() {
    if @contact is :sliding(_) { on.take_back() }
    @contact = :away
  }
}
