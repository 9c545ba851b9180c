// The point that's selected, where the gauges read, and what the inspector shows about it.
import ./rules/levels { Resource }
import ./rules/steps { Point }
import ./rules/trouble { trouble_at }
import ./today

pub table Pane | label: Str {
  arithmetic   | "Arithmetic"
  stop         | "This stop"
  assumptions  | "Assumptions"
}

pub var pane = Pane.arithmetic

// On a narrow screen the inspector is a drawer, which stays down until something is selected.
pub var is_drawer_up = false

// The page opens at the moment when the day first goes wrong.
var point = today.first_trouble?.step.point() else Point { stop_id: none, phase: :departure }
pub var resource = today.first_trouble?.resource else Resource.fresh

// How many times she has picked a point, counting one that was already selected.
pub var picks = 0

// If the selected step has gone, this falls back on its stop's last step, or else the departure.
pub live position = today.steps.find_where(it => it.point() == @point)
  else today.steps.find_last_where(it => it.point().stop_id == @point.stop_id)
  else 0

pub live step = today.steps[@position]

// Once it has fallen back, the selection stays there. If it returned along with its old step, it
// could take away the slider that she's dragging.
task keep_fallback {
  restart on @step.point()

  @point = @step.point()
}

pub fn select(chosen: Point, on_trace: Resource) {
  @point = chosen
  @resource = on_trace
  @picks += 1
  show(:arithmetic)
}

// Goes to where this stop goes wrong, or else to its end.
pub fn select_stop(id: Int) {
  show(:stop)
  if trouble_at(today.day.rates, today.steps, id) is some(trouble) {
    (@point, @resource) = (trouble.step.point(), trouble.resource)
  } else if today.steps.last_where(it => it.point().stop_id == id) is some(last) {
    @point = last.point()
  }
}

pub fn show(chosen: Pane) {
  @pane = chosen
  @is_drawer_up = true
}

pub fn toggle_drawer() { @is_drawer_up = not @is_drawer_up }

pub fn move_by(count: Int) {
  next = today.steps.get(@position + count) else return
  @point = next.point()
  @picks += 1
}

pub fn change_trace_by(count: Int) {
  @resource = Resource.all.get(Int(@resource) + count) else return
  @picks += 1
}
