// One resource's gauge, and its trace through the day. The two share a scale.
import ../display
import ../rules/levels { Resource }
import ../rules/plot { Plot, Segment, plot }
import ../rules/readout { Readout }
import ../selection
import ../today

pub view Lane(resource: Resource) {
  live drawing = plot(today.day.rates, today.steps, resource)
  live readout = display.readout(resource)

  <div class="lane" data-resource={resource} role="group" aria-label={resource.label}>
    <Gauge resource={resource} drawing={@drawing} readout={@readout}/>
    <div class="trace-box"><Trace resource={resource} drawing={@drawing} readout={@readout}/></div>
  </div>
}

view Gauge(resource: Resource, drawing: Plot, readout: Readout) {
  live selected = drawing.segments[selection.position]
  live level = @selected.step.after.get(resource)
  live capacity = today.day.rates.get(resource.capacity)
  live filled = (100.0 * F64(@level) / F64(@capacity)).clamp(0.0, 100.0)

  <button
    class="gauge board-side"
    class.alarm={@selected.is_in_reserve}
    on.click={selection.select(@selected.step.point(), resource)}
  >
    <span class="readings">
      <span class="eyebrow">{resource.label}</span>
      <strong class="figure">{readout.show(@selected.step.after)}</strong>
      <small class="capacity">
        if readout.unit() == :percent { "{resource.unit.digits(@level)} " }
        <span>"of {resource.unit.show(@capacity)}"</span>
      </small>
      <small class="caution">
        if @level < 0 {
          "would run out"
        } else if @level > @capacity {
          "would overflow"
        } else if @selected.is_in_reserve {
          "into the reserve"
        } else if @selected.step.is_what_if() {
          "if you started"
        }
      </small>
    </span>
    <span class="vessel" style.top="{drawing.full}%" style.height="{drawing.empty - drawing.full}%">
      <span class="contents" style.height="{@filled.round_to(1)}%"></span>
    </span>
  </button>
}

view Trace(resource: Resource, drawing: Plot, readout: Readout) {
  live course = drawing.course().map(spot => "{spot.x.to_fixed(2)},{spot.y.to_fixed(2)}").join(" ")
  live cursor = drawing.segments[selection.position].to

  <div class="trace">
    <Reserve resource={resource} drawing={drawing}/>
    <svg viewBox="0 0 100 100" preserveAspectRatio="none" aria-hidden="true">
      <path class="limits" d="M0 {drawing.full}H100M0 {drawing.empty}H100"/>
      if drawing.segments.size > 1 {
        <polygon class="area" points="0,{drawing.empty} {@course} 100,{drawing.empty}"/>
      }
      <path class="cursor" d="M0 {@cursor.y}H{@cursor.x}"/>
      <polyline class="course" points={@course}/>
      for segment in drawing.segments key segment.step.point() {
        if not segment.step.is_what_if() { continue }
        <line
          class="what-if"
          class.alarm={segment.is_in_reserve}
          x1={segment.from.x}
          y1={segment.from.y}
          x2={segment.to.x}
          y2={segment.to.y}
        />
      }
    </svg>
    for segment in drawing.segments key segment.step.point() {
      <TracePoint resource={resource} segment={segment} readout={readout}/>
    }
  </div>
}

view Reserve(resource: Resource, drawing: Plot) {
  (top, bottom) = if resource == :waste {
    (drawing.full, drawing.reserve)
  } else {
    (drawing.reserve, drawing.empty)
  }

  <div class="reserve" style.top="{top.round_to(2)}%" style.height="{(bottom - top).round_to(2)}%">
    <span>"reserve {resource.unit.show(today.day.rates.get(resource.reserve))}"</span>
  </div>
}

// The whole height of a step's column is its button. Tab stops only at the selected one.
view TracePoint(resource: Resource, segment: Segment, readout: Readout) {
  live step = segment.step
  live is_now = @step.point() == selection.step.point()
  live is_selected = @is_now and resource == selection.resource

  <button
    class="point"
    class.now={@is_now}
    class.hollow={@step.is_what_if()}
    class.alarm={segment.is_in_reserve}
    data-phase={@step.phase}
    id={if @is_selected { "selected-point" } else { none }}
    aria-label="{resource.label} at {@step.title()}"
    aria-pressed={@is_selected}
    tabindex={if @is_selected { 0 } else { -1 }}
    style.left="{segment.from.x}%"
    style.width="{segment.to.x - segment.from.x}%"
    style.--level="{segment.to.y}%"
    on.click={selection.select(@step.point(), resource)}
  >
    <span class="dot"></span>
    <span
      class="flag figure"
      class.below={segment.to.y < 26.0}
      class.rightward={segment.to.x < 6.0}
    >
      {readout.show(@step.after)}
    </span>
  </button>
}
