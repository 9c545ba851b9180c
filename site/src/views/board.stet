// The control panel: a gauge and a trace for each resource, under the stops of the round.
import icons { Icon }
import page
import ../plan
import ../rules/levels { Resource }
import ../rules/steps { Phase }
import ../selection
import ./cards { Cards }
import ./lane { Lane }
import ./refill_buttons { RefillGaps }

pub view Board() {
  task follow_selection {
    restart on selection.step.point()

    await next_draw()
    reveal_selected_point()
  }

  <section class="panel" aria-label="Today's round">
    <div class="scroller" id="board-scroller">
      <div class="board" style.--stops="{plan.today.stops.size}">
        <Corner/>
        <Cards/>
        <RefillGaps/>
        <div class="lanes" on.keydown={move_selection(event)}>
          for resource in Resource.all { <Lane resource={resource}/> }
        </div>
        <Axis/>
      </div>
    </div>
    <Legend/>
  </section>
}

// A long round scrolls sideways. This leaves the page itself where it is.
fn reveal_selected_point() {
  point = page.rect("#selected-point") else return
  frame = page.rect("#board-scroller") else return
  board = page.rect(".board") else return
  gauge = page.rect(".gauge") else return
  if point.x >= gauge.x + gauge.width and point.x + point.width <= frame.x + frame.width { return }

  centered = point.x - board.x - (frame.width + gauge.width) / 2.0
  Window.scroll("board-scroller", centered.to_int() else 0, 0)
}

fn move_selection(event: KeyEvent) {
  match event.key {
    "ArrowLeft" => selection.move_by(-1)
    "ArrowRight" => selection.move_by(1)
    "ArrowUp" => selection.change_trace_by(-1)
    "ArrowDown" => selection.change_trace_by(1)
    else => return
  }

  event.prevent_default()
  Window.focus("selected-point")
}

view Corner() {
  <div class="corner board-side">
    <h2>"Today's round"</h2>
    <p class="moment">
      <span class="eyebrow">"Gauges at"</span>
      <span>{selection.step.title()}</span>
    </p>
  </div>
}

view Axis() {
  <div class="board-side"></div>
  <div class="axis" aria-hidden="true">
    for step in plan.steps key step.point() {
      if step.phase is :departure | :skip { continue }
      <span data-phase={step.phase} class.selected={step.point() == selection.step.point()}>
        <PhaseIcon phase={step.phase}/>
      </span>
    }
  </div>
}

view Legend() {
  <footer>
    for phase in [Phase.drive, :wash, :rinse, :dry] {
      <span><PhaseIcon phase={phase}/>{phase.label}</span>
    }
    <span><i class="dashes"></i>"If you started a dog that isn't safe"</span>
    <span class="hint">"Select any point to open its arithmetic."</span>
  </footer>
}

view PhaseIcon(phase: Phase) {
  <Icon
    name={match phase {
      :departure | :drive => icons.truck
      :wash => icons.bubbles
      :rinse => icons.shower_head
      :dry => icons.wind
      :skip => icons.ban
      :refill => icons.droplets
    }}
  />
}
