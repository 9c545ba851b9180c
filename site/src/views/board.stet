// The control panel: a gauge and a trace for each resource, under the stops of the round.
import icons { Icon }
import page
import ../plan
import ../rules/levels { Resource }
import ../rules/steps { Phase }
import ../selection
import ./cards { Cards }
import ./lane { Lane }
import ./refill_buttons { RefillGaps }

pub view Board() {
  task follow_selection {
    restart on selection.step.point(), selection.picks

    await next_draw()
    reveal_selected_point()
  }

  // The page itself moves only when she picks a point, and not when it opens or a step goes.
  task follow_picks {
    run while selection.picks > 0
    restart on selection.picks

    await next_draw()
    reveal_selected_lane()
  }

  <section class="panel" aria-label="Today's round">
    <div class="scroller" id="board-scroller">
      <div class="board" style.--stops="{plan.today.stops.size}">
        <Corner/>
        <Cards/>
        <RefillGaps/>
        <div class="lanes" on.keydown={move_selection(event)}>
          for resource in Resource.all { <Lane resource={resource}/> }
        </div>
        <Axis/>
      </div>
    </div>
    <Legend/>
  </section>
}

// A long round scrolls sideways. This leaves the page itself where it is.
fn reveal_selected_point() {
  point = page.rect("#selected-point") else return
  dot = page.rect("#selected-point .dot") else return
  frame = page.rect("#board-scroller") else return
  board = page.rect(".board") else return
  gauge = page.rect(".gauge") else return
  if point.x >= gauge.x + gauge.width and dot.x + dot.width <= frame.x + frame.width { return }

  centered = point.x - board.x - (frame.width + gauge.width) / 2.0
  Window.scroll("board-scroller", centered.to_int() else 0, 0)
}

// Where the inspector is a drawer, this puts the selected gauge and its trace in the middle of the
// room above it, unless they're in sight there already.
fn reveal_selected_lane() {
  gauge = page.rect(".lane:has(#selected-point) .gauge") else return
  inspector = page.rect("aside") else return
  whole_page = page.rect("html") else return
  is_drawer = inspector.x <= gauge.x
  if not is_drawer or (gauge.y >= 0.0 and gauge.y + gauge.height <= inspector.y) { return }

  centered = gauge.y - whole_page.y - (inspector.y - gauge.height) / 2.0
  Window.scroll("html", 0, centered.to_int() else 0)
}

fn move_selection(event: KeyEvent) {
  match event.key {
    "ArrowLeft" => selection.move_by(-1)
    "ArrowRight" => selection.move_by(1)
    "ArrowUp" => selection.change_trace_by(-1)
    "ArrowDown" => selection.change_trace_by(1)
    else => return
  }

  event.prevent_default()
  Window.focus("selected-point")
}

view Corner() {
  <div class="corner board-side">
    <h2>"Today's round"</h2>
    <p class="moment">
      <span class="eyebrow">"Gauges at"</span>
      <span>{selection.step.title()}</span>
    </p>
  </div>
}

view Axis() {
  <div class="board-side"></div>
  <div class="axis" aria-hidden="true">
    for step in plan.steps key step.point() {
      if step.phase is :departure | :skip { continue }
      <span data-phase={step.phase} class.selected={step.point() == selection.step.point()}>
        <PhaseIcon phase={step.phase}/>
      </span>
    }
  </div>
}

view Legend() {
  <footer>
    for phase in [Phase.drive, :wash, :rinse, :dry] {
      <span><PhaseIcon phase={phase}/>{phase.label}</span>
    }
    <span><i class="dashes"></i>"If you started a dog that isn't safe"</span>
    <span class="hint">"Select any point to open its arithmetic."</span>
  </footer>
}

view PhaseIcon(phase: Phase) {
  <Icon
    name={match phase {
      :departure | :drive => icons.truck
      :wash => icons.bubbles
      :rinse => icons.shower_head
      :dry => icons.wind
      :skip => icons.ban
      :refill => icons.droplets
    }}
  />
}
