// The control panel: a gauge and a trace for each resource, under the stops of the round.
import icons { Icon }
import page
import ../rules/levels { Resource }
import ../rules/steps { Phase }
import ../selection
import ../today
import ./cards { Cards }
import ./lane { Lane }
import ./percent_switch { PercentSwitch }
import ./refill_buttons { RefillGaps }

const selected_card = ".stop[aria-current=true]"

pub view Board() {
  task follow_selection {
    restart on selection.step.point(), selection.picks

    await next_draw()
    scroll_round_to("#selected-point", "#selected-point .dot")
  }

  // The round opens at the selected stop, and goes back to it if the window's width changes.
  task follow_width {
    loop {
      await next_draw()
      scroll_round_to(selected_card, selected_card)
      (width, _) = Window.size()
      while Window.size().0 == width { await Window.wait_for(["resize"]) }
    }
  }

  // The page itself moves only when she picks a point, and not when it opens or a step goes.
  task follow_picks {
    run while selection.picks > 0
    restart on selection.picks

    await next_draw()
    reveal_selected_lane()
  }

  <section class="panel" aria-label="Today's round">
    <div class="scroller" id="board-scroller">
      <div class="board" style.--stops="{today.day.stops.size}">
        <Corner/>
        <Cards/>
        <RefillGaps/>
        <div class="lanes" on.keydown={move_selection(event)}>
          for resource in Resource.all { <Lane resource={resource}/> }
        </div>
        <Axis/>
      </div>
    </div>
    <Legend/>
  </section>
}

// A long round scrolls sideways, unless it already shows all from the left edge of `first` to the
// right edge of `last`. This leaves the page itself where it is.
fn scroll_round_to(first: Str, last: Str) {
  left = page.rect(first) else return
  right = page.rect(last) else return
  frame = page.rect("#board-scroller") else return
  board = page.rect(".board") else return
  gauge = page.rect(".gauge") else return
  if left.x >= gauge.x + gauge.width and right.x + right.width <= frame.x + frame.width { return }

  middle = (left.x + right.x + right.width) / 2.0
  centered = middle - board.x - (frame.width + gauge.width) / 2.0
  Window.scroll("board-scroller", centered.to_int() else 0, 0)
}

// Where the inspector is a drawer, this puts the selected gauge and its trace in the middle of the
// room above it, unless they're in sight there already.
fn reveal_selected_lane() {
  gauge = page.rect(".lane:has(#selected-point) .gauge") else return
  inspector = page.rect("aside") else return
  whole_page = page.rect("html") else return
  is_drawer = inspector.x <= gauge.x
  if not is_drawer or (gauge.y >= 0.0 and gauge.y + gauge.height <= inspector.y) { return }

  centered = gauge.y - whole_page.y - (inspector.y - gauge.height) / 2.0
  Window.scroll("html", 0, centered.to_int() else 0)
}

fn move_selection(event: KeyEvent) {
  match event.key {
    "ArrowLeft" => selection.move_by(-1)
    "ArrowRight" => selection.move_by(1)
    "ArrowUp" => selection.change_trace_by(-1)
    "ArrowDown" => selection.change_trace_by(1)
    else => return
  }

  event.prevent_default()
  Window.focus("selected-point")
}

view Corner() {
  <div class="corner board-side">
    <h2>"Today's round"</h2>
    <p class="moment">
      <span class="eyebrow">"Gauges at"</span>
      <span>{selection.step.title()}</span>
    </p>
  </div>
}

view Axis() {
  <div class="board-side"></div>
  <div class="axis" aria-hidden="true">
    for step in today.steps key step.point() {
      if step.phase is :departure | :skip { continue }
      <span data-phase={step.phase} class.selected={step.point() == selection.step.point()}>
        <PhaseIcon phase={step.phase}/>
      </span>
    }
  </div>
}

view Legend() {
  <footer>
    // Inside the scroller, focusing this would scroll a long round back to its start.
    <PercentSwitch/>
    for phase in [Phase.drive, :wash, :rinse, :dry] {
      <span><PhaseIcon phase={phase}/>{phase.label}</span>
    }
    <span><i class="dashes"></i>"If you started a dog that isn't safe"</span>
    <span class="hint">"Select any point to open its arithmetic."</span>
  </footer>
}

view PhaseIcon(phase: Phase) {
  <Icon
    name={match phase {
      :departure | :drive => icons.truck
      :wash => icons.bubbles
      :rinse => icons.shower_head
      :dry => icons.wind
      :skip => icons.ban
      :refill => icons.droplets
    }}
  />
}
