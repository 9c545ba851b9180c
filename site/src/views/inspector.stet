// The panel beside the traces.
import ./assumptions { Assumptions }

pub view Inspector() {
  <aside class="panel" aria-label="Inspector">
    <div class="contents"><Assumptions/></div>
  </aside>
}
