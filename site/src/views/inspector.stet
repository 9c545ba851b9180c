// The panel beside the traces.
import widgets/tabs
import ../selection { Pane }
import ./arithmetic { Arithmetic }
import ./assumptions { Assumptions }
import ./stop_details { StopDetails }

pub view Inspector() {
  <aside class="panel" aria-label="Inspector">
    <tabs.Tabs
      id="inspector"
      aria-label="Inspector"
      items={Pane.all}
      selected={selection.pane}
      on.select={selection.show(value)}
    >
      view label(pane) { {pane.label} }
    </tabs.Tabs>
    <tabs.Panel id="inspector" class="contents" key={selection.pane}>
      match selection.pane {
        :arithmetic => <Arithmetic/>
        :stop => <StopDetails/>
        :assumptions => <Assumptions/>
      }
    </tabs.Panel>
  </aside>
}
