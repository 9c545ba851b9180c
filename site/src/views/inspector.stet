// The panel beside the traces, or on a narrow screen, the drawer below them.
import icons { Icon }
import widgets/tabs
import ../selection { Pane }
import ../today
import ./arithmetic { Arithmetic }
import ./assumptions { Assumptions }
import ./stop_details { StopDetails }
import ./wording { tone_of }

pub view Inspector() {
  <aside class="panel" class.up={selection.is_drawer_up} aria-label="Inspector">
    <DrawerHandle/>
    <tabs.Tabs
      id="inspector"
      aria-label="Inspector"
      items={Pane.all}
      selected={selection.pane}
      on.select={selection.show(value)}
    >
      view label(pane) { {pane.label} }
    </tabs.Tabs>
    <tabs.Panel id="inspector" class="contents" key={selection.pane}>
      match selection.pane {
        :arithmetic => <Arithmetic/>
        :stop => <StopDetails/>
        :assumptions => <Assumptions/>
      }
    </tabs.Panel>
  </aside>
}

// This repeats the verdict, which has usually scrolled away by the time that she drags a slider.
view DrawerHandle() {
  <button
    class="handle plain"
    data-tone={tone_of(today.first_trouble)}
    aria-expanded={selection.is_drawer_up}
    on.click={selection.toggle_drawer()}
  >
    <span>
      "{today.safe_count}/{today.dog_count} dogs safe"
      if today.first_skipped is some(visit) { " · trouble starts at {visit.stop.name()}" }
    </span>
    <Icon name={if selection.is_drawer_up { icons.chevron_down } else { icons.chevron_up }}/>
  </button>
}
