// The switch under the battery's gauge.
import ../display

pub view PercentSwitch() {
  <label class="percent-switch">
    <input
      type="checkbox"
      role="switch"
      checked={display.is_battery_in_percent}
      on.change={display.show_battery_in_percent(checked)}
    />
    "Show battery in percent"
  </label>
}
