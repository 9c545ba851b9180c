// An amount to drag, or to type exactly.
import widgets/toasts
import ../plan
import ../rules/rates { Rate }
import ../rules/units { Unit }

pub view Slider(label: Str, unit: Unit, amount: Int, low: Int, high: Int, step: Int, on.set: Int) {
  fn accept(typed: Str) {
    if unit.parse(typed) is some(number) and low <= number <= high {
      on.set(number)
      plan.end_gesture()
    } else {
      kind = if unit.has_tenths { "a number with at most one decimal" } else { "a whole number" }
      toasts.show(
        "{label} has to be {kind}, from {unit.digits(low)} to {unit.show(high)}.",
        kind: :warning,
      )
    }
  }

  <div class="slider">
    <span class="name">{label}</span>
    <span class="entry">
      <input
        class="figure"
        inputmode="decimal"
        autocomplete="off"
        aria-label="{label}, typed"
        value={unit.digits(amount)}
        on.change={accept(value)}
      />
      <small>{unit.symbol.trim()}</small>
    </span>
    <input
      type="range"
      aria-label={label}
      aria-valuetext={unit.show(amount)}
      min={low}
      max={high}
      step={step}
      value={amount}
      on.input={on.set(value)}
      on.pointerup={plan.end_gesture()}
      on.blur={plan.end_gesture()}
    />
  </div>
}

pub view RateSlider(rate: Rate) {
  <Slider
    label={rate.label}
    unit={rate.unit}
    amount={plan.today.rates.get(rate)}
    low={rate.low}
    high={rate.high}
    step={rate.step}
    on.set={plan.set_rate(rate, value)}
  />
}
