// An amount to drag, or to type exactly.
import widgets/toasts
import ../plan
import ../rules/rates { Rate }
import ../rules/units { Unit }
import ./typed_field { TypedField }

// The browser moves a slider to a finger as soon as it lands, though she may only be scrolling. So
// that first amount is held until the finger slides along or lifts, and a scroll drops it.
type Landing = nothing_held | expected | held(Int)

pub view Slider(label: Str, unit: Unit, amount: Int, low: Int, high: Int, step: Int, on.set: Int) {
  var landing = Landing.nothing_held

  fn slide_to(number: Int) {
    if @landing == :expected {
      @landing = :held(number)
    } else {
      @landing = :nothing_held
      on.set(number)
    }
  }

  fn let_go() {
    if @landing is :held(number) { on.set(number) }
    end_gesture()
  }

  fn end_gesture() {
    @landing = :nothing_held
    plan.end_gesture()
  }

  fn accept(typed: Str) {
    if unit.parse(typed) is some(number) and low <= number <= high {
      on.set(number)
      plan.end_gesture()
    } else {
      kind = if unit.has_tenths { "a number with at most one decimal" } else { "a whole number" }
      toasts.show(
        "{label} has to be {kind}, from {unit.digits(low)} to {unit.show(high)}.",
        kind: :warning,
      )
    }
  }

  <div class="slider">
    <span class="name">{label}</span>
    <span class="entry">
      <TypedField
        class="figure"
        inputmode="decimal"
        aria-label="{label}, typed"
        text={unit.digits(amount)}
        on.finish={accept(value)}
      />
      <small>{unit.symbol.trim()}</small>
    </span>
    <input
      type="range"
      aria-label={label}
      aria-valuetext={unit.show(amount)}
      min={low}
      max={high}
      step={step}
      value={amount}
      on.pointerdown={if event.touch or event.pen { @landing = :expected }}
      on.input={slide_to(value)}
      on.pointerup={let_go()}
      on.pointercancel={end_gesture()}
      on.blur={plan.end_gesture()}
    />
  </div>
}

pub view RateSlider(rate: Rate) {
  <Slider
    label={rate.label}
    unit={rate.unit}
    amount={plan.today.rates.get(rate)}
    low={rate.low}
    high={rate.high}
    step={rate.step}
    on.set={plan.set_rate(rate, value)}
  />
}
