// An amount to drag, or to type exactly.
import widgets/toasts
import ../plan { Gesture, Setting }
import ../rules/rates { Rate }
import ../rules/units { Unit }
import ./typed_field { TypedField }

// The browser moves a slider to a finger as soon as it lands, though she may only be scrolling. So
// that first amount is held until the finger slides along or lifts, and a scroll drops it.
type Landing = nothing_held | expected | held(Int)

// A typed figure that's refused gives way to the amount that's still in force. In a form, none is
// in force yet, so what she typed stays, with the reason, until she gives a good one.
pub view Slider(
  label: Str,
  unit: Unit,
  amount: Int,
  low: Int,
  high: Int,
  step: Int,
  is_in_form: Bool = false,
  on.set: Setting,
  on.refuse,
) {
  var landing = Landing.nothing_held
  var gesture: Gesture? = none
  var mistyped: Text? = none
  live kind = if unit.has_tenths { "a number with at most one decimal" } else { "a whole number" }
  live demand = "has to be {@kind}, from {unit.digits(low)} to {unit.show(high)}."

  fn set(number: Int, part_of: Gesture) {
    @mistyped = none
    on.set(Setting { amount: number, gesture: part_of })
  }

  fn current_gesture() -> Gesture {
    current = @gesture else plan.new_gesture()
    @gesture = current
    current
  }

  fn slide_to(number: Int) {
    if @landing == :expected {
      @landing = :held(number)
    } else {
      @landing = :nothing_held
      set(number, current_gesture())
    }
  }

  fn let_go() {
    if @landing is :held(number) { set(number, current_gesture()) }
    end_gesture()
  }

  fn end_gesture() {
    @landing = :nothing_held
    @gesture = none
  }

  fn accept(typed: Str) {
    if unit.parse(typed) is some(number) and low <= number <= high {
      // Another spelling of the same amount is no change, so it gives no dog its own rinse time.
      if number != amount or @mistyped is not none { set(number, plan.new_gesture()) }
    } else {
      if is_in_form { @mistyped = typed } else { toasts.show("{label} {@demand}", kind: :warning) }
      on.refuse()
    }
  }

  <div class="slider">
    <span class="name">{label}</span>
    <span class="entry">
      <TypedField
        class="figure"
        inputmode="decimal"
        aria-label="{label}, typed"
        aria-invalid={@mistyped is not none}
        text={@mistyped else unit.digits(amount)}
        on.finish={accept(value)}
      />
      <small>{unit.symbol.trim()}</small>
    </span>
    <input
      type="range"
      aria-label={label}
      aria-valuetext={unit.show(amount)}
      min={low}
      max={high}
      step={step}
      value={amount}
      on.pointerdown={
        end_gesture()
        if event.touch or event.pen { @landing = :expected }
      }
      on.input={slide_to(value)}
      on.pointerup={let_go()}
      on.pointercancel={end_gesture()}
      on.blur={@gesture = none}
    />
    if is_in_form {
      <p class="mistake" role="alert">
        if @mistyped is not none { "This {@demand}" }
      </p>
    }
  </div>
}

pub view RateSlider(rate: Rate) {
  <Slider
    label={rate.label}
    unit={rate.unit}
    amount={plan.today.rates.get(rate)}
    low={rate.low}
    high={rate.high}
    step={rate.step}
    on.set={plan.set_rate(rate, value)}
  />
}
