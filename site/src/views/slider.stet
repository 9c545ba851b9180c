// An amount to drag, or to type exactly.
import widgets/toasts
import ../changes { Setting }
import ../history { Gesture }
import ../presses/touching
import ../rules/rates { Rate }
import ../rules/units { Unit }
import ../today
import ./sliding
import ./typed_field { TypedField }

// A typed figure that's refused gives way to the amount that's still in force. In a form, none is
// in force yet, so what she typed stays, with the reason, until she gives a good one.
pub view Slider(
  label: Str,
  unit: Unit,
  amount: Int,
  low: Int,
  high: Int,
  step: Int,
  is_in_form: Bool = false,
  on.set: Setting,
  on.refuse,
) {
  var gesture: Gesture? = none
  var mistyped: Text? = none
  var before_slide: (Int, Text?) = (amount, none)
  live finger = sliding.slide(
    on.start: @before_slide = (amount, @mistyped),
    on.slide: slide_to(value),
    on.take_back: take_back(),
  )
  live kind = if unit.has_tenths { "a number with at most one decimal" } else { "a whole number" }
  live demand = "has to be {@kind}, from {unit.digits(low)} to {unit.show(high)}."

  fn set(number: Int, part_of: Gesture) {
    @mistyped = none
    on.set(Setting { amount: number, gesture: part_of })
  }

  fn current_gesture() -> Gesture {
    current = @gesture else history.new_gesture()
    @gesture = current
    current
  }

  fn slide_to(share: F64) {
    notches = (high - low) / step
    number = low + step * (share * F64(notches)).round().to_int_clamped(0, notches)
    if number != amount { set(number, current_gesture()) }
  }

  fn take_back() {
    if is_in_form {
      set(@before_slide.0, current_gesture())
      @mistyped = @before_slide.1
      if @mistyped is not none { on.refuse() }
    } else {
      changes.take_back(current_gesture())
    }
  }

  fn accept(typed: Str) {
    if unit.parse(typed) is some(number) and low <= number <= high {
      // Another spelling of the same amount is no change, so it gives no dog its own rinse time.
      if number != amount or @mistyped is not none { set(number, history.new_gesture()) }
    } else {
      if is_in_form { @mistyped = typed } else { toasts.show("{label} {@demand}", kind: :warning) }
      on.refuse()
    }
  }

  <div class="slider">
    <span class="name">{label}</span>
    <span class="entry">
      <TypedField
        class="figure"
        inputmode="decimal"
        aria-label="{label}, typed"
        aria-invalid={@mistyped is not none}
        text={@mistyped else unit.digits(amount)}
        on.finish={accept(value)}
      />
      <small>{unit.symbol.trim()}</small>
    </span>
    <input
      type="range"
      aria-label={label}
      aria-valuetext={unit.show(amount)}
      min={low}
      max={high}
      step={step}
      value={amount}
      // The browser would move the slider to any touch, so a finger goes by `sliding` instead.
      on.input={if not touching.is_touching { set(value, current_gesture()) }}
      on.pointerdown={
        @gesture = none
        @finger.land(event)
      }
      on.pointermove={@finger.follow(event)}
      on.pointerup={
        @finger.lift()
        @gesture = none
      }
      on.pointercancel={@finger.cancel()}
      on.blur={@gesture = none}
    />
    if is_in_form {
      <p class="mistake" role="alert">
        if @mistyped is not none { "This {@demand}" }
      </p>
    }
  </div>
}

pub view RateSlider(rate: Rate) {
  <Slider
    label={rate.label}
    unit={rate.unit}
    amount={today.day.rates.get(rate)}
    low={rate.low}
    high={rate.high}
    step={rate.step}
    on.set={changes.set_rate(rate, value)}
  />
}
