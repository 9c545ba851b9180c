// A slider for an amount in today's day, which changes as she drags.
import widgets/toasts
import ../changes { Setting }
import ../history { Gesture }
import ../rules/rates { Rate }
import ../today
import ./slider { Range, Slider }

// A typed figure that's refused gives way to the amount that's still in force.
pub view DaySlider(label: Str, range: Range, amount: Int, on.set: Setting) {
  var gesture: Gesture? = none

  fn current_gesture() -> Gesture {
    current = @gesture else history.new_gesture()
    @gesture = current
    current
  }

  fn accept(typed: Str) {
    if range.parse(typed) is some(number) {
      // Another spelling of the same amount is no change, so it gives no dog its own rinse time.
      if number != amount {
        on.set(Setting { amount: number, gesture: history.new_gesture() })
      }
    } else {
      toasts.show("{label} {range.demand()}", kind: :warning)
    }
  }

  <Slider
    label={label}
    range={range}
    amount={amount}
    text={range.unit.digits(amount)}
    on.move={on.set(Setting { amount: value, gesture: current_gesture() })}
    on.finish_typing={accept(value)}
    on.take_back={changes.take_back(current_gesture())}
    on.gesture_end={@gesture = none}
  />
}

pub view RateSlider(rate: Rate) {
  <DaySlider
    label={rate.label}
    range={Range { unit: rate.unit, low: rate.low, high: rate.high, notch: rate.notch }}
    amount={today.day.rates.get(rate)}
    on.set={changes.set_rate(rate, value)}
  />
}
