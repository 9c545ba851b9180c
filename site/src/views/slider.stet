// An amount to drag, or to type exactly. This only reports what she does. day_slider.stet makes
// that a change to the day, and add_dog.stet keeps it in the new dog's form.
import ../presses/touching
import ../rules/stops { longest_wait }
import ../rules/units { Unit }
import ./sliding
import ./typed_field { TypedField }

// The amounts that a slider takes. A drag goes by notches, but a typed figure needn't.
pub data Range { unit: Unit, low: Int, high: Int, notch: Int }

pub const wait_range = Range { unit: :minutes, low: 0, high: longest_wait, notch: 10 }

pub fn Range.parse(self, typed: Str) -> Int? {
  number = try @unit.parse(typed)
  if @low <= number <= @high { number } else { none }
}

// Why a figure was refused, as the end of a sentence.
pub fn Range.demand(self) -> Text {
  kind = if @unit.has_tenths { "a number with at most one decimal" } else { "a whole number" }
  "has to be {kind}, from {@unit.digits(@low)} to {@unit.show(@high)}."
}

// The amount at the notch that's nearest to this share of the way along.
fn Range.at(self, share: F64) -> Int {
  notches = (@high - @low) / @notch
  @low + @notch * (share * F64(notches)).round().to_int_clamped(0, notches)
}

// The knob is at `amount`, and the field shows `text`. A finger's slide begins with
// `on.slide_start`, and if `on.take_back` follows, its moves weren't meant. Moves that have no
// `on.gesture_end` between them are one drag or one run of keys.
pub view Slider(
  label: Str,
  range: Range,
  amount: Int,
  text: Str,
  is_invalid: Bool = false,
  children: view(),
  on.move: Int,
  on.finish_typing: Text,
  on.slide_start,
  on.take_back,
  on.gesture_end,
) {
  live finger = sliding.slide(
    on.start: on.slide_start(),
    on.slide: slide_to(value),
    on.take_back: on.take_back(),
  )

  fn slide_to(share: F64) {
    number = range.at(share)
    if number != amount { on.move(number) }
  }

  <div class="slider">
    <span class="name">{label}</span>
    <span class="entry">
      <TypedField
        class="figure"
        inputmode="decimal"
        aria-label="{label}, typed"
        aria-invalid={is_invalid}
        text={text}
        on.finish={on.finish_typing(value)}
      />
      <small>{range.unit.symbol.trim()}</small>
    </span>
    <input
      type="range"
      aria-label={label}
      aria-valuetext={range.unit.show(amount)}
      min={range.low}
      max={range.high}
      step={range.notch}
      value={amount}
      // The browser would move the slider to any touch, so a finger goes by `sliding` instead.
      on.input={if not touching.is_touching { on.move(value) }}
      on.pointerdown={
        on.gesture_end()
        @finger.land(event)
      }
      on.pointermove={@finger.follow(event)}
      on.pointerup={
        @finger.lift()
        on.gesture_end()
      }
      on.pointercancel={@finger.cancel()}
      on.blur={on.gesture_end()}
    />
    children()
  </div>
}
