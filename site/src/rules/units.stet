// Every amount is a whole number of the last digit that the page prints, so 3.5 L is kept as 35.
// Nothing is rounded as it's printed, which is why the figures on the screen add up exactly.

pub table Unit         | symbol: Str | has_tenths: Bool {
  litres               | " L"        | true
  minutes              | " min"      | true
  litres_a_minute      | " L/min"    | true
  percent              | "%"         | false
  watts                | " W"        | false
  watt_hours           | " Wh"       | false
  watt_hours_per_litre | " Wh/L"     | false
}

// Whether `amount` is the nearest whole number at or above top ÷ bottom.
pub spec fn is_rounded_up(amount: Int, top: Int, bottom: Int) -> Bool {
  top <= amount * bottom < top + bottom
}

// Whether `amount` is the nearest whole number at or below top ÷ bottom.
pub spec fn is_rounded_down(amount: Int, top: Int, bottom: Int) -> Bool {
  top - bottom < amount * bottom <= top
}

// The bare number, as it's typed in a field.
pub fn Unit.digits(self, amount: Int) -> Text {
  sign = if amount < 0 { "−" } else { "" }
  size = amount.abs()
  if @has_tenths { "{sign}{size / 10}.{size % 10}" } else { "{sign}{size}" }
}

pub fn Unit.show(self, amount: Int) -> Text { "{@digits(amount)}{@symbol}" }

pub fn Unit.show_change(self, amount: Int) -> Text {
  if amount > 0 { "+{@show(amount)}" } else { @show(amount) }
}

// Reads what someone typed. It refuses a number that's finer than the unit, and doesn't round it.
pub fn Unit.parse(self, typed: Str) -> Int? {
  text = typed.trim().replace(",", ".")
  if text is "" | "." { return none }
  (whole_digits, after_point) = text.cut('.')
  whole = if whole_digits.is_empty() { 0 } else { try whole_digits.parse_digits(10) }
  decimals = (after_point else "").pad_end(1, '0')

  places = if @has_tenths { 1 } else { 0 }
  if decimals.bytes[places..].any(digit => digit != '0') { return none }
  if @has_tenths {
    return (try whole.checked_mul(10)).checked_add(try decimals[0].to_digit(10))
  }

  // Zeros do change the value if "1,000" or "1.000" means a thousand, and there's no telling
  // whether it does.
  if 1 <= whole <= 999 and decimals.size == 3 { return none }
  whole
}
