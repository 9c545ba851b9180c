test "an amount is printed to its last digit" {
  expect Unit.litres.show(1805) == "180.5 L"
  expect Unit.litres.show(-4) == "−0.4 L"
  expect Unit.percent.show(90) == "90%"
  expect Unit.watt_hours.show_change(120) == "+120 Wh"
  expect Unit.watt_hours.show_change(-120) == "−120 Wh"
  expect Unit.litres.show_change(0) == "0.0 L"
}

test "a number may be typed with a point, a comma or neither" {
  expect Unit.minutes.parse(" 7 ") == 70
  expect Unit.minutes.parse("7,5") == 75
  expect Unit.minutes.parse("7,50") == 75
  expect Unit.watts.parse("1500,0") == 1500
  expect Unit.minutes.parse(".5") == 5
  expect Unit.watts.parse("1500") == 1500
}

test "what isn't a number in this unit is refused" {
  expect Unit.minutes.parse(each("", ".", "soon", "-3", "7.25", "1.2.3", "9223372036854775807"))
    is none
  expect Unit.watts.parse(each("1,500", "1.5")) is none
}

test "only zeros may trail a figure" (unit: Unit) {
  expect unit.parse(each(",", "8..", "8.0.", "8.0x", "8.é", "8. 0", "8.-0")) is none
}

test "what a field shows reads back" (unit: Unit, amount: u16) {
  expect unit.parse(unit.digits(amount)) == Int(amount)
}

test "every spelling of an amount reads as that amount, and anything finer is refused" (
  unit: Unit,
  amount: u16,
  zero_count: u8,
  pick: u8,
) {
  (whole, tenths) = if unit.has_tenths { (amount / 10, "{amount % 10}") } else { (amount, "") }
  padded = "{whole}.{tenths}{"0".repeat(zero_count)}"
  could_be_thousands = not unit.has_tenths and 1 <= amount <= 999 and zero_count == 3
  expect unit.parse(padded) == if could_be_thousands { none } else { some(Int(amount)) }
  expect unit.parse("{padded}{pick % 9 + 1}{each("", "0")}") is none
  if tenths is "" | "0" { expect unit.parse("{whole}.") == Int(amount) }
}

test "a comma or a point between thousands never starts the decimals" (unit: Unit, pick: u16) {
  if unit.has_tenths { return }
  expect unit.parse("{pick % 999 + 1}{each(",", ".")}000") is none
}

test "three zeros may trail a figure that can't mean thousands" {
  expect Unit.watt_hours.parse("1000.000") == 1000 and Unit.watt_hours.parse("0.000") == 0
  expect Unit.litres.parse("8.000") == 80
}
