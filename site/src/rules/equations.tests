test "an equation knows which way its answer was rounded" {
  time = Term { label: "Time", unit: :minutes, amount: 105 }
  water = Formula(time).then(:times, Term { label: "Flow", unit: :litres_a_minute, amount: 35 })
  expect water.gives("Water", :litres, 368).rounded(:up).rounding() == :up
  expect water.gives("Water", :litres, 367).rounded(:down).rounding() == :down
  expect Formula(time).then(:plus, time).gives("Twice", :minutes, 210).rounding() == :exact
}

test "an answer that's rounded the wrong way, or too far, is refused" {
  time = Term { label: "Time", unit: :minutes, amount: 105 }
  water = Formula(time).then(:times, Term { label: "Flow", unit: :litres_a_minute, amount: 35 })
  (amount, direction) = each(
    (367, Rounding.up),
    (369, Rounding.up),
    (368, Rounding.down),
    (366, Rounding.down),
    (367, Rounding.exact),
    (368, Rounding.exact),
  )
  expect water.gives("Water", :litres, amount).rounded(direction).checked_rounding() is none
}
