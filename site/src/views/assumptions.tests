import test_tabs
import ../helpers { desktop, headline }

with test_tabs

test "the first dog she couldn't finish changes with the sprayer's flow" {
  tab = desktop.open_assumptions()
  tab.type("Sprayer flow", "60")
  expect headline(tab) == "Juno is the first dog you couldn't safely finish"
  tab.type("Sprayer flow", "25")
  expect headline(tab) == "Olive is the first dog you couldn't safely finish"
  expect tab.value("Sprayer flow, typed") == "2.5"
}

test "every rate has a slider that reaches both its ends" {
  set_time_limit(120s)
  tab = desktop.open_assumptions()
  for rate in Rate.all {
    for end in [rate.high, rate.low] {
      tab.type(rate.label, "{end}")
      expect tab.value("{rate.label}, typed") == rate.unit.digits(end)
    }
  }
}
