import test_tabs { BrowserTab, css, open_tab }
import ../helpers { gauges, headline }

with test_tabs

fn open_assumptions() -> BrowserTab {
  tab = open_tab("/")
  tab.click("Assumptions")
  tab
}

test "the first dog she couldn't finish changes with the sprayer's flow" {
  tab = open_assumptions()
  tab.type("Sprayer flow", "60")
  expect headline(tab) == "Juno is the first dog you couldn't safely finish"
  tab.type("Sprayer flow", "25")
  expect headline(tab) == "Olive is the first dog you couldn't safely finish"
  expect tab.value("Sprayer flow, typed") == "2.5"
}

test "every rate has a slider that reaches both its ends" {
  set_time_limit(120s)
  tab = open_assumptions()
  for rate in Rate.all {
    for end in [rate.high, rate.low] {
      tab.type(rate.label, "{end}")
      expect tab.value("{rate.label}, typed") == rate.unit.digits(end)
    }
  }
}

test "the verdict follows a drag before it's let go, and one undo takes back the whole drag" {
  tab = open_assumptions()
  tab.point_at("Sprayer flow", 80.0, 12.0)
  tab.pointer_down()
  for x in [120.0, 60.0, 20.0] { tab.point_at("Sprayer flow", x, 12.0) }
  expect headline(tab) == "You can finish every dog and keep your reserve"
  tab.pointer_up()
  tab.click("Undo")
  expect tab.value("Sprayer flow, typed") == "3.5" and tab.is_disabled("Undo")
  tab.press("ctrl+shift+z")
  expect headline(tab) == "You can finish every dog and keep your reserve"
}

test "a typed figure is used, and outlasts a reload" {
  tab = open_assumptions()
  tab.type("Fresh tank size, typed", "150.5")
  tab.press("enter")
  tab.reload()
  expect gauges(tab)[0] == "−20.1 L"
}

test "a trailing point or zeros are accepted, but a finer figure changes nothing" {
  (rate, typed, shown) = each(
    (Rate.flow, "8.00", "8.0"),
    (Rate.flow, "8.", "8.0"),
    (Rate.flow, "4.50", "4.5"),
    (Rate.dryer, "1600.0", "1600"),
    (Rate.flow, "8.05", "3.5"),
    (Rate.dryer, "1600.5", "1500"),
  )
  tab = open_assumptions()
  tab.type("{rate.label}, typed", typed)
  tab.press("enter")
  expect tab.value("{rate.label}, typed") == shown
}

test "a thousand that's typed with a comma or a point doesn't set the battery reserve to 1 Wh" {
  tab = open_assumptions()
  tab.type("Battery reserve, typed", each("1,000", "1.000"))
  tab.press("enter")
  expect tab.has_text(css(".toast"), "Battery reserve has to be a whole number")
  expect tab.value("Battery reserve, typed") == "500" and tab.is_disabled("Undo")
}

test "a figure that can't be used is put back, with the reason" {
  tab = open_assumptions()
  tab.type("Sprayer flow, typed", each("", "fast", "0", "12.1", "3.55"))
  tab.press("enter")
  expect tab.has_text(css(".toast"), "from 0.5 to 12.0 L/min")
  expect tab.value("Sprayer flow, typed") == "3.5" and tab.is_disabled("Undo")
}

test "two tabs keep each other's changes, and neither can undo the other's" {
  one = open_assumptions()
  other = open_assumptions()
  one.type("Sprayer flow", "20")
  other.type("Dryer power", "1000")
  expect one.value("Dryer power") == "1000" and other.value("Sprayer flow") == "20"
  expect one.is_disabled("Undo")
}
