import test_tabs { BrowserTab, css, in_row }
import ../helpers {
  card, desktop, enter_figure, figures, names, outcomes, phone, score, shown_and_saved,
}

with test_tabs

test "a tap on the hint finishes a typed rinse time, and does nothing else" {
  set_time_limit(120s)
  tab = phone.open_inspector()
  tab.tap(card("Juno"))
  rinse = "Juno's rinse time, typed"
  for x in [20.0, 130.0, 180.0, 260.0, 320.0] {
    tab.type(rinse, "25")
    tab.finger_down(css(".own-rinse .note"), x, 9.0)
    tab.finger_up()
    expect tab.value(rinse) == "25.0" and outcomes(tab)[1] == "Don't start"
    expect tab.has_text(css(".verdict"), "you need 1.4 L more water.")
    expect not tab.is_focused(rinse)
    tab.tap("Undo")
    expect tab.value(rinse) == "10.5" and tab.is_disabled("Undo")
  }
}

fn planned(tab: BrowserTab) -> List<Text> { tab.texts(css(".stop-plan :is(.summary strong, li)")) }

test "'Plan my stops' opens the plan, though the figure that it finishes puts a refill there" {
  set_time_limit(120s)
  device = each(phone, desktop)
  tab = device.open_assumptions()
  tab.type("Dryer power, typed", "4000")
  tab.press("enter")
  expect tab.count(css(".suggestion")) == 0
  tab.type("Dryer power, typed", "1500")
  device.press(tab, "Plan my stops")
  expect names(tab).size == 6
  expect planned(tab)
    == ["6 of 6 dogs safe", "0 minutes", "New stop before Moose needed for Moose 0 min"]
  device.press(tab, "Close")
  expect tab.value("Dryer power, typed") == "1500"
}

test "'Plan my stops' plans for the flow that it finishes" {
  set_time_limit(120s)
  tab = phone.open_assumptions()
  tab.type("Sprayer flow, typed", "5.5")
  tab.tap("Plan my stops")
  expect planned(tab)
    == ["5 of 6 dogs safe", "0 minutes", "New stop before Pickle needed for Pickle 0 min"]
}

test "a press on a button that the figure takes away only finishes the figure" {
  set_time_limit(120s)
  tab = phone.open_assumptions()
  tab.type("Sprayer flow, typed", "2")
  tab.tap("Plan my stops")
  expect tab.value("Sprayer flow, typed") == "2.0" and tab.count(css("dialog")) == 0
  expect outcomes(tab) == List.filled(6, "Safe to start")
  expect tab.has_text(css(".moment"), "Moose · Rinse")
  tab.tap("Undo")
  expect tab.value("Sprayer flow, typed") == "3.5" and tab.is_disabled("Undo")
}

test "a press on a suggestion that the figure changes only finishes the figure" {
  set_time_limit(120s)
  device = each(phone, desktop)
  tab = device.open_assumptions()
  tab.type("Sprayer flow, typed", "5.5")
  device.press(tab, css(".suggestion", showing: "Refill before Moose"))
  expect names(tab).size == 6 and tab.value("Sprayer flow, typed") == "5.5"
  expect tab.texts(css(".suggestion strong")) == ["Refill before Pickle"]
}

// A flow to type, a control to press, and whether that still offers the same once the flow counts.
// A flow of 2 makes every dog safe, which shrinks the verdict and takes out the skipped steps.
const finishes: List<(Text, Text, Bool)> = [
  ("2", card("Olive"), true),
  ("2", "Try a refill before Olive", true),
  ("2", css(".percent-switch"), true),
  ("2", in_row("Olive · Rinse", css(".reading[data-resource=fresh]")), true),
  ("2", "Start over", true),
  ("3.4", css(".suggestion"), true),
  ("2", css(".suggestion"), false),
  ("2", "Fresh water at Moose · Skipped", false),
]

test "a press that finishes a figure is the same as Enter, and then a press on that control" {
  set_time_limit(120s)
  (flow, control, acts) = finishes[each(0..finishes.size)]
  device = each(phone, desktop)
  var results = List<(Text, Text?)>()
  for has_entered in [true, false] {
    tab = device.open_inspector(browser: "{has_entered}")
    tab.type("Sprayer flow, typed", flow)
    if has_entered { tab.press("enter") }
    if acts or not has_entered { device.press(tab, control) }
    results.push(shown_and_saved(tab))
  }

  expect results[0] == results[1]
}

test "a press on Undo while it's disabled doesn't undo the figure that it finishes" {
  device = each(phone, desktop)
  tab = device.open_inspector()
  tab.type("Sprayer flow, typed", "2")

  // A test can't name a disabled control as its target.
  header = css(".console > header")
  (undo, frame) = (tab.bounding_box("Undo"), tab.bounding_box(header))
  (x, y) = (undo.x - frame.x + 16.0, undo.y - frame.y + 16.0)
  if device.has_touch {
    tab.finger_down(header, x, y)
    tab.finger_up()
  } else {
    tab.point_at(header, x, y)
    tab.pointer_down()
    tab.pointer_up()
  }

  expect tab.value("Sprayer flow, typed") == "2.0" and tab.is_enabled("Undo")
}

test "a dog that she has just renamed is still the one that its button removes" {
  tab = desktop.open()
  tab.click("This stop")
  tab.type("Dog's name", "Bear")
  tab.click("Remove Moose")
  expect names(tab) == ["Biscuit", "Juno", "Pickle", "Olive", "Willow"]
  tab.click("Undo")
  expect names(tab)[3] == "Bear"
}

test "'Use the usual' does nothing if the figure that it finishes changes the usual time" {
  tab = desktop.open()
  tab.type("Moose's rinse time", "30")
  tab.type("Double coat rinse, typed", "5")
  tab.click("Use the usual 16.2 min")
  expect tab.value("Moose's rinse time, typed") == "3.0"
    and tab.is_visible("Use the usual 13.5 min")
}

test "a mouse that leaves a button before it's let go only finishes the figure" {
  tab = desktop.open_assumptions()
  tab.type("Sprayer flow, typed", "5.5")
  tab.hover("Plan my stops")
  tab.pointer_down()
  tab.point_at("Plan my stops", -200.0, 10.0)
  tab.pointer_up()
  expect tab.count(css("dialog")) == 0 and score(tab) == "2/6"
}

test "a press on Undo takes back the figure that it finishes, and no earlier one" {
  set_time_limit(120s)
  device = each(phone, desktop)
  tab = device.open_assumptions()
  enter_figure(tab, "Dryer power", "1000")
  tab.type("Sprayer flow, typed", "5")
  device.press(tab, "Undo")
  expect figures(tab, ["Sprayer flow", "Dryer power"]) == ["3.5", "1000"]
  device.press(tab, "Redo")
  expect figures(tab, ["Sprayer flow", "Dryer power"]) == ["5.0", "1000"]
}

test "a press adds the suggested refill if the figure changes its count but not its gap" {
  set_time_limit(120s)
  device = each(phone, desktop)
  tab = device.open_assumptions()
  tab.type("Sprayer flow, typed", "4")
  device.press(tab, css(".suggestion", showing: "Refill before Moose"))
  expect names(tab)[2..5] == ["Pickle", "Refill stop", "Moose"]
  expect outcomes(tab).count(it => it == "Safe to start") == 5

  device.press(tab, "Undo")
  device.press(tab, "Assumptions")
  expect names(tab).size == 6 and tab.value("Sprayer flow, typed") == "4.0"
  device.press(tab, "Undo")
  expect tab.value("Sprayer flow, typed") == "3.5" and tab.is_disabled("Undo")
}
