import test_tabs { BrowserTab, css, in_row }
import ./helpers {
  card, desktop, drawer_handle, enter_figure, figures, names, outcomes, phone, score,
}

with test_tabs

const wash_link = css(".sum[data-resource=fresh] .link", text: "Wash")

test "a double click on a dog's wash opens its arithmetic, and leaves the dirt's figure alone" {
  set_time_limit(120s)
  (dog, dirt, percent) =
    each(("Moose", "Muddy", "150"), ("Biscuit", "Tidy", "100"), ("Willow", "Grubby", "125"))
  tab = desktop.open()
  tab.click(card(dog))

  // The dirt's slider comes up under the link's lower half.
  tab.point_at(wash_link, 17.0, 22.0)
  tab.double_click(wash_link)
  expect tab.texts(css("aside h2")) == ["{dog} · Wash"]
  expect tab.value("{dirt} dog, typed") == percent
  expect outcomes(tab)[3] == "Don't start" and tab.is_disabled("Undo")
}

fn shown_and_saved(tab: BrowserTab) -> (Text, Text?) {
  // A trace shows its figure under the pointer, unless a menu covers the page.
  if not tab.is_visible(css("[role=menu]")) { tab.hover(css("h1")) }
  (tab.screen(), tab.stored(:local, "day"))
}

// Controls that put something else under the pointer: the window's width, the clicks that lead to
// the control, and then the control.
const shifting: List<(Int, List<Text>, Text)> = [
  (1400, ["This stop"], wash_link),
  (1400, ["This stop"], css(".sum[data-resource=fresh] .link", text: "Rinse")),
  (1400, ["This stop"], "Fresh water on arrival"),
  (1400, ["Start over"], "Go back to the sample round"),
  (1400, [], css(".suggestion")),
  (390, [], drawer_handle),
  (390, [], "Fresh water at Moose · Rinse"),
  (390, ["Add a dog"], "Add to the round"),
  (390, ["Add a dog"], "Cancel"),
  (390, ["Plan my stops"], "Use this plan"),
]

test "a double click does just what its first half does, whatever comes under the pointer" {
  set_time_limit(120s)
  (width, steps, control) = shifting[each(0..shifting.size)]
  share = each(0.2, 0.8)
  var results = List<(Text, Text?)>()
  for is_double in [false, true] {
    tab = desktop.sized(width, 844).open(browser: "{is_double}")
    for step in steps { tab.click(step) }
    box = tab.bounding_box(control)
    tab.point_at(control, share * box.width, share * box.height)
    if is_double { tab.double_click(control) } else { tab.click(control) }
    results.push(shown_and_saved(tab))
  }

  expect results[0] == results[1]
}

test "both halves of a double click count on a control that stays" {
  tab = desktop.open()
  tab.double_click("Previous step")
  expect tab.texts(css("aside h2")) == ["Moose · Drive"]
}

test "a tap on the hint finishes a typed rinse time, and does nothing else" {
  set_time_limit(120s)
  tab = phone.open_inspector()
  tab.tap(card("Juno"))
  rinse = "Juno's rinse time, typed"
  for x in [20.0, 130.0, 180.0, 260.0, 320.0] {
    tab.type(rinse, "25")
    tab.finger_down(css(".own-rinse .note"), x, 9.0)
    tab.finger_up()
    expect tab.value(rinse) == "25.0" and outcomes(tab)[1] == "Don't start"
    expect tab.has_text(css(".verdict"), "you need 1.4 L more water.")
    expect not tab.is_focused(rinse)
    tab.tap("Undo")
    expect tab.value(rinse) == "10.5" and tab.is_disabled("Undo")
  }
}

fn planned(tab: BrowserTab) -> List<Text> { tab.texts(css(".stop-plan :is(.summary strong, li)")) }

test "'Plan my stops' opens the plan, though the figure that it finishes puts a refill there" {
  set_time_limit(120s)
  device = each(phone, desktop)
  tab = device.open_assumptions()
  tab.type("Dryer power, typed", "4000")
  tab.press("enter")
  expect tab.count(css(".suggestion")) == 0
  tab.type("Dryer power, typed", "1500")
  device.press(tab, "Plan my stops")
  expect names(tab).size == 6
  expect planned(tab)
    == ["6 of 6 dogs safe", "0 minutes", "New stop before Moose needed for Moose 0 min"]
  device.press(tab, "Close")
  expect tab.value("Dryer power, typed") == "1500"
}

test "'Plan my stops' plans for the flow that it finishes" {
  set_time_limit(120s)
  tab = phone.open_assumptions()
  tab.type("Sprayer flow, typed", "5.5")
  tab.tap("Plan my stops")
  expect planned(tab)
    == ["5 of 6 dogs safe", "0 minutes", "New stop before Pickle needed for Pickle 0 min"]
}

test "a press on a button that the figure takes away only finishes the figure" {
  set_time_limit(120s)
  tab = phone.open_assumptions()
  tab.type("Sprayer flow, typed", "2")
  tab.tap("Plan my stops")
  expect tab.value("Sprayer flow, typed") == "2.0" and tab.count(css("dialog")) == 0
  expect outcomes(tab) == List.filled(6, "Safe to start")
  expect tab.has_text(css(".moment"), "Moose · Rinse")
  tab.tap("Undo")
  expect tab.value("Sprayer flow, typed") == "3.5" and tab.is_disabled("Undo")
}

test "a press on a suggestion that the figure changes only finishes the figure" {
  set_time_limit(120s)
  device = each(phone, desktop)
  tab = device.open_assumptions()
  tab.type("Sprayer flow, typed", "5.5")
  device.press(tab, css(".suggestion", showing: "Refill before Moose"))
  expect names(tab).size == 6 and tab.value("Sprayer flow, typed") == "5.5"
  expect tab.texts(css(".suggestion strong")) == ["Refill before Pickle"]
}

// A flow to type, a control to press, and whether that still offers the same once the flow counts.
// A flow of 2 makes every dog safe, which shrinks the verdict and takes out the skipped steps.
const finishes: List<(Text, Text, Bool)> = [
  ("2", card("Olive"), true),
  ("2", "Try a refill before Olive", true),
  ("2", css(".percent-switch"), true),
  ("2", in_row("Olive · Rinse", css(".reading[data-resource=fresh]")), true),
  ("2", "Start over", true),
  ("3.4", css(".suggestion"), true),
  ("2", css(".suggestion"), false),
  ("2", "Fresh water at Moose · Skipped", false),
]

test "a press that finishes a figure is the same as Enter, and then a press on that control" {
  set_time_limit(120s)
  (flow, control, acts) = finishes[each(0..finishes.size)]
  device = each(phone, desktop)
  var results = List<(Text, Text?)>()
  for has_entered in [true, false] {
    tab = device.open_inspector(browser: "{has_entered}")
    tab.type("Sprayer flow, typed", flow)
    if has_entered { tab.press("enter") }
    if acts or not has_entered { device.press(tab, control) }
    results.push(shown_and_saved(tab))
  }

  expect results[0] == results[1]
}

test "a press on Undo while it's disabled doesn't undo the figure that it finishes" {
  device = each(phone, desktop)
  tab = device.open_inspector()
  tab.type("Sprayer flow, typed", "2")

  // A test can't name a disabled control as its target.
  header = css(".console > header")
  (undo, frame) = (tab.bounding_box("Undo"), tab.bounding_box(header))
  (x, y) = (undo.x - frame.x + 16.0, undo.y - frame.y + 16.0)
  if device.has_touch {
    tab.finger_down(header, x, y)
    tab.finger_up()
  } else {
    tab.point_at(header, x, y)
    tab.pointer_down()
    tab.pointer_up()
  }

  expect tab.value("Sprayer flow, typed") == "2.0" and tab.is_enabled("Undo")
}

test "a dog that she has just renamed is still the one that its button removes" {
  tab = desktop.open()
  tab.click("This stop")
  tab.type("Dog's name", "Bear")
  tab.click("Remove Moose")
  expect names(tab) == ["Biscuit", "Juno", "Pickle", "Olive", "Willow"]
  tab.click("Undo")
  expect names(tab)[3] == "Bear"
}

test "'Use the usual' does nothing if the figure that it finishes changes the usual time" {
  tab = desktop.open()
  tab.type("Moose's rinse time", "30")
  tab.type("Double coat rinse, typed", "5")
  tab.click("Use the usual 16.2 min")
  expect tab.value("Moose's rinse time, typed") == "3.0"
    and tab.is_visible("Use the usual 13.5 min")
}

test "a mouse that leaves a button before it's let go only finishes the figure" {
  tab = desktop.open_assumptions()
  tab.type("Sprayer flow, typed", "5.5")
  tab.hover("Plan my stops")
  tab.pointer_down()
  tab.point_at("Plan my stops", -200.0, 10.0)
  tab.pointer_up()
  expect tab.count(css("dialog")) == 0 and score(tab) == "2/6"
}

test "a press on Undo takes back the figure that it finishes, and no earlier one" {
  set_time_limit(120s)
  device = each(phone, desktop)
  tab = device.open_assumptions()
  enter_figure(tab, "Dryer power", "1000")
  tab.type("Sprayer flow, typed", "5")
  device.press(tab, "Undo")
  expect figures(tab, ["Sprayer flow", "Dryer power"]) == ["3.5", "1000"]
  device.press(tab, "Redo")
  expect figures(tab, ["Sprayer flow", "Dryer power"]) == ["5.0", "1000"]
}

test "a press adds the suggested refill if the figure changes its count but not its gap" {
  set_time_limit(120s)
  device = each(phone, desktop)
  tab = device.open_assumptions()
  tab.type("Sprayer flow, typed", "4")
  device.press(tab, css(".suggestion", showing: "Refill before Moose"))
  expect names(tab)[2..5] == ["Pickle", "Refill stop", "Moose"]
  expect outcomes(tab).count(it => it == "Safe to start") == 5

  device.press(tab, "Undo")
  device.press(tab, "Assumptions")
  expect names(tab).size == 6 and tab.value("Sprayer flow, typed") == "4.0"
  device.press(tab, "Undo")
  expect tab.value("Sprayer flow, typed") == "3.5" and tab.is_disabled("Undo")
}
