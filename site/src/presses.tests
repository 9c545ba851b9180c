import test_tabs { BrowserTab, css, open_blank_tab }
import ./helpers { card, names, open_desktop, open_phone }

with test_tabs

const wash_link = css(".sum[data-resource=fresh] .link", text: "Wash")

fn outcome(tab: BrowserTab, position: Int) -> Text { tab.texts(css(".outcome"))[position] }

test "a double click on a dog's wash opens its arithmetic, and leaves the dirt's figure alone" {
  set_time_limit(120s)
  (dog, dirt, percent) =
    each(("Moose", "Muddy", "150"), ("Biscuit", "Tidy", "100"), ("Willow", "Grubby", "125"))
  tab = open_desktop()
  tab.click(card(dog))

  // The dirt's slider comes up under the link's lower half.
  tab.point_at(wash_link, 17.0, 22.0)
  tab.double_click(wash_link)
  expect tab.texts(css("aside h2")) == ["{dog} · Wash"]
  expect tab.value("{dirt} dog, typed") == percent
  expect outcome(tab, 3) == "Don't start" and tab.is_disabled("Undo")
}

// Controls that put something else under the pointer: the window's width, the clicks that lead to
// the control, and then the control.
const shifting: List<(Int, List<Text>, Text)> = [
  (1400, ["This stop"], wash_link),
  (1400, ["This stop"], css(".sum[data-resource=fresh] .link", text: "Rinse")),
  (1400, ["This stop"], "Fresh water on arrival"),
  (1400, ["Start over"], "Go back to the sample round"),
  (1400, [], css(".suggestion")),
  (390, [], css("aside .handle")),
  (390, [], "Fresh water at Moose · Rinse"),
  (390, ["Add a dog"], "Add to the round"),
  (390, ["Add a dog"], "Cancel"),
  (390, ["Plan my stops"], "Use this plan"),
]

test "a double click does just what its first half does, whatever comes under the pointer" {
  set_time_limit(120s)
  (width, steps, control) = shifting[each(0..shifting.size)]
  share = each(0.2, 0.8)
  var results = List<(Text, Text?)>()
  for is_double in [false, true] {
    tab = open_blank_tab(browser: "{is_double}")
    tab.resize(width, 844)
    tab.visit("/")
    for step in steps { tab.click(step) }
    box = tab.bounding_box(control)
    tab.point_at(control, share * box.width, share * box.height)
    if is_double { tab.double_click(control) } else { tab.click(control) }

    // A trace shows its figure under the pointer.
    tab.hover(css("h1"))
    results.push((tab.screen(), tab.stored(:local, "day")))
  }

  expect results[0] == results[1]
}

test "both halves of a double click count on a control that stays" {
  tab = open_desktop()
  tab.double_click("Previous step")
  expect tab.texts(css("aside h2")) == ["Moose · Drive"]
}

test "a tap on the hint finishes a typed rinse time, and does nothing else" {
  set_time_limit(120s)
  tab = open_phone(height: 844)
  tab.tap(card("Juno"))
  rinse = "Juno's rinse time, typed"
  for x in [20.0, 130.0, 180.0, 260.0, 320.0] {
    tab.type(rinse, "25")
    tab.finger_down(css(".own-rinse .note"), x, 9.0)
    tab.finger_up()
    expect tab.value(rinse) == "25.0" and outcome(tab, 1) == "Don't start"
    expect tab.has_text(css(".verdict"), "you need 1.4 L more water.")
    expect not tab.is_focused(rinse)
    tab.tap("Undo")
    expect tab.value(rinse) == "10.5" and tab.is_disabled("Undo")
  }
}

type Device = phone | desktop

fn Device.open(self) -> BrowserTab {
  if self == :phone { open_phone(height: 844) } else { open_desktop() }
}

fn Device.press(self, tab: BrowserTab, target: Str) {
  if self == :phone { tab.tap(target) } else { tab.click(target) }
}

fn Device.open_assumptions(self) -> BrowserTab {
  tab = @open()
  @press(tab, "Assumptions")
  tab
}

fn planned(tab: BrowserTab) -> List<Text> { tab.texts(css(".stop-plan :is(.summary strong, li)")) }

test "'Plan my stops' opens the plan, though the figure that it finishes puts a refill there" {
  set_time_limit(120s)
  device = each(Device.phone, Device.desktop)
  tab = device.open_assumptions()
  tab.type("Dryer power, typed", "4000")
  tab.press("enter")
  expect tab.count(css(".suggestion")) == 0
  tab.type("Dryer power, typed", "1500")
  device.press(tab, "Plan my stops")
  expect names(tab).size == 6
  expect planned(tab)
    == ["6 of 6 dogs safe", "0 minutes", "New stop before Moose needed for Moose 0 min"]
  device.press(tab, "Close")
  expect tab.value("Dryer power, typed") == "1500"
}

test "'Plan my stops' plans for the flow that it finishes" {
  set_time_limit(120s)
  tab = Device.phone.open_assumptions()
  tab.type("Sprayer flow, typed", "5.5")
  tab.tap("Plan my stops")
  expect planned(tab)
    == ["5 of 6 dogs safe", "0 minutes", "New stop before Pickle needed for Pickle 0 min"]
}

test "a press on a button that the figure takes away only finishes the figure" {
  set_time_limit(120s)
  tab = Device.phone.open_assumptions()
  tab.type("Sprayer flow, typed", "2")
  tab.tap("Plan my stops")
  expect tab.value("Sprayer flow, typed") == "2.0" and tab.count(css("dialog")) == 0
  expect tab.texts(css(".outcome")) == List.filled(6, "Safe to start")
  expect tab.has_text(css(".moment"), "Moose · Rinse")
  tab.tap("Undo")
  expect tab.value("Sprayer flow, typed") == "3.5" and tab.is_disabled("Undo")
}

test "a press on a suggestion that the figure changes only finishes the figure" {
  set_time_limit(120s)
  device = each(Device.phone, Device.desktop)
  tab = device.open_assumptions()
  tab.type("Sprayer flow, typed", "5.5")
  device.press(tab, css(".suggestion", showing: "Refill before Moose"))
  expect names(tab).size == 6 and tab.value("Sprayer flow, typed") == "5.5"
  expect tab.texts(css(".suggestion strong")) == ["Refill before Pickle"]
}
