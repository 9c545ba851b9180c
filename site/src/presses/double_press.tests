// test/gestures.py has the double taps, and a double click that drags.
import test_tabs { css }
import ../helpers {
  card, desktop, drawer_handle, names, narrow_window, open_sample_with, outcomes, plan_lines,
  shown_and_saved,
}

with test_tabs

const wash_link = css(".sum[data-resource=fresh] .link", text: "Wash")

test "a double click on a dog's wash opens its arithmetic, and leaves the dirt's figure alone" {
  set_time_limit(120s)
  (dog, dirt, percent) =
    each(("Moose", "Muddy", "150"), ("Biscuit", "Tidy", "100"), ("Willow", "Grubby", "125"))
  tab = desktop.open()
  tab.click(card(dog))

  // The dirt's slider comes up under the link's lower half.
  tab.point_at(wash_link, 17.0, 22.0)
  tab.double_click(wash_link)
  expect tab.texts(css("aside h2")) == ["{dog} · Wash"]
  expect tab.value("{dirt} dog, typed") == percent
  expect outcomes(tab)[3] == "Don't start" and tab.is_disabled("Undo")
}

// Controls that put something else under the pointer: the window's width, the clicks that lead to
// the control, and then the control.
const shifting: List<(Int, List<Text>, Text)> = [
  (1400, ["This stop"], wash_link),
  (1400, ["This stop"], css(".sum[data-resource=fresh] .link", text: "Rinse")),
  (1400, ["This stop"], "Fresh water on arrival"),
  (1400, ["Start over"], "Go back to the sample round"),
  (1400, [], css(".suggestion")),
  (390, [], drawer_handle),
  (390, [], "Fresh water at Moose · Rinse"),
  (390, ["Add a dog"], "Add to the round"),
  (390, ["Add a dog"], "Cancel"),
  (390, ["Plan my stops"], "Use this plan"),
]

test "a double click does just what its first half does, whatever comes under the pointer" {
  set_time_limit(120s)
  (width, steps, control) = shifting[each(0..shifting.size)]
  share = each(0.2, 0.8)
  var results = List<(Text, Text?)>()
  for is_double in [false, true] {
    tab = desktop.sized(width, 844).open(browser: "{is_double}")
    for step in steps { tab.click(step) }
    box = tab.bounding_box(control)
    tab.point_at(control, share * box.width, share * box.height)
    if is_double { tab.double_click(control) } else { tab.click(control) }
    results.push(shown_and_saved(tab))
  }

  expect results[0] == results[1]
}

test "both halves of a double click count on a control that stays" {
  tab = desktop.open()
  tab.double_click("Previous step")
  expect tab.texts(css("aside h2")) == ["Moose · Drive"]
}

test "a double click adds one refill" {
  // At this flow the round needs two refills, so a second suggestion takes the place of the first.
  tab = open_sample_with([(:flow, 45), (:battery, 8000)])
  tab.double_click(css(".suggestion"))
  expect names(tab).size == 7 and tab.count(css(".suggestion")) == 1
}

test "a double click that opens a plan doesn't use it" {
  tab = narrow_window.open()
  tab.double_click("Plan my stops")
  expect plan_lines(tab).size == 1 and names(tab).size == 6
}
