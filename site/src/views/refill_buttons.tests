import test_tabs { css, open_tab }
import ../helpers { card, gauges, headline, names, open_sample_with }

with test_tabs

test "each gap says how many dogs a refill there would make safe, and the best is suggested" {
  tab = open_tab("/")
  expect tab.texts(css(".gap")) == ["5/6", "5/6", "6/6", "5/6", "5/6"]
  expect tab.texts(css(".suggestion")) == ["Refill before Moose makes 6 of 6 dogs safe"]
  tab.click(css(".suggestion"))
  expect names(tab)[2..5] == ["Pickle", "Refill stop", "Moose"]
  expect gauges(tab) == ["140.0 L", "0.0 L", "3084 Wh"]
  expect tab.texts(css(".score strong")) == ["6/6"] and tab.count(css(".suggestion")) == 0
  expect tab.count(css(".gap")) == 4
}

test "a refill after Moose rescues Willow, but not Moose until it's dragged before him" {
  tab = open_tab("/")
  tab.click("Try a refill before Olive")
  expect tab.texts(css(".outcome"))[3..] == ["Don't start", "Safe to start", "Safe to start"]
  tab.drag(card("Refill stop"), card("Moose"))
  expect headline(tab) == "You can finish every dog and keep your reserve"
}

test "a refill stop does just what's switched on" {
  tab = open_tab("/")
  tab.click("Try a refill before Moose")
  tab.click("Empty the waste tank")
  tab.type("Plugged in", "300")
  expect gauges(tab) == ["140.0 L", "81.5 L", "4084 Wh"]
  expect tab.texts(css(".stop"))[3..5] == [
    "Refill stop fill water charge 30.0 min",
    "Moose Giant, muddy double coat Don't start low on waste room",
  ]

  tab.click("Fill the fresh tank")
  expect gauges(tab)[0] == "49.9 L"
  tab.click("Remove Refill stop")
  expect names(tab).size == 6
}

test "no refill is suggested when water isn't what she lacks" {
  tab = open_sample_with([(:battery, 1400)])
  expect tab.count(css(".gap")) == 5 and tab.count(css(".suggestion")) == 0
}

test "a double click adds one refill" {
  // At this flow the round needs two refills, so a second suggestion takes the place of the first.
  tab = open_sample_with([(:flow, 45), (:battery, 8000)])
  tab.double_click(css(".suggestion"))
  expect names(tab).size == 7 and tab.count(css(".suggestion")) == 1
}

// Only Moose is skipped here. With enough water for him, he takes the charge that Olive and Willow
// need.
test "each gap's count comes true, even where a refill leaves fewer dogs safe" {
  tab = open_sample_with([(:fresh_tank, 1500), (:battery, 4400), (:alternator, 0)])
  counts = tab.texts(css(".gap"))
  expect counts == ["5/6", "4/6", "4/6", "5/6", "5/6"]
  expect tab.texts(css(".score strong")) == ["5/6"] and tab.count(css(".suggestion")) == 0
  for i, name in names(tab)[1..] {
    tab.click("Try a refill before {name}")
    expect tab.texts(css(".score strong")) == [counts[i]]
    tab.click("Undo")
  }
}
