import test_tabs { css, open_tab }
import ../helpers { answers, desktop, enter_figure, gauges, headline, reason }

with test_tabs

test "a rinse opens down to the coat's minutes and the sprayer's flow" {
  tab = open_tab("/")
  tab.click("Assumptions")
  tab.click("Fresh water at Juno · Rinse")
  expect tab.texts(css(".sum h3 span"))
    == ["Fresh water gauge", "Rinse water rounded up", "Rinse time"]
  expect answers(tab) == ["64.3 L", "36.8 L", "10.5 min"]
  expect tab.texts(css(".operator")) == ["=", "−", "=", "×", "=", "×", "×"]
  expect tab.texts(css(".amount")) == ["101.1 L", "36.8 L"]

  sliders = ["Juno's rinse time", "Sprayer flow", "Double coat rinse", "Large dog", "Grubby dog"]
  expect sliders.map(name => tab.value("{name}, typed")) == ["10.5", "3.5", "6.0", "140", "125"]
}

test "the same step can be explained for the other gauges" {
  tab = open_tab("/")
  tab.click(css(".segmented button", text: "Waste tank"))
  expect answers(tab) == ["154.1 L", "51.1 L", "56.7 L", "16.2 min"]
  tab.click(css(".segmented button", text: "Battery"))
  expect answers(tab) == ["2603 Wh", "479 Wh", "25 Wh", "454 Wh", "56.7 L", "16.2 min"]
  tab.click("Next step")
  expect answers(tab) == ["1613 Wh", "990 Wh", "39.6 min"]
}

test "a figure from another step leads to that step" {
  tab = open_tab("/")
  tab.click("Fresh water at Olive · Drive")
  tab.click("Before this step")
  expect tab.texts(css(".amount")) == ["−30.6 L", "23.8 L", "56.7 L"]
  expect answers(tab) == ["49.9 L"]
  tab.click("Wash not done")
  expect answers(tab) == ["26.1 L", "23.8 L", "6.8 min"]
}

test "a skipped dog's drive is taken back, and is marked as only what would happen" {
  tab = open_tab("/")
  tab.click("Battery at Moose · Skipped")
  expect answers(tab) == ["3084 Wh"]
  expect tab.texts(css(".operator")) == ["=", "−", "+", "+", "+"]
  expect tab.texts(css(".amount")) == ["1613 Wh", "200 Wh", "202 Wh", "479 Wh", "990 Wh"]
  tab.click("Drive not done")
  expect answers(tab)[0] == "3284 Wh" and tab.has_text(css("aside"), "only what would happen")
  tab.click("Battery at Olive · Drive")
  expect answers(tab)[0] == "3164 Wh" and not tab.has_text(css("aside"), "only what would happen")
}

test "one dog's rinse time leaves the usual figure, and the other double coat, alone" {
  tab = open_tab("/")
  tab.type("Moose's rinse time", "30")
  expect answers(tab) == ["15.6 L", "10.5 L", "16.2 min"]
  expect headline(tab) == "Olive is the first dog you couldn't safely finish"
  expect tab.value("Double coat rinse, typed") == "6.0"
  tab.click("Fresh water at Juno · Rinse")
  expect answers(tab) == ["64.3 L", "36.8 L", "10.5 min"]
}

test "a dog keeps its own rinse time until it's put back on the usual one" {
  tab = open_tab("/")
  tab.type("Moose's rinse time", "30")
  tab.type("Double coat rinse", "50")
  expect tab.value("Moose's rinse time, typed") == "3.0"
  tab.click("Use the usual 13.5 min")
  expect tab.value("Moose's rinse time, typed") == "13.5"
}

test "a longer drive charges the battery, but not past full" {
  tab = open_tab("/")
  tab.click("Battery at Juno · Drive")
  expect answers(tab) == ["4450 Wh", "150 Wh", "150 Wh", "700 Wh"]
  tab.type("Drive here", "900")
  expect answers(tab) == ["5000 Wh", "700 Wh", "900 Wh", "700 Wh"]
  expect gauges(tab)[2] == "5000 Wh"
}

test "a refill stop's charge is the lesser of what's on offer and the room in the battery" {
  tab = desktop.open()
  tab.click(css(".suggestion", showing: "Refill before Moose"))
  enter_figure(tab, "Drive here", "10")
  enter_figure(tab, "Plugged in", "60")
  tab.click(css("[data-resource=battery] .gauge"))
  expect answers(tab) == ["5000 Wh", "1816 Wh", "2000 Wh", "1816 Wh"]
  expect reason(tab)
    == "The round ends with 16.4 L of fresh water, 111.5 L in the waste tank and 2573 Wh in the battery."
}

test "the arithmetic stays put when a slider in it changes the dog's verdict" {
  tab = open_tab("/")
  tab.click("Battery at Moose · Skipped")
  tab.click("Assumptions")
  tab.type("Sprayer flow", "20")
  tab.click("Arithmetic")
  tab.type("Dryer power", "4000")
  expect headline(tab).starts_with("Moose is the first dog")
  expect tab.texts(css("aside h2")) == ["Moose · Blow-dry"]
}
