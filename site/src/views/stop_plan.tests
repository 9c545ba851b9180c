import test_tabs { BrowserTab, css, open_tab }
import ../helpers {
  card, desktop, enter_figure, headline, mark, names, open_day, open_sample_with, plan_lines,
  reason, said, score,
}
import ../rules/day { sample_day }
import ../rules/helpers as days { repeated, sample_with }

with test_tabs

fn open_plan(tab: BrowserTab) -> List<Text> {
  tab.click("Plan my stops")
  plan_lines(tab)
}

fn summary(tab: BrowserTab) -> Text { said(tab, ".stop-plan .summary") }

fn out_of_reach(tab: BrowserTab) -> Text { said(tab, ".unreached strong") }

fn warning(tab: BrowserTab) -> Text { said(tab, ".stop-plan .cost") }

test "the sample round needs one stop, and no charging" {
  tab = open_tab("/")
  expect open_plan(tab) == ["New stop before Moose needed for Moose 0 min"]
  expect summary(tab) == "This makes 6 of 6 dogs safe, and adds 0 minutes plugged in."
  expect out_of_reach(tab) == "" and warning(tab) == ""
}

test "a plan comes true, and a minute less wouldn't do" {
  tab = open_sample_with([(:battery, 3900)])
  expect open_plan(tab) == ["New stop before Moose needed for Moose 23 min"]
  tab.click("Use this plan")
  expect reason(tab)
    == "The round ends with 16.4 L of fresh water, 111.5 L in the waste tank and 523 Wh in the battery."
  expect not tab.is_visible("Plan my stops") and tab.count(css("dialog")) == 0

  tab.click(card("Refill stop"))
  tab.type("Plugged in", "220")
  expect headline(tab).starts_with("Willow")
    and reason(tab).ends_with("you need 10 Wh more charge.")
  expect tab.is_visible("Plan my stops") and tab.count(css("dialog")) == 0
}

test "looking at a plan changes nothing, and one Undo takes all of it back" {
  tab = open_sample_with([(:battery, 2416)])
  saved = tab.stored(:local, "day")
  expect tab.count(css(".suggestion")) == 0
  expect open_plan(tab) == [
    "New stop before Moose needed for Moose 47 min",
    "New stop before Willow needed for Willow 20 min",
  ]
  expect summary(tab) == "This makes 6 of 6 dogs safe, and adds 67 minutes plugged in."
  tab.click("Close")
  expect score(tab) == "3/6" and names(tab).size == 6
  expect tab.stored(:local, "day") == saved and tab.is_disabled("Undo")

  for step in ["Plan my stops", "Use this plan"] { tab.click(step) }
  expect names(tab)[3..] == ["Refill stop", "Moose", "Olive", "Refill stop", "Willow"]
  expect reason(tab)
    == "The round ends with 103.2 L of fresh water, 33.2 L in the waste tank and 505 Wh in the battery."
  tab.click("Undo")
  expect names(tab).size == 6 and tab.stored(:local, "day") == saved and tab.is_disabled("Undo")
}

test "with a slow charger she starts charging early" {
  tab = open_sample_with([(:battery, 3000), (:mains, 200)])
  expect open_plan(tab) == [
    "New stop before Pickle needed for Moose 133 min",
    "New stop before Moose needed for Moose 180 min",
    "New stop before Willow needed for Willow 180 min",
  ]
  tab.click("Use this plan")
  expect score(tab) == "6/6" and reason(tab).ends_with(" 500 Wh in the battery.")
}

test "a plan adds whole minutes to her own stop" {
  tab = open_sample_with([(:battery, 3900)])
  tab.click(css(".gap:nth-child(3)"))
  tab.type("Plugged in, typed", "5.5")
  expect open_plan(tab) == ["Your stop before Moose needed for Willow +17 min"]
  tab.click("Use this plan")
  expect names(tab).size == 7 and tab.value("Plugged in, typed") == "22.5"
  expect reason(tab).ends_with(" 507 Wh in the battery.")
}

test "a plan says which of two stops in a row it lengthens, even before a marked dog" {
  tab = open_day(sample_with([(:battery, 3900)]).with_refill(3).with_refill(3))
  for step in [card("Moose"), mark] { tab.click(step) }
  expect open_plan(tab) == ["Your stop 2 of 2 before Moose needed for Olive +23 min"]
}

test "a plan never stops in a closed gap" {
  tab = open_tab("/")
  for step in [card("Moose"), mark] { tab.click(step) }
  expect open_plan(tab) == [
    "New stop before Pickle needed for Moose 0 min",
    "New stop before Willow needed for Willow 0 min",
  ]
  tab.click("Close")
  tab.drag(card("Moose"), card("Olive"))
  expect open_plan(tab) == ["New stop before Olive needed for Moose 0 min"]
}

test "a plan names a dog that's out of reach, and does the rest" {
  tab = open_sample_with([(:flow, 80)])
  expect open_plan(tab) == [
    "New stop before Juno needed for Juno 0 min",
    "New stop before Pickle needed for Pickle 0 min",
    "New stop before Willow needed for Willow 0 min",
  ]
  expect summary(tab) == "This makes 5 of 6 dogs safe, and adds 0 minutes plugged in."
  expect out_of_reach(tab) == "Out of reach: Moose" and warning(tab) == ""
  tab.click("Use this plan")
  expect score(tab) == "5/6" and headline(tab).starts_with("Moose")
  expect open_plan(tab).is_empty() and out_of_reach(tab) == "Out of reach: Moose"
}

test "a plan warns of a dog that's safe now and wouldn't be" {
  tab = open_sample_with([(:fresh_tank, 1000)])
  for step in [card("Olive"), mark] { tab.click(step) }
  expect open_plan(tab) == [
    "New stop before Pickle needed for Pickle 0 min",
    "New stop before Moose needed for Moose 0 min",
    "New stop before Willow needed for Willow 0 min",
  ]
  expect summary(tab) == "This makes 5 of 6 dogs safe, and adds 0 minutes plugged in."
  expect out_of_reach(tab) == "Out of reach: Olive"
    and warning(tab) == "Olive would no longer be safe"
}

test "with no plan it says so, and the refill is still suggested" {
  tab = open_sample_with([(:battery, 3900), (:mains, 0)])
  expect tab.texts(css(".suggestion")) == ["Refill before Willow makes 5 of 6 dogs safe"]
  expect open_plan(tab).is_empty() and said(tab, "dialog h2") == "There's no plan for this round"
  expect out_of_reach(tab) == "Out of reach: Olive and Willow"
    and not tab.is_visible("Use this plan")
}

test "thirty dogs get their plan, and those that share a name are numbered" {
  set_time_limit(120s)
  tab = open_day(repeated(sample_day(), 5))
  _ = open_plan(tab)
  expect tab.texts(css(".stop-plan li strong")) == List.filled_by(9, i => {
    "New stop before {if i % 2 == 0 { "Moose" } else { "Biscuit" }} (dog {4 + 3 * i})"
  })

  expect tab.texts(css(".stop-plan .figure"))
    == [0, 44, 67, 55, 66, 55, 67, 54, 67].map(minutes => "{minutes} min")
  expect summary(tab) == "This makes 30 of 30 dogs safe, and adds 475 minutes plugged in."
  tab.click("Use this plan")
  expect score(tab) == "30/30" and reason(tab).ends_with(" 516 Wh in the battery.")
}

test "only the plan numbers two dogs that share a name, and it says '1 minute'" {
  tab = desktop.open_assumptions()
  enter_figure(tab, "Battery size", "4620")
  tab.click(card("Willow"))
  tab.type("Dog's name", "Moose")
  tab.press("enter")
  expect said(tab, ".suggestion strong") == "Refill before Moose"
  expect open_plan(tab) == ["New stop before Moose (dog 4) needed for Moose (dog 4) 1 min"]
  expect summary(tab) == "This makes 6 of 6 dogs safe, and adds 1 minute plugged in."
}

test "a plan can be read, left, used and undone by keyboard" {
  tab = open_tab("/")
  tab.press_in("Plan my stops", "enter")
  expect tab.is_focused(css("dialog h2"))
  tab.press("escape")
  expect tab.count(css("dialog")) == 0 and tab.is_focused("Plan my stops")

  for key in ["enter", "tab", "tab", "enter"] { tab.press(key) }
  expect score(tab) == "6/6" and tab.is_focused(css(".verdict"))
  tab.press("ctrl+z")
  expect score(tab) == "4/6" and tab.count(css("dialog")) == 0
}

test "on a phone, a long plan opens at its top, with its buttons on the screen" {
  set_time_limit(120s)
  tab = desktop.sized(320, 568).open(day: repeated(sample_day(), 5))
  tab.tap("Plan my stops")
  expect not tab.overflows_horizontally(css("dialog"))
  for target in [css("dialog h2"), "Close", "Use this plan"] {
    box = tab.bounding_box(target)
    expect box.x >= 0.0
      and box.x + box.width <= 320.0
      and box.y >= 0.0
      and box.y + box.height <= 568.0
  }

  tab.tap("Use this plan")
  expect headline(tab) == "You can finish every dog and keep your reserve"
}
