// How a tab keeps up with her others, which is in saving.stet.
import json
import test_tabs { BrowserTab, css, open_tab }
import ./helpers { card, desktop, names, plan_lines, score, small_phone, touch }
import ./rules/day { sample_day }
import ./rules/helpers as days { sample_with }
import ./rules/rates { Amount, Rate }
import ./rules/stops { Dog }

with test_tabs

test "Undo in a tab that slept through another tab's change doesn't erase that change" {
  tab = open_tab("/")
  tab.type("Sprayer flow", "20")
  tab.store(:local, "day", json.encode(sample_day()).replace("Biscuit", "Fern"), is_heard: false)
  tab.click("Undo")
  expect names(tab)[0] == "Fern"
}

// Fern has the id that Biscuit has in the sample.
fn another_day() -> Text {
  var day = sample_day()
  day.clear_round()
  day.set_rate(:flow, 50)
  _ = day.add(0, 50, :dog(Dog { name: "Fern", size: :large, coat: :long, dirt: :muddy }))
  json.encode(day)
}

test "no control changes a day that she hasn't seen, and each one shows her that day" {
  set_time_limit(120s)
  tab = open_tab("/")
  for step in [card("Biscuit"), "Small", "Wire", "Undo"] { tab.click(step) }
  tab.store(:local, "day", another_day(), is_heard: false)

  controls: List<List<Text>> = [
    ["Undo"],
    ["Redo"],
    ["Giant"],
    ["Remove Biscuit"],
    ["Biscuit's rinse time"],
    ["Drive here"],
    ["No stop before this dog"],
    ["Fresh water reserve"],
    ["Try a refill before Olive"],
    ["Add a dog", "Add to the round"],
    ["Start over", "Clear the round for a new day"],
    ["Start over", "Go back to the sample round"],
    ["Start over", "Go back to the sample assumptions"],
  ]
  for step in controls[each(0..controls.size)] { tab.click(step) }
  expect tab.stored(:local, "day") == another_day()
  expect names(tab) == ["Fern"] and tab.has_text(css(".toast"), "another tab")
  expect tab.count(css("[aria-label=Undo]:disabled, [aria-label=Redo]:disabled")) == 2
}

test "a tab that slept through a save shows it when she comes back" {
  tab = open_tab("/")
  tab.hide()
  tab.store(:local, "day", another_day(), is_heard: false)
  tab.show()
  expect names(tab) == ["Fern"]
}

test "a new dog stays in its form if the tab turns out to be behind" {
  tab = open_tab("/")
  tab.click("Add a dog")
  tab.type("Name", "Bear")
  tab.store(:local, "day", another_day(), is_heard: false)
  for _ in 0..2 { tab.click("Add to the round") }
  expect names(tab) == ["Fern", "Bear"]
  tab.click("Undo")
  expect names(tab) == ["Fern"]
}

test "two tabs keep each other's changes, and neither can undo the other's" {
  one = desktop.open_assumptions()
  other = desktop.open_assumptions()
  one.type("Sprayer flow", "20")
  other.type("Dryer power", "1000")
  expect one.value("Dryer power") == "1000" and other.value("Sprayer flow") == "20"
  expect one.is_disabled("Undo")
}

test "a slide that's taken back doesn't erase what another tab has saved meanwhile" {
  tab = small_phone.open_inspector()
  theirs = json.encode(sample_with([(:flow, 20)]))
  touch(tab, "Sprayer flow", [:land, :move(30.0, 0.0)])
  tab.store(:local, "day", theirs, is_heard: each(true, false))
  touch(tab, "Sprayer flow", [:other_beside, :lift, :other_lift])
  expect tab.stored(:local, "day") == theirs and tab.value("Sprayer flow, typed") == "2.0"
}

const with_a_smaller_battery: List<Text> = ["New stop before Moose needed for Moose 23 min"]

fn save_elsewhere(tab: BrowserTab, rate: Rate, amount: Amount, is_heard: Bool = true) {
  tab.store(:local, "day", json.encode(sample_with([(rate, amount)])), is_heard: is_heard)
}

test "an open plan follows another tab's change, and goes if every dog is then safe" {
  tab = open_tab("/")
  tab.click("Plan my stops")
  save_elsewhere(tab, :battery, 3900)
  expect plan_lines(tab) == with_a_smaller_battery
  save_elsewhere(tab, :flow, 20)
  expect tab.count(css("dialog")) == 0
  save_elsewhere(tab, :flow, 35)
  expect tab.count(css("dialog")) == 0 and tab.is_visible("Plan my stops")
}

test "a tab that slept through a change plans for the day that's saved" {
  tab = open_tab("/")
  save_elsewhere(tab, :battery, 3900, is_heard: false)
  tab.click("Plan my stops")
  expect plan_lines(tab) == with_a_smaller_battery and tab.has_text(css(".toast"), "another tab")
}

test "a plan isn't used if the day turns out to have changed, and the new plan is shown" {
  tab = open_tab("/")
  tab.click("Plan my stops")
  save_elsewhere(tab, :battery, 3900, is_heard: false)
  saved = tab.stored(:local, "day")
  tab.click("Use this plan")
  expect tab.stored(:local, "day") == saved and tab.has_text(css(".toast"), "another tab")
  expect plan_lines(tab) == with_a_smaller_battery
  tab.click("Use this plan")
  expect score(tab) == "6/6"
}
