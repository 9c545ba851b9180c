import json
import test_tabs { css, open_tab }
import ./helpers { card, names }
import ./rules/stops { Dog }

with test_tabs

test "Undo in a tab that slept through another tab's change doesn't erase that change" {
  tab = open_tab("/")
  tab.type("Sprayer flow", "20")
  tab.store(:local, "day", json.encode(sample_day()).replace("Biscuit", "Fern"), is_heard: false)
  tab.click("Undo")
  expect names(tab)[0] == "Fern"
}

// Fern has the id that Biscuit has in the sample.
fn another_day() -> Text {
  var day = sample_day()
  day.clear_round()
  day.set_rate(:flow, 50)
  _ = day.add(0, 50, :dog(Dog { name: "Fern", size: :large, coat: :long, dirt: :muddy }))
  json.encode(day)
}

test "no control changes a day that she hasn't seen, and each one shows her that day" {
  set_time_limit(120s)
  tab = open_tab("/")
  for step in [card("Biscuit"), "Small", "Wire", "Undo"] { tab.click(step) }
  tab.store(:local, "day", another_day(), is_heard: false)

  controls: List<List<Text>> = [
    ["Undo"],
    ["Redo"],
    ["Giant"],
    ["Remove Biscuit"],
    ["Biscuit's rinse time"],
    ["Drive here"],
    ["No stop before this dog"],
    ["Fresh water reserve"],
    ["Try a refill before Olive"],
    ["Add a dog", "Add to the round"],
    ["Start over", "Clear the round for a new day"],
    ["Start over", "Go back to the sample round"],
    ["Start over", "Go back to the sample assumptions"],
  ]
  for step in controls[each(0..controls.size)] { tab.click(step) }
  expect tab.stored(:local, "day") == another_day()
  expect names(tab) == ["Fern"] and tab.has_text(css(".toast"), "another tab")
  expect tab.count(css("[aria-label=Undo]:disabled, [aria-label=Redo]:disabled")) == 2
}

test "a tab that slept through a save shows it when she comes back" {
  tab = open_tab("/")
  tab.hide()
  tab.store(:local, "day", another_day(), is_heard: false)
  tab.show()
  expect names(tab) == ["Fern"]
}

test "a new dog stays in its form if the tab turns out to be behind" {
  tab = open_tab("/")
  tab.click("Add a dog")
  tab.type("Name", "Bear")
  tab.store(:local, "day", another_day(), is_heard: false)
  for _ in 0..2 { tab.click("Add to the round") }
  expect names(tab) == ["Fern", "Bear"]
  tab.click("Undo")
  expect names(tab) == ["Fern"]
}

test "changes that can't be saved stay on the page, and she's told" {
  tab = open_tab("/")
  tab.type("Sprayer flow", "40")
  tab.set_storage_full(true)
  tab.click("Try a refill before Juno")
  tab.hide()
  tab.show()
  tab.click("Try a refill before Olive")
  expect names(tab).size == 8 and tab.has_text(css("body"), "couldn't be saved")
  tab.click("Undo")
  expect names(tab).size == 7
}
