// Loading and saving the day. other_tabs.tests has the rest of saving.stet's tests.
import json
import test_tabs { css, open_tab }
import ./helpers { desktop, enter_figure, gauges, names, open_saved, reason, score }

with test_tabs

// This is written out, so that it stays as the page once saved it.
const ferns_day = `{"rates":{"chosen":[["flow",42]]},"stops":[`
  + `{"id":1,"drive":100,"purpose":{"dog":{"name":"Fern","size":"large","coat":"long",`
  + `"dirt":"grubby","own_rinse":40,"no_stop_before":true}}},`
  + `{"id":2,"drive":50,"purpose":{"refill":`
  + `{"fills_fresh":false,"empties_waste":true,"plugged_in":55}}}]}`

test "a day that was saved with every kind of field still loads, and so does the percent switch" {
  tab = desktop.open()
  tab.store(:local, "battery_in_percent", "true")
  tab.store(:local, "day", ferns_day)
  tab.reload()
  expect tab.count(css(".verdict .alert")) == 0 and gauges(tab)[2] == "100%"
  expect tab.texts(css(".stop"))
    == ["Fern Large, grubby long coat Safe to start", "Refill stop empty waste charge 5.5 min"]
  expect reason(tab)
    == "The round ends with 108.5 L of fresh water, 0.0 L in the waste tank and 4408 Wh in the battery."
}

test "text that can't be read stays until her next change, and is then kept aside" {
  tab = desktop.open()
  tab.store(:local, "day", "not a day")
  tab.reload()
  expect tab.count(css(".verdict .alert")) == 1 and score(tab) == "4/6"
  expect tab.stored(:local, "day") == "not a day"

  enter_figure(tab, "Sprayer flow", "2")
  expect tab.count(css(".verdict .alert")) == 0 and tab.stored(:local, "day.unread") == "not a day"
  tab.reload()
  tab.click("Assumptions")
  expect tab.value("Sprayer flow, typed") == "2.0" and score(tab) == "6/6"
}

test "a saved day that can't be read gives way to the sample, and she's told" {
  tab = open_saved("not a day")
  expect names(tab).size == 6
  expect tab.has_text(css("main"), "Your saved day couldn't be read")
}

test "a tab that's open when the saved day is damaged keeps its own, and a change saves that" {
  saved = json.encode(sample_day()).replace("Biscuit", "Fern")
  tab = open_saved(saved)
  tab.store(:local, "day", saved[1..])
  expect tab.texts(css(".verdict .alert"))
    == ["Your saved day couldn't be read, so this is the last one that this tab saw."]
  tab.type("Sprayer flow", "20")
  expect tab.count(css(".verdict .alert")) == 0
  tab.reload()
  expect names(tab)[0] == "Fern"
}

test "however a saved day is damaged, she either has her own tank or is told that she hasn't" (
  place: u16,
  length: u8,
  is_already_open: Bool,
) {
  set_time_limit(120s)
  var day = sample_day()
  day.set_rate(:fresh_tank, 900)
  for id in 2..=6 { day.remove(id) }
  saved = json.encode(day)
  start = place % saved.size
  damaged = "{saved[..start]}{saved[min(start + length % 8, saved.size)..]}"

  tab = open_saved(if is_already_open { saved } else { damaged })
  if is_already_open { tab.store(:local, "day", damaged) }
  is_told = tab.has_text(css("main"), "Your saved day couldn't be read")
  expect is_told == (json.try_decode<Day>(damaged) is none)

  // A tab that's already open keeps the last day that it could read.
  is_sample = is_told and not is_already_open
  expect is_sample == (tab.texts(css(".capacity"))[0] == "of 140.0 L")
  expect is_sample == tab.has_text(css("main"), "this is the sample")
}

test "a saved day in which Biscuit has Moose's id doesn't give Biscuit his trouble" {
  tab = open_saved(json.encode(sample_day()).replace(`"id":1`, `"id":4`))
  expect tab.texts(css(".stop"))[0] == "Biscuit Medium, tidy curly coat Safe to start"
}

test "a saved day with the largest id there is still takes a refill" {
  saved = json.encode(sample_day()).replace("Biscuit", "Fern")
  tab = open_saved(saved.replace(`"id":1`, `"id":9223372036854775807`))
  tab.click("Try a refill before Juno")
  expect names(tab)[..3] == ["Fern", "Refill stop", "Juno"]
}

test "changes that can't be saved stay on the page, and she's told" {
  tab = open_tab("/")
  tab.type("Sprayer flow", "40")
  tab.set_storage_full(true)
  tab.click("Try a refill before Juno")
  tab.hide()
  tab.show()
  tab.click("Try a refill before Olive")
  expect names(tab).size == 8 and tab.has_text(css("body"), "couldn't be saved")
  tab.click("Undo")
  expect names(tab).size == 7
}
