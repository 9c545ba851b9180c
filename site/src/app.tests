import test_tabs { BrowserTab, css, open_tab }
import ./helpers { names }

with test_tabs

test "the round and the assumptions start over separately" {
  tab = open_tab("/")
  tab.click("Assumptions")
  tab.type("Sprayer flow", "20")
  for step in ["Start over", "Clear the round for a new day"] { tab.click(step) }
  expect names(tab).is_empty() and tab.value("Sprayer flow") == "20"
  for step in ["Start over", "Go back to the sample assumptions", "Replace my figures"] {
    tab.click(step)
  }

  expect names(tab).is_empty() and tab.value("Sprayer flow") == "35"
  for step in ["Undo", "Start over", "Go back to the sample round"] { tab.click(step) }
  expect names(tab).size == 6 and tab.value("Sprayer flow") == "20"
}

fn choose_sample_rates(tab: BrowserTab) {
  for step in ["Start over", "Go back to the sample assumptions"] { tab.click(step) }
}

test "her own assumptions go only once she confirms, and that can be undone" {
  tab = open_tab("/")
  tab.type("Sprayer flow", "20")
  choose_sample_rates(tab)
  expect tab.count(css("dialog")) == 1
  if each(true, false) { tab.click("Cancel") } else { tab.press("escape") }
  expect tab.count(css("dialog")) == 0 and tab.value("Sprayer flow, typed") == "2.0"
  tab.reload()
  tab.click("Assumptions")
  expect tab.value("Sprayer flow, typed") == "2.0"

  choose_sample_rates(tab)
  tab.click("Replace my figures")
  expect tab.value("Sprayer flow, typed") == "3.5"
  tab.click("Undo")
  expect tab.value("Sprayer flow, typed") == "2.0"
}

test "she isn't asked if no assumption differs from the sample, even one that she has moved" {
  tab = open_tab("/")
  tab.type("Moose's rinse time", "30")
  for flow in ["20", "35"] { tab.type("Sprayer flow", flow) }
  choose_sample_rates(tab)
  expect tab.count(css("dialog")) == 0
}

test "random use breaks nothing" {
  set_time_limit(120s)
  open_tab("/").run_random_steps(80)
}
