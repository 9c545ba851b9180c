import test_tabs { BrowserTab, css, open_tab }
import ./helpers { answers, card, desktop, enter_figure, headline, names, reason, said, score }

with test_tabs

test "README.md's example runs as shown, from a first visit to a used plan" {
  tab = desktop.open()
  expect score(tab) == "4/6" and headline(tab) == "Moose is the first dog you couldn't finish"
  tab.click(card("Moose"))
  expect answers(tab).size == 3 and said(tab, ".sum h3").starts_with("Water to spare −45.6 L")
  tab.click("Assumptions")
  enter_figure(tab, "Battery size", "3900")
  tab.click("Plan my stops")
  expect said(tab, ".stop-plan .summary")
    == "This makes 6 of 6 dogs safe, and adds 23 minutes plugged in."
  expect said(tab, ".stop-plan li strong") == "New stop before Moose"
  tab.click("Use this plan")
  expect headline(tab) == "You can finish every dog and keep your reserve"
  expect reason(tab).ends_with(" 523 Wh in the battery.")
}

test "the round and the assumptions start over separately" {
  tab = open_tab("/")
  tab.click("Assumptions")
  tab.type("Sprayer flow", "20")
  for step in ["Start over", "Clear the round for a new day"] { tab.click(step) }
  expect names(tab).is_empty() and tab.value("Sprayer flow") == "20"
  for step in ["Start over", "Go back to the sample assumptions", "Replace my figures"] {
    tab.click(step)
  }

  expect names(tab).is_empty() and tab.value("Sprayer flow") == "35"
  for step in ["Undo", "Start over", "Go back to the sample round"] { tab.click(step) }
  expect names(tab).size == 6 and tab.value("Sprayer flow") == "20"
}

fn choose_sample_rates(tab: BrowserTab) {
  for step in ["Start over", "Go back to the sample assumptions"] { tab.click(step) }
}

test "her own assumptions go only once she confirms, and that can be undone" {
  tab = open_tab("/")
  tab.type("Sprayer flow", "20")
  choose_sample_rates(tab)
  expect tab.count(css("dialog")) == 1
  if each(true, false) { tab.click("Cancel") } else { tab.press("escape") }
  expect tab.count(css("dialog")) == 0 and tab.value("Sprayer flow, typed") == "2.0"
  tab.reload()
  tab.click("Assumptions")
  expect tab.value("Sprayer flow, typed") == "2.0"

  choose_sample_rates(tab)
  tab.click("Replace my figures")
  expect tab.value("Sprayer flow, typed") == "3.5"
  tab.click("Undo")
  expect tab.value("Sprayer flow, typed") == "2.0"
}

test "she isn't asked if no assumption differs from the sample, even one that she has moved" {
  tab = open_tab("/")
  tab.type("Moose's rinse time", "30")
  for flow in ["20", "35"] { tab.type("Sprayer flow", flow) }
  choose_sample_rates(tab)
  expect tab.count(css("dialog")) == 0
}

test "random use breaks nothing" {
  set_time_limit(120s)
  open_tab("/").run_random_steps(80)
}
