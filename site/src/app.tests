import test_tabs { open_tab }
import ./helpers { names }

with test_tabs

test "the round and the assumptions start over separately" {
  tab = open_tab("/")
  tab.click("Assumptions")
  tab.type("Sprayer flow", "20")
  for step in ["Start over", "Clear the round for a new day"] { tab.click(step) }
  expect names(tab).is_empty() and tab.value("Sprayer flow") == "20"
  for step in ["Start over", "Go back to the sample assumptions"] { tab.click(step) }
  expect names(tab).is_empty() and tab.value("Sprayer flow") == "35"
  for step in ["Undo", "Start over", "Go back to the sample round"] { tab.click(step) }
  expect names(tab).size == 6 and tab.value("Sprayer flow") == "20"
}
