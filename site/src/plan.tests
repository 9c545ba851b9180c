import json
import test_tabs { open_tab }
import ./helpers { names }

with test_tabs

test "Undo in a tab that slept through another tab's change doesn't erase that change" {
  tab = open_tab("/")
  tab.type("Sprayer flow", "20")
  tab.store(:local, "day", json.encode(sample_day()).replace("Biscuit", "Fern"), is_heard: false)
  tab.click("Undo")
  expect names(tab)[0] == "Fern"
}
