import test_tabs { css }
import ../helpers { answers, gauges, tall_window }

with test_tabs

// Reads "−3.5 L" as −35, and a blank as 0.
fn digits_of(figure: Str) -> Int {
  if figure.is_empty() { return 0 }
  figure.cut(' ').0.replace("−", "-").replace(".", "").to_int() else panic("that isn't a figure")
}

test "the changes that are printed add up to each reading, and to the gauges" {
  tab = tall_window.open()
  tab.click("Try a refill before Olive")
  tab.click("Battery at Willow · Blow-dry")
  expect gauges(tab) == ["96.9 L", "38.9 L", "2328 Wh"]

  for resource in Resource.all {
    column = ".reading[data-resource={resource.name}]"
    changes = tab.texts(css("{column} .change")).map(it => digits_of(it))
    levels = tab.texts(css("{column} .level")).map(it => digits_of(it))
    expect changes.size == 28 and levels.size == 28
    for row, level in levels { expect changes[..row + 1].sum() == level }
    expect changes.sum() == digits_of(gauges(tab)[Int(resource)])
  }
}

test "a skipped dog's rows are marked, and any figure opens its arithmetic" {
  tab = tall_window.open()
  rows = tab.texts(css(".ledger tr:has(.title)"))
  expect rows[12] == "Pickle · Blow-dry 49.9 L 81.5 L −150 Wh 3084 Wh"
  expect rows[13] == "Moose · Drive if started 49.9 L 81.5 L +200 Wh 3284 Wh"
  expect rows[15] == "Moose · Rinse if started −56.7 L −30.6 L +51.1 L 154.1 L −479 Wh 2603 Wh"
  expect rows[17] == "Moose · Skipped +80.5 L 49.9 L −72.6 L 81.5 L +1471 Wh 3084 Wh"
  expect rows[18] == "Olive · Drive 49.9 L 81.5 L +80 Wh 3164 Wh"
  expect rows[21] == "Olive · Blow-dry 43.6 L 87.2 L −90 Wh 3020 Wh"
  expect rows[26] == "Willow · Skipped +36.8 L 43.6 L −33.2 L 87.2 L +692 Wh 3020 Wh"
  tab.click(css(".change", text: "−770 Wh"))
  expect answers(tab) == ["3238 Wh", "770 Wh", "30.8 min"]
}

test "a reading is marked just where it's inside a reserve" {
  tab = tall_window.open()

  // These are the rinse and the blow-dry, for Moose and then for Willow.
  expect tab.texts(css(".reading.alarm .level"))
    == ["−30.6 L", "154.1 L", "−30.6 L", "154.1 L", "6.8 L", "6.8 L"]
}
