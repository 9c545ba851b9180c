import test_tabs { BrowserTab, css, open_tab }
import ../helpers { answers, gauges, headline, names }

with test_tabs

fn open_moose() -> BrowserTab {
  tab = open_tab("/")
  tab.click("This stop")
  tab
}

test "a dog's verdict opens into three sums, whose figures lead to their steps" {
  tab = open_moose()
  expect answers(tab) == ["−45.6 L", "−4.1 L", "1113 Wh"]
  expect tab.texts(css(".sum[data-resource=waste] .amount")) == ["81.5 L", "21.5 L", "51.1 L"]
  tab.click("Battery on arrival")
  expect answers(tab)[0] == "3284 Wh"
}

test "changing a dog's size, coat and dirt changes what it needs" {
  tab = open_moose()
  for choice in ["Large", "Wire", "Grubby"] { tab.click(choice) }

  // The wash is now 2.7 min or 9.5 L, and the rinse 5.3 min or 18.6 L.
  expect answers(tab)[0] == "6.8 L"
  expect tab.texts(css(".stop"))[3] == "Moose Large, grubby wire coat Safe to start"
}

test "a dog can be renamed, but not to nothing" {
  tab = open_moose()
  tab.type("Dog's name", " Bear ")
  tab.click("Large")
  expect names(tab)[3] == "Bear"
  tab.type("Dog's name", "  ")
  tab.press("enter")
  expect tab.value("Dog's name") == "Bear"
}

test "a removed dog comes back with Undo" {
  tab = open_moose()
  tab.click("Remove Moose")
  expect headline(tab) == "Willow is the first dog you couldn't safely finish"
  expect gauges(tab) == ["140.0 L", "0.0 L", "5000 Wh"]
  tab.click("Undo")
  expect names(tab) == ["Biscuit", "Juno", "Pickle", "Moose", "Olive", "Willow"]
}
