import test_tabs { css, open_tab }
import ../helpers { card, gauges, headline, names, open_sample_with }

with test_tabs

test "each card says whether its dog is safe, and on what terms" {
  tab = open_tab("/")
  expect tab.texts(css(".stop")) == [
    "Biscuit Medium, tidy curly coat Safe to start",
    "Juno Large, grubby double coat Safe to start",
    "Pickle Small, muddy wire coat Safe to start",
    "Moose Giant, muddy double coat Don't start out of water",
    "Olive Small, tidy smooth coat Safe to start if you skip Moose",
    "Willow Large, grubby long coat Don't start low on water",
  ]
}

// README.md asks the owner whether it should.
test "a dog that's safe if she skips Moose counts on the charge from driving to him" {
  tab = open_sample_with([(:battery, 2416)])
  expect tab.texts(css(".stop"))[4]
    == "Olive Small, tidy smooth coat Safe to start if you skip Moose"
  for step in [card("Moose"), "Remove Moose"] { tab.click(step) }
  expect tab.texts(css(".stop"))[3] == "Olive Small, tidy smooth coat Don't start low on charge"
}

test "a card leads to where its dog goes wrong, or else to its end" {
  tab = open_tab("/")
  tab.click(card("Willow"))
  expect gauges(tab) == ["6.8 L", "120.4 L", "3088 Wh"]
  tab.click(card("Biscuit"))
  expect gauges(tab) == ["116.5 L", "21.3 L", "4300 Wh"]
  expect tab.has_text(css(".moment"), "Biscuit · Blow-dry")
}

test "dragging a dog to the front changes who's left out" {
  tab = open_tab("/")
  tab.drag(card("Moose"), card("Biscuit"))
  expect names(tab) == ["Moose", "Biscuit", "Juno", "Pickle", "Olive", "Willow"]
  expect headline(tab) == "Juno is the first dog you couldn't finish"
}

test "running out is red, and needing the reserve is amber" {
  tab = open_tab("/")
  expect tab.texts(css(".stop[data-tone=short] strong")) == ["Moose"]
  expect tab.texts(css(".stop[data-tone=tight] strong")) == ["Willow"]
}
