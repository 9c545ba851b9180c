import test_tabs { css, open_tab }
import ../helpers { card, gauges, headline, mark, names, open_sample_with, outcomes, score }

with test_tabs

fn gap(index: Int) -> Text { css(".gap:nth-child({index + 1})") }

test "each gap says how many dogs a refill there would make safe, and the best is suggested" {
  tab = open_tab("/")
  expect tab.texts(css(".gap")) == ["5/6", "5/6", "6/6", "5/6", "5/6"]
  expect tab.texts(css(".suggestion")) == ["Refill before Moose makes 6 of 6 dogs safe"]
  tab.click(css(".suggestion"))
  expect names(tab)[2..5] == ["Pickle", "Refill stop", "Moose"]
  expect gauges(tab) == ["140.0 L", "0.0 L", "3084 Wh"]
  expect score(tab) == "6/6" and tab.count(css(".suggestion")) == 0
  expect tab.count(css(".gap")) == 4
}

test "a refill after Moose rescues Willow, but not Moose until it's dragged before him" {
  tab = open_tab("/")
  tab.click("Try a refill before Olive")
  expect outcomes(tab)[3..] == ["Don't start", "Safe to start", "Safe to start"]
  tab.drag(card("Refill stop"), card("Moose"))
  expect headline(tab) == "You can finish every dog and keep your reserve"
}

test "a refill stop does just what's switched on" {
  tab = open_tab("/")
  tab.click("Try a refill before Moose")
  tab.click("Empty the waste tank")
  tab.type("Plugged in", "300")
  expect gauges(tab) == ["140.0 L", "81.5 L", "4084 Wh"]
  expect tab.texts(css(".stop"))[3..5] == [
    "Refill stop fill water charge 30.0 min",
    "Moose Giant, muddy double coat Don't start low on waste room",
  ]

  tab.click("Fill the fresh tank")
  expect gauges(tab)[0] == "49.9 L"
  tab.click("Remove Refill stop")
  expect names(tab).size == 6
}

test "no refill is suggested when water isn't what she lacks" {
  tab = open_sample_with([(:battery, 1400)])
  expect tab.count(css(".gap")) == 5 and tab.count(css(".suggestion")) == 0
}

test "of refills that are as good, the latest is suggested" {
  tab = open_sample_with([(:battery, 3900)])
  expect tab.texts(css(".suggestion")) == ["Refill before Willow makes 5 of 6 dogs safe"]
}

// Only Moose is skipped here. With enough water for him, he takes the charge that Olive and Willow
// need.
test "each gap's count comes true, even where a refill leaves fewer dogs safe" {
  tab = open_sample_with([(:fresh_tank, 1500), (:battery, 4400), (:alternator, 0)])
  counts = tab.texts(css(".gap"))
  expect counts == ["5/6", "4/6", "4/6", "5/6", "5/6"]
  expect score(tab) == "5/6" and tab.count(css(".suggestion")) == 0
  for i, count in counts {
    tab.click(gap(i))
    expect score(tab) == count
    tab.click("Undo")
  }
}

test "a gap warns of just the dogs that its refill would cost, in round order" {
  // The count stays in the first of these, and falls in the second.
  (tab, safe_now, lost) = if each(true, false) {
    (open_sample_with([(:battery, 3900)]), "4/6", "Olive")
  } else {
    (
      open_sample_with([(:fresh_tank, 1500), (:battery, 4400), (:alternator, 0)]),
      "5/6",
      "Olive and Willow",
    )
  }

  expect score(tab) == safe_now
  expect tab.texts(css(".gap")) == ["5/6", "4/6", "4/6", "5/6", "5/6"]

  for i, name in names(tab)[1..] {
    warns = name is "Pickle" | "Moose"
    (safe, warning) = if warns { (4, ". {lost} would no longer be safe.") } else { (5, "") }
    expect tab.is_visible(css(".gap:nth-child({i + 1}) .mark")) == warns
    expect tab.name_of(gap(i)) == "Try a refill before {name}{warning}"
    expect tab.attribute(gap(i), "data-tip") == "A refill here makes {safe} of 6 dogs safe{warning}"
  }
}

test "no refill costs a dog in the sample round" { expect open_tab("/").count(css(".mark")) == 0 }

test "the suggestion says whom it costs, though it makes more dogs safe" {
  tab = open_sample_with([(:flow, 45), (:fresh_start, 90), (:battery, 4600)])
  safe_dogs = css(".stop[data-tone=safe] strong")
  expect tab.texts(safe_dogs) == ["Biscuit", "Juno", "Olive"]
  expect tab.texts(css(".suggestion"))
    == ["Refill before Pickle makes 4 of 6 dogs safe Olive would no longer be safe"]
  expect tab.is_visible(css(".gap.best .mark"))

  // Pickle takes 18.5 L of the full tank and Moose 103.5, which leaves 3.0 above the reserve.
  tab.click(css(".suggestion"))
  expect tab.texts(safe_dogs) == ["Biscuit", "Juno", "Pickle", "Moose"]
}

test "a mark closes its gap and moves the suggestion, and changes no reading or verdict" {
  tab = open_tab("/")
  (cards, ledger) = (tab.texts(css(".stop")), tab.texts(css(".ledger td")))
  for step in [card("Moose"), mark] { tab.click(step) }
  expect score(tab) == "4/6"
  expect tab.texts(css(".stop")) == cards and tab.texts(css(".ledger td")) == ledger
  expect tab.name_of(css(".closed")) == "No stop before Moose"
  expect tab.count(css(".gap")) == 4 and not tab.is_visible("Try a refill before Moose")
  expect tab.texts(css(".suggestion")) == ["Refill before Pickle makes 5 of 6 dogs safe"]

  tab.click(each(mark, "Undo"))
  expect tab.count(css(".closed")) == 0 and not tab.is_checked(mark)
  expect tab.is_visible("Try a refill before Moose")
}

test "a mark outlasts a reload, and moves with its dog" {
  tab = open_tab("/")
  for step in [card("Moose"), mark] { tab.click(step) }
  tab.reload()
  tab.drag(card("Moose"), card("Olive"))
  expect names(tab)[3..5] == ["Olive", "Moose"]
  expect tab.name_of(css(".closed")) == "No stop before Moose"
  (sign, moose) =
    (tab.bounding_box(css(".closed")), tab.bounding_box(css(".cards li:nth-child(5)")))
  expect (sign.x + sign.width / 2.0 - moose.x).abs() < 1.0
}

test "a mark removes no refill, and closes nothing where there's no gap between two dogs" {
  tab = open_tab("/")
  for step in ["Try a refill before Moose", card("Moose"), mark, card("Biscuit"), mark] {
    tab.click(step)
  }

  expect names(tab)[3] == "Refill stop" and tab.count(css(".closed")) == 0
  for step in [card("Refill stop"), "Remove Refill stop"] { tab.click(step) }
  expect tab.name_of(css(".closed")) == "No stop before Moose"
}
