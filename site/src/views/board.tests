import test_tabs { BrowserTab, css }
import ../helpers { card, gauges, names, narrow_window, phone, small_phone }
import ../rules/helpers as days { sample_with }

with test_tabs

fn scrolled(tab: BrowserTab) -> F64 { -tab.bounding_box(css("html")).y }

// Whether all of the selected dot and of its gauge are on the screen, and clear of the drawer.
fn is_in_sight(tab: BrowserTab) -> Bool {
  drawer = tab.bounding_box(css("aside"))
  gauge = tab.bounding_box(css(".lane:has(#selected-point) .gauge"))
  dot = tab.bounding_box(css("#selected-point .dot"))
  0.0 <= gauge.x
    and gauge.x + gauge.width <= dot.x
    and dot.x + dot.width <= drawer.width
    and [gauge, dot].all(box => 0.0 <= box.y and box.y + box.height <= drawer.y)
}

test "the point that she picks, and its gauge, are in sight above the drawer" {
  (width, height) = each((390, 800), (320, 568), (800, 390), (1024, 768))
  tab = phone.sized(width, height).open()
  expect scrolled(tab) == 0.0
  tab.tap("Battery at Biscuit · Blow-dry")
  expect tab.is_visible(css(".sum")) and gauges(tab)[2] == "4300 Wh"
  expect is_in_sight(tab)
}

test "a point is brought into sight however she picks it" {
  set_time_limit(120s)
  tab = small_phone.open()

  // The page opens with this one selected.
  tab.tap("Fresh water at Moose · Rinse")
  expect is_in_sight(tab)
  for key in ["down", "down", "right", "up", "up"] {
    tab.press_in(css("#selected-point"), key)
    expect is_in_sight(tab)
  }

  ways: List<Text> = [
    css(".segmented button", text: "Battery"),
    "Next step",
    "Drive not done",
    "Previous step",
    css(".ledger .change", text: "−500 Wh"),
  ]
  for way in ways {
    tab.scroll_by(css(".ledger h2"), 0.0, 500.0)
    expect not is_in_sight(tab)
    tab.tap(way)
    expect is_in_sight(tab)
  }
}

test "the point stays where it is as she drags an assumption, though the verdict changes size" {
  tab = narrow_window.open(day: sample_with([(:flow, 20)]))

  // From the second of these the lane just clears the drawer, and some of the verdict still shows.
  tab.scroll_by(css("html"), 0.0, each(0.0, 130.0))
  tab.tap("Fresh water at Biscuit · Rinse")
  gauge = css("[data-resource=fresh] .gauge")
  top = tab.bounding_box(gauge).y
  for flow in ["35", "60", "120", "20"] {
    tab.type("Sprayer flow", flow)
    expect is_in_sight(tab) and (tab.bounding_box(gauge).y - top).abs() < 1.0
  }
}

test "a card leaves the page where it is, and so does a point if the inspector is beside it" {
  (width, target) = each((390, card("Juno")), (1280, css(".segmented button", text: "Battery")))
  tab = phone.sized(width, 600).open()
  tab.tap(target)
  expect scrolled(tab) == 0.0
}

// Whether all of this dog's card is on the screen, and clear of the gauges.
fn is_card_in_sight(tab: BrowserTab, name: Str) -> Bool {
  position = names(tab).find(name) else return false
  box = tab.bounding_box(css(".cards li:nth-child({position + 1}) .stop"))
  corner = tab.bounding_box(css(".corner"))
  frame = tab.bounding_box(css("#board-scroller"))
  corner.x + corner.width <= box.x and box.x + box.width <= frame.x + frame.width
}

test "a phone opens with the round scrolled sideways to the dog that the gauges read" {
  // At the last of these, the selected point would show without scrolling, but not all of the card.
  tab = phone.sized(each(320, 390, 510), 800).open()
  expect tab.has_text(css(".moment"), "Moose") and is_card_in_sight(tab, "Moose")
  expect scrolled(tab) == 0.0
}

test "the round scrolls to that dog when the window narrows, but not when only its height changes" {
  tab = phone.sized(800, 390).open()
  tab.resize(390, 800)
  expect is_card_in_sight(tab, "Moose")
  tab.scroll_by(css("#board-scroller"), -500.0, 0.0)
  tab.resize(390, 700)
  expect is_card_in_sight(tab, "Biscuit")
}

test "a round that's wider than the screen scrolls to a new dog" {
  tab = narrow_window.open()
  for step in ["Add a dog", "Add to the round"] { tab.click(step) }
  expect tab.bounding_box("Fresh water at Dog 7 · Blow-dry").x < 390.0
}
