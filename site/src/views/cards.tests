import test_tabs { BrowserTab, css, open_tab, wait }
import ../helpers { card, desktop, gauges, headline, names, open_sample_with, phone, small_phone }
import ../rules/day { sample_day }

with test_tabs

test "each card says whether its dog is safe, and on what terms" {
  tab = open_tab("/")
  expect tab.texts(css(".stop")) == [
    "Biscuit Medium, tidy curly coat Safe to start",
    "Juno Large, grubby double coat Safe to start",
    "Pickle Small, muddy wire coat Safe to start",
    "Moose Giant, muddy double coat Don't start out of water",
    "Olive Small, tidy smooth coat Safe to start if you skip Moose",
    "Willow Large, grubby long coat Don't start low on water",
  ]
}

test "Olive's verdict and readings are the same once Moose, whom she skips, is removed" {
  (battery, with_moose, without_moose, charge_left) = each(
    (2416, "Don't start low on charge", "Don't start low on charge", "436 Wh"),
    (2479, "Don't start low on charge", "Don't start low on charge", "499 Wh"),
    (2480, "Safe to start if you skip Moose", "Safe to start", "500 Wh"),
  )
  tab = open_sample_with([(:battery, battery)])
  expect tab.texts(css(".stop"))[4] == "Olive Small, tidy smooth coat {with_moose}"
  tab.click("Battery at Olive · Blow-dry")
  expect gauges(tab) == ["43.6 L", "87.2 L", charge_left]

  for step in [card("Moose"), "Remove Moose", "Battery at Olive · Blow-dry"] { tab.click(step) }
  expect tab.texts(css(".stop"))[3] == "Olive Small, tidy smooth coat {without_moose}"
  expect gauges(tab) == ["43.6 L", "87.2 L", charge_left]
}

test "a card leads to where its dog goes wrong, or else to its end" {
  tab = open_tab("/")
  tab.click(card("Willow"))
  expect gauges(tab) == ["6.8 L", "120.4 L", "2888 Wh"]
  tab.click(card("Biscuit"))
  expect gauges(tab) == ["116.5 L", "21.3 L", "4300 Wh"]
  expect tab.has_text(css(".moment"), "Biscuit · Blow-dry")
}

test "dragging a dog to the front changes who's left out" {
  tab = open_tab("/")
  tab.drag(card("Moose"), card("Biscuit"))
  expect names(tab) == ["Moose", "Biscuit", "Juno", "Pickle", "Olive", "Willow"]
  expect headline(tab) == "Juno is the first dog you couldn't finish"
}

test "one finger drags a card, but a pinch leaves the round alone, wherever on a card it begins" {
  set_time_limit(120s)
  tab = small_phone.open()
  start = each("Move Moose", card("Moose"))
  for is_pinch in [true, false] {
    tab.finger_down(start, 8.0, 8.0)
    wait(1s)
    if is_pinch { tab.finger_down(css(".verdict h2"), 10.0, 10.0, finger: 2) }
    tab.finger_move(start, 130.0, 8.0)
    tab.finger_up()
    if is_pinch { tab.finger_up(finger: 2) }
    expect names(tab)[3] == if is_pinch { "Moose" } else { "Olive" }
    expect tab.is_disabled("Undo") == is_pinch
    wait(1s)
  }
}

// Swipes 120 px to the right from the middle of the target, without resting on it.
fn swipe_right(tab: BrowserTab, target: Str) {
  // The finger's place is given within the round's frame, which stays put as the round scrolls.
  scroller = css("#board-scroller")
  (box, frame) = (tab.bounding_box(target), tab.bounding_box(scroller))
  (x, y) = (box.x + box.width / 2.0 - frame.x, box.y + box.height / 2.0 - frame.y)
  tab.finger_down(scroller, x, y)
  tab.finger_move(scroller, x + 120.0, y)
  tab.finger_up()
}

test "a swipe from the middle of a card scrolls the round, and moves no card" {
  tab = phone.open()
  left = tab.bounding_box(css(".board")).x
  swipe_right(tab, css(".cards li:nth-child(4) .stop"))
  expect tab.bounding_box(css(".board")).x > left
  expect names(tab)[3] == "Moose" and tab.is_disabled("Undo")
}

test "a swipe from a card's drag handle moves the card" {
  tab = phone.open()
  swipe_right(tab, "Move Moose")
  expect names(tab)[3..5] == ["Olive", "Moose"] and tab.is_enabled("Undo")
}

test "running out is red, and needing the reserve is amber" {
  tab = open_tab("/")
  expect tab.texts(css(".stop[data-tone=short] strong")) == ["Moose"]
  expect tab.texts(css(".stop[data-tone=tight] strong")) == ["Willow"]
}

test "a lone dog's card is card-sized, over the middle of its traces" {
  var day = sample_day()
  for id in 2..=6 { day.remove(id) }
  tab = desktop.sized(each(390, 1280), 800).open(day: day)
  (box, trace) =
    (tab.bounding_box(css(".stop")), tab.bounding_box(css("[data-resource=fresh] .trace")))
  expect 100.0 <= box.width <= 160.0
  expect (box.x + box.width / 2.0 - (trace.x + trace.width / 2.0)).abs() < 1.0
}
