import test_tabs { BrowserTab, css, open_tab }
import ../helpers {
  Device, desktop, gauges, open_sample_with, phone, reason, said, score, tall_window,
}
import ../rules/helpers as days { sample_with }
import ../rules/rates { Amount, Rate }

with test_tabs

const switch = "Show battery in percent"

// The sample's ids for these dogs.
const biscuit = 1
const pickle = 3

const dryer_only: List<(Rate, Amount)> = [(:pump, 0), (:heater, 0)]

fn open_in_percent(
  dogs: [Int],
  rates: [(Rate, Amount)],
  device: Device = tall_window,
) -> BrowserTab {
  var day = sample_with(rates)
  for id in 1..=6 {
    if not dogs.has(id) { day.remove(id) }
  }

  tab = device.open(day: day)
  tab.click(switch)
  tab
}

fn gauge(tab: BrowserTab) -> Text {
  said(tab, "[data-resource=battery] .gauge :is(strong, small)")
}

fn readings(tab: BrowserTab) -> Text { said(tab, ".reading[data-resource=battery] .level") }

fn changes(tab: BrowserTab) -> Text { said(tab, ".reading[data-resource=battery] .change") }

test "the switch is off on a first visit" {
  tab = open_tab("/")
  expect not tab.is_checked(switch) and tab.has_text(css(".moment"), "Moose · Rinse")
  expect gauge(tab) == "2603 Wh | of 5000 Wh | if you started"
}

test "the gauge, the labels and the ledger are in percent, and the rest stays in watt-hours" {
  tab = open_in_percent([biscuit], [(:battery, 2400)])
  expect readings(tab) == "100% | 100% | 97% | 91% | 70%"
  expect changes(tab) == "+100% |  | −3% | −6% | −21%"

  tab.click("Battery at Biscuit · Rinse")
  tab.hover("Battery at Biscuit · Rinse")
  expect gauge(tab) == "91% | 2200 of 2400 Wh | "
  expect said(tab, "#selected-point .flag") == "91%"
  expect tab.texts(css(".sum"))[0]
    == "Battery gauge 2200 Wh = Before this step 2334 Wh − Charge used 134 Wh"
  expect said(tab, "[data-resource=battery] .reserve") == "reserve 500 Wh"
  expect reason(tab)
    == "The round ends with 116.5 L of fresh water, 21.3 L in the waste tank and 1700 Wh in the battery."
  expect tab.texts(css(".reading[data-resource=fresh] .level")).last() == "116.5 L"
}

test "a reload keeps the switch, and it adds nothing to undo" {
  set_time_limit(120s)
  tab = open_in_percent([biscuit], [(:battery, 2400)])
  expect tab.is_disabled("Undo")
  tab.reload()
  expect tab.is_checked(switch) and tab.is_disabled("Undo")

  tab.click("Assumptions")
  tab.type("Battery size", "3400")
  expect readings(tab) == "100% | 100% | 98% | 94% | 79%"
  tab.click(switch)
  expect readings(tab) == "3400 Wh | 3400 Wh | 3334 Wh | 3200 Wh | 2700 Wh"
  tab.click("Undo")
  expect tab.value("Battery size") == "2400" and not tab.is_checked(switch)
  expect tab.is_disabled("Undo")

  tab.click(switch)
  tab.click("Redo")
  expect tab.value("Battery size") == "3400" and tab.is_checked(switch)
}

test "a dog that leaves just the reserve is safe, and a shortfall is in watt-hours" {
  tab = open_in_percent([biscuit], dryer_only + [(:battery, 2000), (:battery_start, 45)])
  expect readings(tab) == "45% | 50% | 50% | 50% | 25%"
  expect said(tab, ".stop").ends_with("Safe to start")

  tab.click("Assumptions")
  tab.type("Battery at the start", "44")
  expect readings(tab) == "44% | 49% | 49% | 49% | 24% | 44%"
  expect said(tab, ".stop").contains("Don't start")
  expect reason(tab).ends_with("you need 20 Wh more charge.")
}

test "a reading is below zero where a dog would run the battery flat" {
  tab = open_in_percent([biscuit], dryer_only + [(:battery, 2000), (:battery_start, 10)])
  expect readings(tab) == "10% | 15% | 15% | 15% | −10% | 10%"
  expect changes(tab) == "+10% | +5% |  |  | −25% | +20%"
  tab.click("Battery at Biscuit · Blow-dry")
  expect gauge(tab) == "−10% | −200 of 2000 Wh | would run out"
}

test "the plan is the same with the switch on or off, and comes true in percent" {
  tab = open_in_percent([biscuit, pickle], dryer_only + [(:battery, 1000)])
  tab.click("Battery at Pickle · Blow-dry")
  expect gauges(tab)[2] == "47%" and reason(tab).ends_with("you need 30 Wh more charge.")
  for _ in 0..2 {
    tab.click(switch)
    tab.click("Plan my stops")
    expect said(tab, ".stop-plan li") == "New stop before Pickle needed for Pickle 1 min"
    if not tab.is_checked(switch) { tab.press("escape") }
  }

  tab.click("Use this plan")
  expect readings(tab).ends_with("53% | 65% | 65% | 65% | 50%")
  expect score(tab) == "2/2"
}

test "starting over leaves the switch on" {
  tab = open_in_percent([biscuit], [(:battery, 2400)])
  for step in ["Start over", "Clear the round for a new day"] { tab.click(step) }
  for step in ["Start over", "Go back to the sample assumptions", "Replace my figures"] {
    tab.click(step)
  }

  expect tab.is_checked(switch) and gauge(tab) == "100% | 5000 of 5000 Wh | "
  for step in ["Start over", "Go back to the sample round"] { tab.click(step) }
  expect tab.is_checked(switch) and readings(tab).starts_with("100% | 100% | 98% | 96% | 86%")
}

// All that the switch should leave alone, and which parts are marked as inside a reserve.
fn all_the_rest(tab: BrowserTab) -> List<Text> {
  parts = [
    ".verdict, .stop, .gaps, aside, .moment, .caution, .reserve",
    ":is(.lane, .reading):not([data-resource=battery])",
  ]
  alarms = [".gauge", ".point", ".what-if", ".reading"].map(it => "{tab.count(css("{it}.alarm"))}")
  parts.map(it => said(tab, it)) + alarms + [tab.stored(:local, "day") else ""]
}

test "the switch changes nothing else, and turning it off puts every figure back" {
  set_time_limit(120s)
  tab = tall_window.open(day: sample_with([(:battery, each(5000, 3900, 2416, 500))]))
  tab.click("Battery at Moose · Blow-dry")
  tab.hover(switch)  // A point shows its label while the pointer is on it.
  (rest, screen) = (all_the_rest(tab), tab.screen())
  tab.click(switch)
  expect gauges(tab)[2].ends_with("%") and all_the_rest(tab) == rest
  tab.click(switch)
  expect tab.screen() == screen
}

test "a warning goes by watt-hours, where the percent is the same on both sides of the reserve" {
  (reserve, caution, alarms) = each((1700, "", 0), (1701, "into the reserve", 1))
  tab = open_in_percent([biscuit], [(:battery, 2400), (:battery_reserve, reserve)])
  tab.click("Battery at Biscuit · Blow-dry")
  expect gauge(tab) == "70% | 1700 of 2400 Wh | {caution}"
  for part in [".gauge", ".point", ".reading"] { expect tab.count(css("{part}.alarm")) == alarms }
}

test "the ledger adds up in percent, and a step that doesn't move the reading is blank" {
  tab = open_in_percent([biscuit], [(:battery, 20_000)])

  // The wash takes 0.33% of the battery, the rinse 0.67% and the blow-dry 2.5%.
  expect readings(tab) == "100% | 100% | 99% | 99% | 96%"
  expect changes(tab) == "+100% |  | −1% |  | −3%"
}

test "the switch works by keyboard, and leaves the selection where it is" {
  tab = open_tab("/")
  tab.type("Sprayer flow", "40")
  tab.click("Battery at Biscuit · Blow-dry")
  tab.press("tab")
  expect tab.is_focused(switch)
  for key in ["space", "left"] { tab.press(key) }
  expect tab.is_focused(switch) and gauge(tab) == "85% | 4274 of 5000 Wh | "
  tab.press("control+z")
  expect gauge(tab) == "86% | 4300 of 5000 Wh | "
  tab.press("space")
  expect gauge(tab) == "4300 Wh | of 5000 Wh | "
}

test "on a phone, using the switch leaves the round and the drawer where they are" {
  tab = phone.sized(320, 1600).open()
  left = tab.bounding_box(css(".board")).x
  expect left < 0.0

  // The first is on the switch itself, and the second on its words.
  tab.finger_down(css(".percent-switch"), each(12.0, 90.0), 16.0)
  tab.finger_up()
  expect gauges(tab)[2] == "52%" and not tab.is_visible(css(".sum"))
  expect tab.bounding_box(css(".board")).x == left
}

test "the longest figures stay inside the gauge, and clear of its vessel and the switch" {
  tab = open_in_percent(
    [biscuit],
    [(:battery, 20_000), (:battery_reserve, 3000), (:battery_start, 14)],
    device: desktop.sized(each(320, 1280), 568),
  )
  tab.click("Battery at Start of the day")
  expect gauge(tab) == "14% | 2800 of 20000 Wh | into the reserve"
  [whole, figures, vessel] = [".gauge", ".readings", ".vessel"].map(it => {
    tab.bounding_box(css("[data-resource=battery] {it}"))
  }) else panic("three boxes")

  expect whole.y <= figures.y and figures.y + figures.height <= whole.y + whole.height
  expect figures.x + figures.width <= vessel.x
  expect whole.y + whole.height <= tab.bounding_box(css(".percent-switch")).y
  expect not tab.overflows_horizontally(css("html"))
}

test "another tab follows the switch, and keeps its changes to undo" {
  (one, other) = (open_tab("/"), open_tab("/"))
  one.type("Sprayer flow", "20")
  other.click(switch)
  expect one.is_checked(switch) and one.count(css(".toast")) == 0
  one.click("Undo")
  expect gauges(one)[2] == "52%" and gauges(other)[2] == "52%"
}

test "a saved switch that can't be read is off, and the day still loads" {
  tab = open_sample_with([(:battery, 2400)])
  tab.store(:local, "battery_in_percent", "maybe")
  tab.reload()
  expect not tab.is_checked(switch) and said(tab, ".capacity").ends_with("| of 2400 Wh")
  expect tab.count(css(".verdict .alert")) == 0
}

test "the switch works even if it can't be saved" {
  tab = open_tab("/")
  tab.set_storage_full(true)
  tab.click(switch)
  expect tab.is_checked(switch) and gauges(tab)[2] == "52%"
}
