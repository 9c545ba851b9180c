import test_tabs { css, open_tab }
import ../helpers { gauges, headline, open_day, open_sample_with, reason, score }
import ../rules/day { sample_day }

with test_tabs

test "the page opens on the first dog that can't be finished" {
  tab = open_tab("/")
  expect headline(tab) == "Moose is the first dog you couldn't finish"
  expect reason(tab)
    == "The water would run dry during the rinse, with the lather still in. "
      + "To finish and keep your reserve, you need 45.6 L more water and 4.1 L more waste room."
  expect score(tab) == "4/6"
  expect gauges(tab) == ["−30.6 L", "154.1 L", "2603 Wh"]
}

test "using the very last drop is told apart from running dry" {
  tab = open_sample_with([(:fresh_tank, 1706), (:waste_tank, 2000)])
  expect headline(tab) == "Moose is the first dog you couldn't safely finish"
  expect reason(tab)
    == "You'd be into your water reserve during the rinse. "
      + "To finish and keep your reserve, you need 15.0 L more water."
}

test "the waste tank can be what stops her" {
  tab = open_sample_with([(:waste_tank, 340)])
  expect headline(tab) == "Juno is the first dog you couldn't finish"
  expect reason(tab).starts_with("The waste tank would overflow during the wash")
  expect reason(tab).ends_with("you need 44.4 L more waste room.")
}

test "a flat battery is reported, though its reserve goes a step earlier" {
  tab = open_sample_with([(:battery, 1400)])
  expect reason(tab)
    == "The battery would go flat during the blow-dry. "
      + "To finish and keep your reserve, you need 862 Wh more charge."
}

test "a skipped dog's own shortfall counts the charge from the drive to it" {
  tab = open_sample_with([(:battery, 2416)])
  expect score(tab) == "3/6"
  expect reason(tab).ends_with("4.1 L more waste room and 1471 Wh more charge.")
}

test "a round that works says what's left at the end" {
  tab = open_sample_with([(:flow, 20)])
  expect headline(tab) == "You can finish every dog and keep your reserve"
  expect reason(tab)
    == "The round ends with 18.0 L of fresh water, 110.2 L in the waste tank and 1591 Wh in the battery."
}

test "an empty round asks for dogs" {
  var day = sample_day()
  day.clear_round()
  tab = open_day(day)
  expect headline(tab) == "No dogs are booked yet"
  expect gauges(tab) == ["140.0 L", "0.0 L", "5000 Wh"]
}

// At this flow, the round takes 3409 Wh out of the battery, whose reserve is 500.
test "one watt-hour at the day's last step decides whether every dog is safe" {
  tab = open_sample_with([(:flow, 20), (:battery, 3908)])
  expect headline(tab) == "Willow is the first dog you couldn't safely finish"
  expect reason(tab).ends_with("you need 1 Wh more charge.")
  tab.click("Assumptions")
  tab.type("Battery size, typed", "3909")
  tab.press("enter")
  expect headline(tab) == "You can finish every dog and keep your reserve"
}

test "the banner's color tells running out from using the reserve, and both from a safe round" {
  (flow, tone) = each((35, "short"), (60, "tight"), (20, "safe"))
  expect open_sample_with([(:flow, flow)]).attribute(css(".verdict"), "data-tone") == tone
}
