import test_tabs { css, open_tab }
import ../helpers { gauges, names, open_sample_with }

with test_tabs

test "the gauges read at the point that's selected" {
  tab = open_tab("/")
  tab.click("Battery at Start of the day")
  expect gauges(tab) == ["140.0 L", "0.0 L", "5000 Wh"]
  tab.click("Waste tank at Juno · Rinse")
  expect gauges(tab) == ["64.3 L", "68.4 L", "4008 Wh"]
  expect tab.texts(css(".capacity")) == ["of 140.0 L", "of 160.0 L", "of 5000 Wh"]
  expect tab.attribute(css("[data-resource=fresh] .contents"), "style") == "height: 45.9%;"
}

test "a gauge says when its reading is only what would happen" {
  tab = open_tab("/")
  tab.click("Fresh water at Moose · Rinse")
  expect gauges(tab) == ["−30.6 L", "154.1 L", "2603 Wh"]
  expect tab.texts(css(".caution")) == ["would run out", "into the reserve", "if you started"]
  tab.click("Battery at Moose · Drive")
  expect gauges(tab) == ["49.9 L", "81.5 L", "3284 Wh"]
  expect tab.texts(css(".caution")) == ["if you started", "if you started", "if you started"]
}

test "a tank that's just emptied or just filled hasn't run out or overflowed" {
  (fresh_tank, waste_tank, readings, cautions) = each(
    (1706, 1541, "0.0 L, 154.1 L", "into the reserve, into the reserve"),
    (1705, 1540, "−0.1 L, 154.1 L", "would run out, would overflow"),
  )
  tab = open_sample_with([(:fresh_tank, fresh_tank), (:waste_tank, waste_tank)])
  tab.click("Fresh water at Moose · Rinse")
  expect gauges(tab)[..2].join(", ") == readings
  expect tab.texts(css(".caution"))[..2].join(", ") == cautions
}

test "a gauge that's exactly at its reserve gives no warning, and with a hair less it does" {
  (fresh_tank, reading, warnings) = each((1051, "15.0 L", 0), (1050, "14.9 L", 1))
  tab = open_sample_with([(:fresh_tank, fresh_tank)])
  tab.click("Fresh water at Pickle · Rinse")
  expect gauges(tab)[0] == reading and tab.count(css(".gauge.alarm")) == warnings
}

test "each trace is drawn from its own levels, and runs flat past a skipped dog" {
  tab = open_tab("/")

  // Full is at 10 and empty at 90, but the water's scale reaches down to −30.6 L.
  (resource, start, past_moose) = each(
    ("fresh", "0.00,10.00", "50.00,52.25 66.67,52.25"),
    ("waste", "0.00,90.00", "50.00,49.25 66.67,49.25"),
    ("battery", "0.00,10.00", "50.00,40.66 66.67,40.66"),
  )
  course = tab.attribute(css("[data-resource={resource}] .course"), "points") else ""
  expect course.starts_with(start) and course.contains(past_moose)
}

test "a dashed line is red only where it's inside the reserve" {
  tab = open_tab("/")
  expect tab.count(css("[data-resource=fresh] .what-if")) == 8
  expect Resource.all.map(it => tab.count(css("[data-resource={it.name}] .what-if.alarm")))
    == [4, 2, 0]
}

test "the waste reserve is at the top of its tank, and the battery's at the bottom" {
  tab = open_tab("/")
  expect tab.texts(css(".reserve")) == ["reserve 15.0 L", "reserve 10.0 L", "reserve 500 Wh"]
  expect tab.attribute(css("[data-resource=waste] .reserve"), "style") == "top: 10%; height: 5%;"
  expect tab.attribute(css("[data-resource=battery] .reserve"), "style") == "top: 82%; height: 8%;"
}

test "the arrow keys move along a trace and between traces, and stop at the ends" {
  tab = open_tab("/")
  tab.click("Fresh water at Start of the day")
  for key in ["left", "up", "right", "right", "down"] { tab.press(key) }
  expect tab.is_focused("Waste tank at Biscuit · Wash")
  expect gauges(tab) == ["132.3 L", "7.0 L", "4934 Wh"]
}

test "a dashed line runs from the level before its step to the level after it" {
  tab = open_tab("/")

  // Moose's drive and wash are the 13th and 14th of 24 columns, and would take the battery from
  // 3084 to 3284 Wh, and then to 3082.
  (nth, expected) = each((1, "50.00 40.66 54.17 37.46"), (2, "54.17 37.46 58.33 40.69"))
  line = css("[data-resource=battery] line:nth-of-type({nth})")
  ends = ["x1", "y1", "x2", "y2"].filter_map(name => tab.attribute(line, name)?.to_float())
  expect ends.map(end => end.to_fixed(2)).join(" ") == expected
}

test "every stop's steps stay under its card once there's a refill" {
  tab = open_tab("/")
  tab.click("Try a refill before Pickle")
  for i, name in names(tab) {
    above = tab.bounding_box(css(".cards li:nth-child({i + 1})"))
    expect (tab.bounding_box("Battery at {name} · Drive").x - above.x).abs() < 1.0
  }
}
