import test_tabs { BrowserTab, css }
import ../helpers { Touch, along, drag_through, headline, phone, share_for, small_phone, touch }
import ../rules/rates { Rate }

with test_tabs

// One slider of each kind, and the taps that lead to it.
const sliders: List<(Text, List<Text>)> = [
  ("Double coat rinse", []),
  ("Moose's rinse time", []),
  ("Drive here", ["This stop"]),
  ("Plugged in", ["Try a refill before Juno"]),
  ("Drive from the last stop", ["Add a dog"]),
]

fn open_phone_at(taps: [Text]) -> BrowserTab {
  tab = small_phone.open_inspector()
  for target in taps { tab.tap(target) }
  tab
}

test "scrolling the assumptions with a finger that lands on the sprayer's flow leaves it alone" {
  tab = small_phone.open_assumptions()
  tab.finger_down("Sprayer flow", 20.0, 12.0)
  tab.finger_move("Sprayer flow", 20.0, -100.0)
  tab.finger_up()
  expect headline(tab) == "Moose is the first dog you couldn't finish"
  expect tab.value("Sprayer flow") == "35"
}

test "a pinch or a tap on the sprayer's track leaves it alone, and one Undo takes back a slide" {
  set_time_limit(120s)
  tab = phone.open_assumptions()
  flow = "Sprayer flow"
  tab.finger_down(flow, 200.0, 12.0)
  tab.finger_down(css("aside .contents > .note"), 150.0, 20.0, finger: 2)
  tab.finger_move(flow, 260.0, 20.0)
  tab.finger_move(flow, 90.0, -100.0, finger: 2)
  for finger in [1, 2] { tab.finger_up(finger: finger) }
  expect tab.value("{flow}, typed") == "3.5"

  tab.finger_down(flow, along(tab, flow, 0.95), 12.0)
  tab.finger_up()
  expect Rate.all.filter(rate => tab.value(rate.label) != "{rate.sample}") == []
  expect tab.is_disabled("Undo")

  tab.finger_down(flow, along(tab, flow, share_for(:flow, 35)), 12.0)
  tab.finger_move(flow, along(tab, flow, 1.0), 12.0)
  tab.finger_up()
  expect tab.value("{flow}, typed") == "12.0"
  tab.tap("Undo")
  expect tab.value("{flow}, typed") == "3.5" and tab.is_disabled("Undo")
}

test "a swipe up or down changes nothing, on any kind of slider and wherever it lands" {
  set_time_limit(120s)
  (slider, taps) = sliders[each(0..sliders.size)]
  tab = open_phone_at(taps)
  before = (tab.value(slider), tab.value("{slider}, typed"), tab.is_disabled("Undo"))
  saved = tab.stored(:local, "day")
  for (x, across, down) in [(4.0, 0.0, -90.0), (90.0, 50.0, -70.0), (220.0, -30.0, 60.0)] {
    tab.finger_down(slider, x, 12.0)
    tab.finger_move(slider, x + across, 12.0 + down)
    tab.finger_up()
    expect (tab.value(slider), tab.value("{slider}, typed"), tab.is_disabled("Undo")) == before
    expect tab.stored(:local, "day") == saved
  }
}

test "any kind of slider follows a finger that moves along it" {
  set_time_limit(120s)
  (slider, taps) = sliders[each(0..sliders.size)]
  tab = open_phone_at(taps)
  tab.finger_down(slider, 100.0, 12.0)
  tab.finger_move(slider, tab.bounding_box(slider).width, 20.0)
  expect tab.value(slider) == tab.attribute(slider, "max")
  expect tab.value("{slider}, typed").replace(".", "") == tab.value(slider)
  tab.finger_move(slider, 0.0, 12.0)
  tab.finger_up()
  expect tab.value(slider) == tab.attribute(slider, "min")
  expect tab.value("{slider}, typed") == "0.{tab.value(slider)}"
}

// The browser places the knob for a mouse, so this fails if `knob_width` is no longer the knob's.
test "a finger's slide and a mouse's click give the same figure at the same place" {
  tab = small_phone.open_inspector()
  rinse = "Moose's rinse time"
  for share in [0.0, 0.1, 0.9] {
    drag_through(tab, rinse, [share])
    clicked = tab.value(rinse)
    tab.finger_down(rinse, along(tab, rinse, 0.5), 12.0)
    tab.finger_move(rinse, along(tab, rinse, 0.7), 12.0)
    expect tab.value(rinse) != clicked
    tab.finger_move(rinse, along(tab, rinse, share), 12.0)
    tab.finger_up()
    expect tab.value(rinse) == clicked
  }
}

// Whatever the fingers do, short of one of them sliding along by itself from start to end.
const non_slides: List<List<Touch>> = [
  [:land, :lift],
  [:land, :move(4.0, 3.0), :lift],
  [:land, :move(12.0, 0.0), :move(14.0, -70.0), :lift],
  [:land, :move(60.0, 0.0), :interrupt],
  [:land, :other_beside, :move(60.0, 0.0), :lift, :other_lift],
  [:land, :other_beside, :other_lift, :move(60.0, 0.0), :lift],
  [:other_beside, :land, :move(60.0, 0.0), :other_lift, :move(80.0, 0.0), :lift],
  [:land, :other_on_track, :move(60.0, 0.0), :other_lift, :move(80.0, 0.0), :lift],
  [:land, :move(30.0, 0.0), :other_beside, :move(60.0, 0.0), :lift, :other_lift],
  [:land, :move(30.0, 0.0), :other_on_track, :lift, :other_lift],
]

test "no touch but one finger's slide changes any kind of slider, or what Undo and Redo would do" {
  set_time_limit(120s)
  (slider, taps) = sliders[each(0..sliders.size)]
  tab = small_phone.open_inspector()
  tab.type("Sprayer flow", "20")
  tab.tap("Undo")
  for target in taps { tab.tap(target) }
  before = state(tab, slider)
  for touches in non_slides {
    touch(tab, slider, touches)
    expect (touches, state(tab, slider)) == (touches, before)
  }
}

fn state(tab: BrowserTab, slider: Str) -> (List<Text>, List<Text?>, Text?) {
  (
    [tab.value(slider), tab.value("{slider}, typed")],
    ["Undo", "Redo"].map(name => tab.attribute(css("[aria-label={name}]"), "disabled")),
    tab.stored(:local, "day"),
  )
}
