import test_tabs { BrowserTab }
import ./helpers { along, desktop, drag_through, enter_figure, figures, headline, score, share_for }

with test_tabs

test "a click or a drag on a second slider's track is undone alone, and whole" {
  set_time_limit(120s)
  tab = desktop.open_assumptions()
  drag_through(tab, "Sprayer flow", [share_for(:flow, 35)])
  for _ in 0..20 { tab.press("right") }
  drag_through(tab, "Tidy dog", [share_for(:tidy, 140)])
  expect figures(tab, ["Sprayer flow", "Tidy dog"]) == ["5.5", "140"]
  tab.click("Undo")
  expect figures(tab, ["Sprayer flow", "Tidy dog"]) == ["5.5", "100"]
  expect score(tab) == "2/6" and headline(tab).starts_with("Pickle")

  // The drag has to take the focus from another slider, as the click did.
  tab.focus("Tidy dog")
  drag_through(tab, "Giant dog", [0.5, 0.3, share_for(:giant, 60)])
  expect figures(tab, ["Sprayer flow", "Giant dog"]) == ["5.5", "60"]
  tab.click("Undo")
  expect figures(tab, ["Sprayer flow", "Giant dog"]) == ["5.5", "180"]
  tab.click("Undo")
  expect figures(tab, ["Sprayer flow", "Giant dog"]) == ["3.5", "180"] and tab.is_disabled("Undo")
}

// A figure that's `left_typed` is finished by whatever she does next.
type Way = keys | track_click | mouse_drag | finger_slide | entered | left_typed

// Each way moves a slider of percents to its other half, so that it always makes a change.
fn adjust(tab: BrowserTab, slider: Str, way: Way) {
  shown = tab.value("{slider}, typed").to_int() else panic("a percent is whole")
  (share, typed, keys) = if shown < 130 {
    (0.8, "170", ["end", "left"])
  } else {
    (0.2, "70", ["home", "right"])
  }

  match way {
    :keys => for key in keys { tab.press_in(slider, key) }
    :track_click => drag_through(tab, slider, [share])
    :mouse_drag => drag_through(tab, slider, [0.6, 0.4, share])
    :finger_slide => {
      tab.finger_down(slider, along(tab, slider, 0.5), 12.0)
      tab.finger_move(slider, along(tab, slider, share), 12.0)
      tab.finger_up()
    }
    :entered => {
      tab.type("{slider}, typed", typed)
      tab.press("enter")
    }
    :left_typed => tab.type("{slider}, typed", typed)
  }
}

test "each Undo takes back one change, whatever came before it on that slider or another" {
  set_time_limit(120s)
  first = Way.all[each(0..Way.all.size)]
  sliders: List<Text> = ["Giant dog", "Muddy dog"]
  other = sliders[each(0, 1)]
  tab = desktop.open()
  var earlier = List<List<Text>>()
  for second in Way.all {
    // More keys on one slider, or more typing in its field, go on with the same change.
    goes_on = (first, second) is (:keys, :keys) | (:left_typed, :entered | :left_typed)
    if goes_on and other == sliders[0] { continue }
    for (slider, way) in [(sliders[0], first), (other, second)] {
      earlier.push(figures(tab, sliders))
      adjust(tab, slider, way)
      expect earlier.last() != figures(tab, sliders)
    }
  }

  tab.press("tab")
  for before in reverse earlier {
    tab.click("Undo")
    expect figures(tab, sliders) == before
  }

  expect tab.is_disabled("Undo")
}

test "a run of keys ends when she leaves the slider, and a new change leaves nothing to redo" {
  tab = desktop.open_assumptions()
  sliders: List<Text> = ["Sprayer flow", "Dryer power"]
  for _ in 0..5 { tab.press_in("Sprayer flow", "right") }
  for key in ["tab", "shift+tab"] { tab.press(key) }
  for _ in 0..5 { tab.press("right") }
  expect figures(tab, sliders) == ["4.5", "1500"]
  tab.click("Undo")
  expect figures(tab, sliders) == ["4.0", "1500"] and tab.is_enabled("Redo")

  enter_figure(tab, "Dryer power", "1000")
  expect figures(tab, sliders) == ["4.0", "1000"] and tab.is_disabled("Redo")
  for _ in 0..2 { tab.click("Undo") }
  expect figures(tab, sliders) == ["3.5", "1500"] and tab.is_disabled("Undo")
}

test "the verdict follows a drag before it's let go, and one undo takes back the whole drag" {
  tab = desktop.open_assumptions()
  tab.point_at("Sprayer flow", 80.0, 12.0)
  tab.pointer_down()
  for x in [120.0, 60.0, 20.0] { tab.point_at("Sprayer flow", x, 12.0) }
  expect headline(tab) == "You can finish every dog and keep your reserve"
  tab.pointer_up()
  tab.click("Undo")
  expect tab.value("Sprayer flow, typed") == "3.5" and tab.is_disabled("Undo")
  tab.press("ctrl+shift+z")
  expect headline(tab) == "You can finish every dog and keep your reserve"
}
