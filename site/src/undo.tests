import test_tabs { BrowserTab, css }
import ./helpers { drag_through, headline, open_desktop }

with test_tabs

fn figures(tab: BrowserTab, sliders: [Text]) -> List<Text> {
  sliders.map(slider => tab.value("{slider}, typed"))
}

test "a click or a drag on a second slider's track is undone alone, and whole" {
  set_time_limit(120s)
  tab = open_desktop()
  tab.click("Assumptions")
  drag_through(tab, "Sprayer flow", [30.0 / 115.0])
  for _ in 0..20 { tab.press("right") }
  drag_through(tab, "Tidy dog", [0.6])
  expect figures(tab, ["Sprayer flow", "Tidy dog"]) == ["5.5", "140"]
  tab.click("Undo")
  expect figures(tab, ["Sprayer flow", "Tidy dog"]) == ["5.5", "100"]
  expect tab.texts(css(".score strong")) == ["2/6"] and headline(tab).starts_with("Pickle")

  // The drag has to take the focus from another slider, as the click did.
  tab.focus("Tidy dog")
  drag_through(tab, "Giant dog", [0.5, 0.3, 40.0 / 230.0])
  expect figures(tab, ["Sprayer flow", "Giant dog"]) == ["5.5", "60"]
  tab.click("Undo")
  expect figures(tab, ["Sprayer flow", "Giant dog"]) == ["5.5", "180"]
  tab.click("Undo")
  expect figures(tab, ["Sprayer flow", "Giant dog"]) == ["3.5", "180"] and tab.is_disabled("Undo")
}
