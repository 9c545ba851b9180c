import test_tabs { BrowserTab, css }
import ./helpers { card, open_desktop }

with test_tabs

const wash_link = css(".sum[data-resource=fresh] .link", text: "Wash")

fn outcome(tab: BrowserTab, position: Int) -> Text { tab.texts(css(".outcome"))[position] }

test "a double click on a dog's wash opens its arithmetic, and leaves the dirt's figure alone" {
  set_time_limit(120s)
  (dog, dirt, percent) =
    each(("Moose", "Muddy", "150"), ("Biscuit", "Tidy", "100"), ("Willow", "Grubby", "125"))
  tab = open_desktop()
  tab.click(card(dog))

  // The dirt's slider comes up under the link's lower half.
  tab.point_at(wash_link, 17.0, 22.0)
  tab.double_click(wash_link)
  expect tab.texts(css("aside h2")) == ["{dog} · Wash"]
  expect tab.value("{dirt} dog, typed") == percent
  expect outcome(tab, 3) == "Don't start" and tab.is_disabled("Undo")
}
