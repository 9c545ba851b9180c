import test_tabs { css }
import ../helpers { drawer_handle, narrow_window }

with test_tabs

test "on a phone, a point raises the drawer, and the verdict stays in sight" {
  tab = narrow_window.open()
  expect not tab.overflows_horizontally(css("html")) and not tab.is_visible(css(".sum"))
  tab.click("Fresh water at Biscuit · Rinse")
  expect tab.is_visible(css(".sum"))
  tab.type("Sprayer flow", "60")
  expect tab.texts(drawer_handle) == ["3/6 dogs safe · trouble starts at Juno"]
  tab.click(drawer_handle)
  expect not tab.is_visible(css(".sum")) and not tab.is_visible("Assumptions")
  tab.click(drawer_handle)
  expect tab.is_visible(css(".sum")) and tab.is_visible("Assumptions")
}
