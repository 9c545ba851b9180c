import test_tabs { css, open_tab }
import ../helpers { open_phone }

with test_tabs

test "a flow that's typed counts once she goes on to drag another slider with a finger" {
  tab = open_phone()
  tab.type("Sprayer flow, typed", "6")
  tab.finger_down("Moose's rinse time", 100.0, 12.0)
  tab.finger_move("Moose's rinse time", 0.0, 12.0)
  tab.finger_up()

  // This is 0.1 min at 6 L/min.
  expect tab.texts(css(".sum strong"))[1] == "0.6 L"
}

test "a flow that's typed outlasts a reload, though she never pressed Enter" {
  tab = open_tab("/")
  tab.type("Sprayer flow, typed", "6")
  tab.reload()
  tab.click("Assumptions")
  expect tab.value("Sprayer flow, typed") == "6.0"
}
