import test_tabs
import ../helpers { headline, open_phone }

with test_tabs

test "scrolling the assumptions with a finger that lands on the sprayer's flow leaves it alone" {
  tab = open_phone()
  tab.tap("Assumptions")
  tab.finger_down("Sprayer flow", 20.0, 12.0)
  tab.finger_move("Sprayer flow", 20.0, -100.0)
  tab.finger_up()
  expect headline(tab) == "Moose is the first dog you couldn't finish"
  expect tab.value("Sprayer flow") == "35"
}
