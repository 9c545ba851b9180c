import test_tabs { css, open_tab }
import ../helpers { answers, card, small_phone }

with test_tabs

test "a flow that's typed counts once she goes on to drag another slider with a finger" {
  tab = small_phone.open_inspector()
  tab.type("Sprayer flow, typed", "6")
  tab.finger_down("Moose's rinse time", 100.0, 12.0)
  tab.finger_move("Moose's rinse time", 0.0, 12.0)
  tab.finger_up()

  // This is 0.1 min at 6 L/min.
  expect answers(tab)[1] == "0.6 L"
}

test "a flow that's typed outlasts a reload, though she never pressed Enter" {
  tab = open_tab("/")
  tab.type("Sprayer flow, typed", "6")
  tab.reload()
  tab.click("Assumptions")
  expect tab.value("Sprayer flow, typed") == "6.0"
}

type Leaving = by_enter | by_tab | by_a_card | by_a_swipe | by_hiding | by_reloading

// What's saved after she types 7 in one of Moose's fields, and leaves it.
fn saved_after(field: Str, leaving: Leaving) -> Text? {
  tab = open_tab("/", browser: leaving.name)
  tab.click("This stop")
  tab.type(field, "7")
  match leaving {
    :by_enter => tab.press("enter")
    :by_tab => tab.press("tab")
    :by_a_card => tab.click(card("Juno"))
    :by_a_swipe => {
      tab.finger_down(css(".verdict h2"), 10.0, 10.0)
      tab.finger_move(css(".verdict h2"), 10.0, 90.0)
      tab.finger_up()
    }
    :by_hiding => tab.hide()
    :by_reloading => tab.reload()
  }

  tab.stored(:local, "day")
}

test "however she leaves any kind of field, it's as if she had pressed Enter" {
  set_time_limit(120s)
  field = each("Dog's name", "Moose's rinse time, typed", "Fresh water reserve, typed")
  entered = saved_after(field, :by_enter)
  expect entered is not none
  expect Leaving.all[1..].filter(leaving => saved_after(field, leaving) != entered) == []
}

test "a field that she leaves as she found it changes nothing" {
  tab = open_tab("/")
  tab.type("Moose's rinse time, typed", each("16.2", "16.20"))
  tab.press("tab")
  expect tab.is_disabled("Undo")
  tab.type("Double coat rinse", "50")
  expect tab.value("Moose's rinse time, typed") == "13.5"
}
