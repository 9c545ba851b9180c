// When a typed figure counts, and which are refused. presses/finishing.tests has what becomes of
// the press that finishes one, and add_dog.tests has the new dog's drive.
import test_tabs { css, open_tab }
import ../helpers { answers, card, desktop, gauges, small_phone }
import ../rules/rates { Rate }

with test_tabs

test "a flow that's typed counts once she goes on to drag another slider with a finger" {
  tab = small_phone.open_inspector()
  tab.type("Sprayer flow, typed", "6")
  tab.finger_down("Moose's rinse time", 100.0, 12.0)
  tab.finger_move("Moose's rinse time", 0.0, 12.0)
  tab.finger_up()

  // This is 0.1 min at 6 L/min.
  expect answers(tab)[1] == "0.6 L"
}

test "a flow that's typed outlasts a reload, though she never pressed Enter" {
  tab = open_tab("/")
  tab.type("Sprayer flow, typed", "6")
  tab.reload()
  tab.click("Assumptions")
  expect tab.value("Sprayer flow, typed") == "6.0"
}

type Leaving = by_enter | by_tab | by_a_card | by_a_swipe | by_hiding | by_reloading

// What's saved after she types 7 in one of Moose's fields, and leaves it.
fn saved_after(field: Str, leaving: Leaving) -> Text? {
  tab = open_tab("/", browser: leaving.name)
  tab.click("This stop")
  tab.type(field, "7")
  match leaving {
    :by_enter => tab.press("enter")
    :by_tab => tab.press("tab")
    :by_a_card => tab.click(card("Juno"))
    :by_a_swipe => {
      tab.finger_down(css(".verdict h2"), 10.0, 10.0)
      tab.finger_move(css(".verdict h2"), 10.0, 90.0)
      tab.finger_up()
    }
    :by_hiding => tab.hide()
    :by_reloading => tab.reload()
  }

  tab.stored(:local, "day")
}

test "however she leaves any kind of field, it's as if she had pressed Enter" {
  set_time_limit(120s)
  field = each("Dog's name", "Moose's rinse time, typed", "Fresh water reserve, typed")
  entered = saved_after(field, :by_enter)
  expect entered is not none
  expect Leaving.all[1..].filter(leaving => saved_after(field, leaving) != entered) == []
}

test "a field that she leaves as she found it changes nothing" {
  tab = open_tab("/")
  tab.type("Moose's rinse time, typed", each("16.2", "16.20"))
  tab.press("tab")
  expect tab.is_disabled("Undo")
  tab.type("Double coat rinse", "50")
  expect tab.value("Moose's rinse time, typed") == "13.5"
}

test "a figure that's typed and left for another point goes to the dog that it was typed for" {
  tab = open_tab("/")
  tab.type("Moose's rinse time, typed", "4")
  tab.click("Fresh water at Juno · Rinse")
  expect tab.value("Juno's rinse time, typed") == "10.5"
  tab.click("Fresh water at Moose · Rinse")
  expect tab.value("Moose's rinse time, typed") == "4.0"
}

test "a typed figure is used, and outlasts a reload" {
  tab = desktop.open_assumptions()
  tab.type("Fresh tank size, typed", "150.5")
  tab.press("enter")
  tab.reload()
  expect gauges(tab)[0] == "−20.1 L"
}

test "a trailing point or zeros are accepted, but a finer figure changes nothing" {
  (rate, typed, shown) = each(
    (Rate.flow, "8.00", "8.0"),
    (Rate.flow, "8.", "8.0"),
    (Rate.flow, "4.50", "4.5"),
    (Rate.dryer, "1600.0", "1600"),
    (Rate.flow, "8.05", "3.5"),
    (Rate.dryer, "1600.5", "1500"),
  )
  tab = desktop.open_assumptions()
  tab.type("{rate.label}, typed", typed)
  tab.press("enter")
  expect tab.value("{rate.label}, typed") == shown
}

test "a thousand that's typed with a comma or a point doesn't set the battery reserve to 1 Wh" {
  tab = desktop.open_assumptions()
  tab.type("Battery reserve, typed", each("1,000", "1.000"))
  tab.press("enter")
  expect tab.has_text(css(".toast"), "Battery reserve has to be a whole number")
  expect tab.value("Battery reserve, typed") == "500" and tab.is_disabled("Undo")
}

test "a figure that can't be used is put back, with the reason" {
  tab = desktop.open_assumptions()
  tab.type("Sprayer flow, typed", each("", "fast", "0", "12.1", "3.55"))
  tab.press("enter")
  expect tab.has_text(css(".toast"), "from 0.5 to 12.0 L/min")
  expect tab.value("Sprayer flow, typed") == "3.5" and tab.is_disabled("Undo")
}
