import test_tabs { BrowserTab, css, open_tab }
import ../helpers { gauges, names, small_phone, touch }

with test_tabs

const typed_drive = "Drive from the last stop, typed"

test "she enters her own round by size, coat and dirtiness" {
  tab = open_tab("/")
  for step in ["Start over", "Clear the round for a new day", "Add a dog"] { tab.click(step) }
  tab.type("Name", "Fern")
  for step in ["Large", "Long", "Grubby", "Add to the round"] { tab.click(step) }
  expect tab.texts(css(".stop")) == ["Fern Large, grubby long coat Safe to start"]
  expect gauges(tab) == ["103.2 L", "33.2 L", "4128 Wh"]
}

test "a dog with no name is numbered, and keeps its drive" {
  tab = open_tab("/")
  tab.click("Add a dog")
  tab.type("Drive from the last stop", "400")
  tab.click("Add to the round")
  expect tab.texts(css(".stop"))[6]
    == "Dog 7 Medium, tidy smooth coat Safe to start if you skip 2 dogs"
  expect tab.value("Drive here, typed") == "40.0"
}

test "a form that's left half filled adds nothing, and starts afresh" {
  tab = open_tab("/")
  tab.click("Add a dog")
  tab.type("Name", "Fern")
  tab.press("escape")
  expect names(tab).size == 6
  tab.click("Add a dog")
  expect tab.value("Name") == ""
}

test "a stray click beside the form doesn't throw away the dog in it" {
  tab = open_tab("/")
  tab.click("Add a dog")
  tab.type("Name", "Fern")
  tab.click("Giant")
  tab.point_at(css("dialog"), -30.0, 20.0)
  tab.pointer_down()
  tab.pointer_up()
  tab.click("Add to the round")
  expect tab.texts(css(".stop"))[6].starts_with("Fern Giant")
}

test "a mistyped drive adds no dog, however often she tries, until it's put right" {
  tab = open_tab("/")
  tab.click("Add a dog")
  tab.type("Name", "Fern")
  tab.click("Giant")
  tab.type(typed_drive, "2x")
  for _ in 0..2 {
    tab.click("Add to the round")
    expect names(tab).size == 6 and tab.value("Name") == "Fern"
  }

  tab.type(typed_drive, "181")
  tab.press("enter")
  expect names(tab).size == 6 and tab.value("Name") == "Fern"

  tab.type(typed_drive, "2")
  tab.click("Add to the round")
  expect tab.texts(css(".stop"))[6].starts_with("Fern Giant")
  expect tab.value("Drive here, typed") == "2.0"
}

type Entry = typed(Text) | dragged_to_the_end | slid_to_the_start

// Each way to enter a drive, and the minutes that it means, if any.
const entries: List<(Entry, Text?)> = [
  (:typed("2x"), none),
  (:typed("2"), "2.0"),
  (:typed(""), none),
  (:typed("180.1"), none),
  (:typed("2.05"), none),
  (:typed("15.0"), "15.0"),
  (:dragged_to_the_end, "180.0"),
  (:slid_to_the_start, "0.0"),
]

fn enter(tab: BrowserTab, entry: Entry) {
  slider = "Drive from the last stop"
  match entry {
    :typed(text) => tab.type(typed_drive, text)
    :dragged_to_the_end => {
      tab.point_at(slider, 100.0, 12.0)
      tab.pointer_down()
      tab.point_at(slider, tab.bounding_box(slider).width, 12.0)
      tab.pointer_up()
    }
    :slid_to_the_start => {
      tab.finger_down(slider, 100.0, 12.0)
      tab.finger_move(slider, 0.0, 12.0)
      tab.finger_up()
    }
  }
}

type Sending = by_click | by_tap | by_enter_in_the_drive | by_enter_in_the_name

test "a dog is added just when her last entry for the drive was good, and with that figure" {
  set_time_limit(120s)
  (first, _) = entries[each(0, 1)]
  sending = Sending.all[each(0..Sending.all.size)]
  tab = open_tab("/")
  for step in ["Start over", "Clear the round for a new day"] { tab.click(step) }
  for (last, minutes) in entries {
    tab.click("Add a dog")
    enter(tab, first)
    tab.press("tab")
    enter(tab, last)
    match sending {
      :by_click => tab.click("Add to the round")
      :by_tap => tab.tap("Add to the round")
      :by_enter_in_the_drive => tab.press_in(typed_drive, "enter")
      :by_enter_in_the_name => tab.press_in("Name", "enter")
    }

    if minutes is some(meant) {
      expect names(tab) == ["Dog 1"] and tab.value("Drive here, typed") == meant
      tab.click("Undo")
    } else {
      expect names(tab).is_empty()
      expect tab.has_text(css("dialog [role=alert]"), "from 0.0 to 180.0 min")
      tab.click("Cancel")
    }
  }
}

test "a drag puts right a mistyped drive whose field she hasn't left" {
  (drag, minutes) = each((Entry.dragged_to_the_end, "180.0"), (Entry.slid_to_the_start, "0.0"))
  tab = open_tab("/")
  tab.click("Add a dog")
  tab.type(typed_drive, "2x")
  enter(tab, drag)
  expect not tab.has_text(css("dialog"), "has to be")
  tab.click("Add to the round")
  expect tab.value("Drive here, typed") == minutes
}

test "a pinch on the new dog's drive doesn't put right a figure that she mistyped" {
  tab = small_phone.open_inspector()
  tab.tap("Add a dog")
  drive = "Drive from the last stop"
  tab.type("{drive}, typed", "2x")
  touch(tab, drive, [:land, :move(30.0, 0.0), :other_beside, :lift, :other_lift])
  tab.tap("Add to the round")
  expect tab.value("{drive}, typed") == "2x" and tab.has_text(css("dialog"), "has to be")
}
