import test_tabs { css, open_tab }
import ../helpers { gauges, names }

with test_tabs

const typed_drive = "Drive from the last stop, typed"

test "she enters her own round by size, coat and dirtiness" {
  tab = open_tab("/")
  for step in ["Start over", "Clear the round for a new day", "Add a dog"] { tab.click(step) }
  tab.type("Name", "Fern")
  for step in ["Large", "Long", "Grubby", "Add to the round"] { tab.click(step) }
  expect tab.texts(css(".stop")) == ["Fern Large, grubby long coat Safe to start"]
  expect gauges(tab) == ["103.2 L", "33.2 L", "4128 Wh"]
}

test "a dog with no name is numbered, and keeps its drive" {
  tab = open_tab("/")
  tab.click("Add a dog")
  tab.type("Drive from the last stop", "400")
  tab.click("Add to the round")
  expect tab.texts(css(".stop"))[6]
    == "Dog 7 Medium, tidy smooth coat Safe to start if you skip 2 dogs"
  expect tab.value("Drive here, typed") == "40.0"
}

test "a form that's left half filled adds nothing, and starts afresh" {
  tab = open_tab("/")
  tab.click("Add a dog")
  tab.type("Name", "Fern")
  tab.press("escape")
  expect names(tab).size == 6
  tab.click("Add a dog")
  expect tab.value("Name") == ""
}

test "a stray click beside the form doesn't throw away the dog in it" {
  tab = open_tab("/")
  tab.click("Add a dog")
  tab.type("Name", "Fern")
  tab.click("Giant")
  tab.point_at(css("dialog"), -30.0, 20.0)
  tab.pointer_down()
  tab.pointer_up()
  tab.click("Add to the round")
  expect tab.texts(css(".stop"))[6].starts_with("Fern Giant")
}

test "a mistyped drive adds no dog, however often she tries, until it's put right" {
  tab = open_tab("/")
  tab.click("Add a dog")
  tab.type("Name", "Fern")
  tab.click("Giant")
  tab.type(typed_drive, "2x")
  for _ in 0..2 {
    tab.click("Add to the round")
    expect names(tab).size == 6 and tab.value("Name") == "Fern"
  }

  tab.type(typed_drive, "181")
  tab.press("enter")
  expect names(tab).size == 6 and tab.value("Name") == "Fern"

  tab.type(typed_drive, "2")
  tab.click("Add to the round")
  expect tab.texts(css(".stop"))[6].starts_with("Fern Giant")
  expect tab.value("Drive here, typed") == "2.0"
}
