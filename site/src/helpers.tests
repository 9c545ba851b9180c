import json
import test_tabs { BrowserTab, css, open_blank_tab }
import ./rules/day { Day, sample_day }
import ./rules/rates { Amount, Rate }

pub fn open_day(day: Day) -> BrowserTab { open_saved(json.encode(day)) }

pub fn open_saved(text: Str) -> BrowserTab {
  tab = open_blank_tab()
  tab.store(:local, "day", text)
  tab.visit("/")
  tab
}

pub fn open_sample_with(rates: [(Rate, Amount)]) -> BrowserTab {
  var day = sample_day()
  for (rate, amount) in rates { day.set_rate(rate, amount) }
  open_day(day)
}

pub fn open_desktop(browser: Str = "tab") -> BrowserTab {
  tab = open_blank_tab(browser: browser)
  tab.resize(1400, 900)
  tab.visit("/")
  tab
}

// Opens the sample day on a touch screen, with the inspector's drawer up.
pub fn open_phone(height: Int = 800, browser: Str = "tab") -> BrowserTab {
  tab = open_blank_tab(browser: browser)
  tab.add_touch_screen()
  tab.resize(390, height)
  tab.visit("/")
  tab.tap(css("aside .handle"))
  tab
}

pub fn gauges(tab: BrowserTab) -> List<Text> { tab.texts(css(".gauge strong")) }

pub fn headline(tab: BrowserTab) -> Text { tab.texts(css(".verdict h2")).join("") }

pub fn names(tab: BrowserTab) -> List<Text> { tab.texts(css(".stop strong")) }

pub fn card(name: Str) -> Text { css(".stop strong", text: name) }

// How far a slider's knob is from its left end, when it's this share of the way along.
pub fn along(tab: BrowserTab, slider: Str, share: F64) -> F64 {
  8.0 + share * (tab.bounding_box(slider).width - 16.0)
}

// Presses the mouse at the first of these shares of a slider, and drags it through the rest.
pub fn drag_through(tab: BrowserTab, slider: Str, shares: [F64]) {
  for i, share in shares {
    tab.point_at(slider, along(tab, slider, share), 12.0)
    if i == 0 { tab.pointer_down() }
  }

  tab.pointer_up()
}
