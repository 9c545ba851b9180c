// What the page tests share. The days that they build on are in rules/helpers.tests.
import json
import test_tabs { BrowserTab, css, open_blank_tab }
import ./rules/day { Day }
import ./rules/helpers as days { sample_with }
import ./rules/rates { Amount, Rate }

// These three open the page at whatever size a tab has by default.
pub fn open_saved(text: Str) -> BrowserTab {
  tab = open_blank_tab()
  tab.store(:local, "day", text)
  tab.visit("/")
  tab
}

pub fn open_day(day: Day) -> BrowserTab { open_saved(json.encode(day)) }

pub fn open_sample_with(rates: [(Rate, Amount)]) -> BrowserTab { open_day(sample_with(rates)) }

// A test that depends on the window's size, or on a touch screen, opens the page on a Device.
pub data Device { width: Int, height: Int, has_touch: Bool }

pub const desktop = Device { width: 1400, height: 900, has_touch: false }
pub const phone = Device { width: 390, height: 844, has_touch: true }
pub const small_phone = phone.sized(390, 800)
pub const narrow_window = desktop.sized(390, 800)

// The ledger draws only the rows that are in sight, and here they all are.
pub const tall_window = desktop.sized(1440, 3000)

pub fn Device.sized(self, width: Int, height: Int) -> Device { Device { ..self, width, height } }

// With no day, it's a first visit. Tabs share what's saved only if they name the same browser.
pub fn Device.open(self, day: Day? = none, browser: Str = "tab") -> BrowserTab {
  tab = open_blank_tab(browser: browser)
  if @has_touch { tab.add_touch_screen() }
  tab.resize(@width, @height)
  if day is some(saved) { tab.store(:local, "day", json.encode(saved)) }
  tab.visit("/")
  tab
}

// A first visit with the inspector in sight, which on a phone means raising its drawer.
pub fn Device.open_inspector(self, browser: Str = "tab") -> BrowserTab {
  tab = @open(browser: browser)
  if tab.is_visible(drawer_handle) { @press(tab, drawer_handle) }
  tab
}

pub fn Device.open_assumptions(self) -> BrowserTab {
  tab = @open_inspector()
  @press(tab, "Assumptions")
  tab
}

pub fn Device.press(self, tab: BrowserTab, target: Str) {
  if @has_touch { tab.tap(target) } else { tab.click(target) }
}

pub const drawer_handle = css("aside .handle")
pub const mark = "No stop before this dog"

pub fn card(name: Str) -> Text { css(".stop strong", text: name) }

// The text of everything that matches, with bars between.
pub fn said(tab: BrowserTab, selector: Str) -> Text { tab.texts(css(selector)).join(" | ") }

pub fn score(tab: BrowserTab) -> Text { said(tab, ".score strong") }

pub fn headline(tab: BrowserTab) -> Text { said(tab, ".verdict h2") }

pub fn reason(tab: BrowserTab) -> Text { said(tab, ".verdict .words p") }

pub fn gauges(tab: BrowserTab) -> List<Text> { tab.texts(css(".gauge strong")) }

pub fn names(tab: BrowserTab) -> List<Text> { tab.texts(css(".stop strong")) }

pub fn outcomes(tab: BrowserTab) -> List<Text> { tab.texts(css(".outcome")) }

pub fn plan_lines(tab: BrowserTab) -> List<Text> { tab.texts(css(".stop-plan li")) }

// The answer of each sum in the inspector.
pub fn answers(tab: BrowserTab) -> List<Text> { tab.texts(css(".sum strong")) }

// What the field beside each of these sliders shows.
pub fn figures(tab: BrowserTab, sliders: [Text]) -> List<Text> {
  sliders.map(slider => tab.value("{slider}, typed"))
}

// Types in the field beside a slider, and presses Enter.
pub fn enter_figure(tab: BrowserTab, slider: Str, figure: Str) {
  tab.type("{slider}, typed", figure)
  tab.press("enter")
}

// The share of the way along a rate's slider at which it gives this amount.
pub fn share_for(rate: Rate, amount: Amount) -> F64 {
  F64(amount - rate.low) / F64(rate.high - rate.low)
}

// Stet's look makes a knob 1rem wide, and it stays inside the ends of its track.
const knob_width = 16.0

// How far the middle of a knob is from its slider's left end, when it's this share of the way
// along.
pub fn along(tab: BrowserTab, slider: Str, share: F64) -> F64 {
  knob_width / 2.0 + share * (tab.bounding_box(slider).width - knob_width)
}

// Presses the mouse at the first of these shares of a slider, and drags it through the rest.
pub fn drag_through(tab: BrowserTab, slider: Str, shares: [F64]) {
  for i, share in shares {
    tab.point_at(slider, along(tab, slider, share), 12.0)
    if i == 0 { tab.pointer_down() }
  }

  tab.pointer_up()
}

// All that a press could have changed.
pub fn shown_and_saved(tab: BrowserTab) -> (Text, Text?) {
  // A trace shows its figure under the pointer, unless a menu covers the page.
  if not tab.is_visible(css("[role=menu]")) { tab.hover(css("h1")) }
  (tab.screen(), tab.stored(:local, "day"))
}

// The first finger is on the slider's track, and the second on its name or on the track too.
pub type Touch =
  | land
  | move(F64, F64)
  | lift
  | other_beside
  | other_on_track
  | other_lift
  | interrupt

pub fn touch(tab: BrowserTab, slider: Str, touches: [Touch]) {
  name = css(`.slider:has([aria-label="` + slider + `"]) .name`)
  for it in touches {
    match it {
      :land => tab.finger_down(slider, 150.0, 12.0)
      :move(across, down) => tab.finger_move(slider, 150.0 + across, 12.0 + down)
      :lift => tab.finger_up()
      :other_beside => tab.finger_down(name, 5.0, 2.0, finger: 2)
      :other_on_track => tab.finger_down(slider, 60.0, 12.0, finger: 2)
      :other_lift => tab.finger_up(finger: 2)
      :interrupt => tab.cancel_touch()
    }
  }
}
