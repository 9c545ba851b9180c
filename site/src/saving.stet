// Keeps the day in the browser, and this tab up to date with her others.
import storage
import tab
import widgets/toasts
import ./history
import ./rules/day { Day, sample_day }

// Once another tab has changed the day, an undo here would erase that tab's work.
live store = storage.slot("day", sample_day(), on.outside_change: history.forget())

pub live saved_day = @store.value
pub live is_unreadable = @store.is_unreadable
pub live is_on_sample = @store.found is none

pub fn save_change(change: pure fn(edit Day)) { @store.change(change) }

pub fn save(restored: Day) { @store.set(restored) }

task catch_up_when_shown {
  run while tab.visible

  _ = catch_up()
}

// A tab that's asleep misses other tabs' saves. This shows the saved day, and returns whether the
// tab was behind. If it was, the control that she has just used was about some other day.
pub fn catch_up() -> Bool {
  shown = copy @saved_day
  @store.read_again()
  if @saved_day == shown { return false }

  history.forget()
  toasts.show("The day was changed in another tab. Look it over before you change it here.")
  true
}
