// The whole page, and the claims that cover every control on it.
import icons { Icon }
import widgets/dialog
import widgets/menus
import widgets/shortcuts
import widgets/toasts
import widgets/tooltips
import ./changes
import ./display
import ./history
import ./presses
import ./rules/day { Day }
import ./rules/rates { Rates }
import ./saving
import ./today
import ./views/add_dog { AddDog }
import ./views/board { Board }
import ./views/day_slider { RateSlider }
import ./views/inspector { Inspector }
import ./views/ledger { Ledger }
import ./views/percent_switch { PercentSwitch }
import ./views/verdict { Verdict }

// Only a rate's own slider sets it, and only "Start over" resets them all. So no control that's
// about one dog can change her usual figures.
claim never uses Rates.set except [RateSlider]
claim never uses Day.load_sample_rates except [StartOver]
claim never uses Rates.new except [StartOver, saving.store]

// Only her switch turns percent on or off, so Undo and "Start over" never do.
claim never uses display.show_battery_in_percent except [PercentSwitch]

// Figures that she has measured are never thrown away unless she says so.
claim before changes.load_sample_rates() {
  Rates.is_sample returned true or dialog.confirm returned true
}

task follow_presses {
  presses.listen()
  await until false
}

type Shortcut = undo | redo

const commands = [
  shortcuts.Command { id: Shortcut.undo, label: "Undo", keys: "mod+z" },
  shortcuts.Command { id: Shortcut.redo, label: "Redo", keys: "mod+shift+z" },
]

view Page() {
  var listener = shortcuts.Listener()

  fn run_shortcut(event: KeyEvent) {
    match @listener.press(event, commands) else return {
      :undo => changes.undo()
      :redo => changes.redo()
    }
  }

  <div class="console" on.keydown={run_shortcut(event)}>
    <Toolbar/>
    <main>
      <Verdict/>
      <Board/>
      <Inspector/>
      <Ledger/>
    </main>
    <dialog.ConfirmDialog/>
    <toasts.ToastList/>
    <tooltips.Tooltips/>
  </div>
}

view Toolbar() {
  <header>
    <h1><Icon name={icons.shower_head}/>"Grooming Van Water Budget"</h1>
    <button
      class="ghost icon"
      aria-label="Undo"
      data-tip="Undo"
      disabled={not history.can_undo}
      on.click={changes.undo()}
    >
      <Icon name={icons.undo_2}/>
    </button>
    <button
      class="ghost icon"
      aria-label="Redo"
      data-tip="Redo"
      disabled={not history.can_redo}
      on.click={changes.redo()}
    >
      <Icon name={icons.redo_2}/>
    </button>
    <StartOver/>
    <AddDog/>
  </header>
}

view StartOver() {
  action ask_for_sample_rates() {
    skip if running

    if not today.day.rates.is_sample() {
      is_sure = await dialog.confirm(
        "Go back to the sample assumptions?",
        detail: "This replaces your own figures, and there's no other copy of them. "
          + "You can undo it only until the page is reloaded.",
        accept: "Replace my figures",
        is_destructive: true,
      )
      if not is_sure { return }
    }

    changes.load_sample_rates()
  }

  <menus.Menu class="ghost">
    view label() { "Start over" }
    <menus.MenuItem on.click={changes.clear_round()}>
      "Clear the round for a new day"
    </menus.MenuItem>
    <menus.MenuItem on.click={changes.load_sample_round()}>
      "Go back to the sample round"
    </menus.MenuItem>
    <menus.MenuItem on.click={ask_for_sample_rates()}>
      "Go back to the sample assumptions"
    </menus.MenuItem>
  </menus.Menu>
}
