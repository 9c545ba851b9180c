stet 56 sha384:658c0ceddce032c2ec93ad0d6c2df790ca35b82e3f3ce2910de0543e517042ed50e513aa28f6096ac7d51be6bb79e9c1

// The sites that the page may load from or send to. It checks each address against this as it runs (stet doc NEEDS, Pages).
limits site
  may connect to self
  // This is for clicking a control that has moved from under her press.
  only site/src/presses/finishing may use browser.Navigation
  // So no change can go round Undo's history, or miss that this tab is behind another.
  only site/src/changes may use site/src/saving.save, site/src/saving.save_change

ui site/
