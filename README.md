# Grooming Van Water Budget

This page tells a mobile groomer whether her fresh water, waste tank and battery will last through today's dogs. It shows the arithmetic behind each reading, and plans where she should stop to refill. It has no server, and keeps the day in her browser. It's written in Stet, whose pages are experimental, and it has only been tried in Chromium.

## Checking a day's round

Run `stet run --watch`, which needs Node 22.15 or later, and open http://127.0.0.1:8080. Then try this example. On a phone, Assumptions is in the drawer at the bottom of the screen.

1. A first visit shows a sample round, in which 4 of 6 dogs are safe. The verdict says "Moose is the first dog you couldn't finish".
2. Select Moose's card. It opens the three sums behind his verdict, and his water to spare is −45.6 L.
3. Open Assumptions, type 3900 for "Battery size", and press Enter.
4. Press "Plan my stops". The plan says "This makes 6 of 6 dogs safe, and adds 23 minutes plugged in." Its one line is "New stop before Moose".
5. Press "Use this plan". The verdict is now "You can finish every dog and keep your reserve", and the round ends with 523 Wh in the battery.

The sample's dogs and rates are made up. For a real day, put in your own assumptions, clear the round under "Start over", and enter each dog with "Add a dog". Select a card to change it, and drag it to reorder the round.

## The rules

### Safe and skipped dogs

- A dog is safe to start exactly when she can finish it and keep her reserves of water, waste room and charge. Leaving exactly the reserve is safe.
- Any other dog is marked "Don't start", and is *skipped*. A smaller dog after it can still be safe, and its card then says "if you skip Moose".
- She doesn't drive to a skipped dog. Its own verdict and shortfall count the charge from that drive, but the round goes on from the levels that she had before it. So removing it changes no other stop's verdict or readings.
- A dashed line shows what driving there and starting it would do. The ledger lists those steps, and one more that takes them all back.
- The stop after a skipped dog keeps the drive time that she entered, since the page knows no addresses. If the real drive is shorter, she has to correct it, or the page counts charge that she won't get. The page doesn't flag this, and the suggested refill or a plan may even stop on that road.

### Readings and assumptions

- Selecting a point on a trace, or moving along with the arrow keys, puts the gauges at that point and opens its arithmetic. The steps shown add up to the gauges.
- Amounts are in tenths of a litre, tenths of a minute and whole watt-hours. Use is rounded up and gain is rounded down, and the arithmetic says where. Only the battery in percent is rounded again for display.
- Driving charges the battery.
- Any assumption can be dragged or typed, and the verdict follows it.
- A dog's own rinse time replaces the whole of coat × size × dirt until she puts it back. It leaves her usual figures alone.
- On a phone, a point that she selects stays in sight above the drawer, along with its gauge. The page scrolls there if it has to, even from the ledger. Selecting a card leaves the page where it is.
- A round that's wider than the screen opens at the dog that the gauges read, and scrolls back there if the window's width changes.

### The battery in percent

- "Show battery in percent" is off until she turns it on. It puts the battery's gauge, trace labels and ledger column in whole percents of the battery's size, to compare with the van's own monitor. The gauge's small line then gives the watt-hours, and everything else keeps its unit.
- A percent is rounded down, and can be below zero. So a battery that starts at 45% can read 44%, where 45% of it isn't a whole number of watt-hours.
- A change in the ledger is the difference between two readings, so the column still adds up. It's blank if the reading stays the same.
- Verdicts, warnings, the suggested refill and plans still go by watt-hours. Of two readings of 10%, one may be inside the reserve and the other not.
- The switch is no part of the day. A reload keeps it and her other tabs follow it, but Undo, Redo and "Start over" leave it alone, and it adds nothing to undo.

### Refills

- The button between two dogs adds a refill stop, and says how many dogs would then be safe. A refill never rescues an earlier dog.
- A refill stop can fill the water, empty the waste and plug in. A new one has no drive and no time plugged in until she sets them, so the suggested refill never counts on charging.
- The suggested refill is the one that makes the most dogs safe, if that's more than are safe now. A tie goes to the one with the most dogs before the first unsafe dog, and then to the latest.
- If a refill would make any safe dog unsafe, its button has a warning mark, whatever becomes of the count. Its tip, its spoken label and the suggestion name exactly those dogs, in round order. That doesn't affect which refill is suggested.
- Switching on "No stop before this dog" closes the gap before it, so that neither the suggestion nor a plan stops there. The mark moves with its dog, and changes no reading or verdict. It closes only a gap between two dogs, so a refill stop that's already there stays, and a plan may add minutes to it.

### Plans

"Plan my stops" is offered while any dog is unsafe. Nothing changes until she presses "Use this plan".

A plan may add one refill stop in each open gap between two dogs. That stop fills the water, empties the waste, has no drive, and is plugged in for 0 to 180 whole minutes. A plan may also add whole minutes to her own refill stops, up to 180.0 at each. It changes nothing else.

A dog is *within reach* if it would be safe with all of that done to the full. There's a plan only if more dogs are within reach than are safe now. Of the plans that make every dog within reach safe, she gets the one that:

1. has the fewest new stops,
2. then has its first new stop as late as it can be, then its second, and so on,
3. then gives each stop, in round order, the fewest minutes that still let the later ones do the rest.

Each line names the first dog within reach that would be unsafe without it. The plan also names the dogs out of reach, and warns of any that's safe now and wouldn't be. Only the plan numbers dogs that share a name, so "Refill before Moose" doesn't say which Moose.

A plan assumes a tap, a drain and a socket in every gap that she hasn't closed. It puts earlier dogs first, even where skipping one would save two, so there can be no plan while the suggested refill would help.

### Typing

- What she types counts once she presses Enter, touches something else or leaves the page.
- A figure may have a comma for its point, and may end in a point or in zeros, as "8." and "8.00" do. One that's out of range or finer than its unit is refused, and never rounded. A unit with no decimals refuses "1,000" and "1.000", which could mean one or a thousand.
- A new dog's drive starts at 15 minutes. If it's mistyped, no dog is added, and the form says what's wrong until she types or drags a good figure.
- When a press finishes a figure, the figure counts first. The press then acts on the control that she pressed, even if that has moved, and never on one that has just come there.
- That press does nothing more if its control has gone, was disabled, or now offers a refill in another gap or another usual rinse time. A refill in the same gap is the same offer, even if its count or its warning has changed.

### Presses and swipes

- Scrolling, zooming and looking never change the day, and a press changes only what she pressed.
- A finger or a pen moves a slider only by sliding more than 15 px along it, with no other finger down. A tap on or near a track does nothing, though a mouse's click on it moves the slider. A slide is taken back if a second finger joins it, or the browser interrupts it.
- A swipe from a card's drag handle moves the card. A swipe from elsewhere on a card scrolls the round, unless her finger rests there first. A dragged card goes back if a second finger comes down.
- The second half of a double click or tap acts only on the control that the first half pressed, and the same goes for a third. A click is double when the browser counts it so, by her system's setting. A tap is double when it lands within half a second and 30 px of where the last one lifted.

### Undo and starting over

- One Undo takes back exactly one change, whole. A drag, a click on a track, a typed figure, a used plan and a run of keys on one slider are each one change. A run of keys ends when the slider is pressed or loses the focus, or at any other change.
- The last 1,000 changes can be undone, until the page is reloaded or another tab changes the day. So a cleared round can't be brought back after a reload.
- "Go back to the sample assumptions" asks first, if any of hers differs from the sample. The other two choices under "Start over" don't ask.

### Saving and other tabs

- Each change is saved at once, though a browser that's killed can lose its last minute of saves. If a change can't be saved, it stays on the page and she's told.
- A saved day is checked as it's read. If it's damaged, has a figure out of range or gives two stops one id, the page says so. It shows the sample, or else the last day that this tab could read. The next change saves that, and keeps the unreadable text in the browser's storage as "day.unread".
- Every tab follows the others' changes, and an open plan is worked out again for the new day.
- A tab that slept through a change catches up when it's shown or used, and says so. If it only finds out as she makes a change, that change isn't made.

## What's proved, and what's only tested

The proofs are about the figures, and not the screen. It's only tested that each control passes on the right dog, gap and amount, and that the page shows the answer that was worked out. The forecast is proved never to panic, but the other proofs, the plan's among them, say only what an answer is. The files named here are in site/src/rules, except for app.stet.

- **Verdicts.** It's proved that exactly the unsafe dogs are skipped, and that a safe dog keeps the reserve after each step. If she skips the others, she never reaches or leaves a stop below empty or over full (visits.stet, forecast.stet). The three sums that explain a verdict, and the shortfall, are only tested.
- **Reasons.** It's proved that just the skipped dogs have a reason, and that the verdict gives the first one's. What a reason names really is short at that step, and it never says just "low" if anything would run out (trouble.stet). That it names the earliest such step is only tested.
- **Rounding.** It's proved that each use, each charge and the starting levels are rounded against her, that nothing else is held against her, and that the battery takes all the charge on offer until it's full (usage.stet, levels.stet). Which rate goes with each coat, size, dirtiness and resource is only tested.
- **Steps.** It's proved that each reading is the one before it plus its change, and that no step is missing or extra. The steps agree with the levels behind each verdict, and a trace has all of them (steps.stet, plot.stet). Where the points are drawn, and the equations that explain a step, are only tested. An equation is also checked each time that it's drawn, and panics if its answer is off by more than rounding, or is rounded the wrong way.
- **What changes nothing.** It's proved that removing a skipped dog, marking a dog, or changing a later stop leaves a stop's verdict alone, and its levels as she sets off, arrives and leaves. So a refill never rescues an earlier dog (forecast.stet). The readings partway through a stop are only tested.
- **Percent.** It's proved that a percent is rounded down, reaches 100% only when the battery is full, is below zero exactly when it would run out, and adds up in the ledger. The water, the waste and every reading with the switch off are untouched (readout.stet). The compiler checks that no other control works the switch (app.stet). The switch's other rules are only tested.
- **Refills.** It's proved that just the open gaps have a count, that each count comes true, and that each warning has exactly the dogs that would be lost. The suggestion is proved to follow its rule (refills.stet), but it's only tested that it's given the right number of dogs safe now.
- **Plans.** It's proved that there's a plan exactly when more dogs are within reach than are safe now, and that it's the one that the three rules choose. So it has no stop or minute to spare. It makes just the changes that it lists, all of which are allowed, and then exactly the dogs within reach are safe, as many as it said. It names the right dogs as needing each line, as out of reach and as lost. It does nothing to a day that has since changed (planner.stet and the files that it lists, and positions.stet). Its total minutes, and the wording of each stop's place, are only tested.
- **Changes to the day.** It's proved that changing one stop, one dog's rinse time or one rate changes no other stop or rate. Adding or removing a stop keeps the rest, reordering loses none, and no two stops share an id (day.stet). A dog's slider can always show its usual rinse time (usage.stet). Where a dragged card lands is only tested.
- **Her usual figures.** The compiler checks that only a rate's slider sets it, and only "Start over" resets them all. That leaves out Undo, Redo and loading, which replace the whole day. It's proved that a reset follows a yes, or a check that found only sample values (app.stet, rates.stet). It's only tested that it's her rates that are checked, that Cancel and Escape mean no, and that she isn't asked needlessly.

Nothing is proved about presses, typing, the new dog's form, scrolling, saving, other tabs or Undo. Those are only tested, and fingers and pens have only been emulated, with no on-screen keyboard.

The page tests compare what's shown with figures that were worked out separately. model.tests compares generated days with a plain model, and planner.tests compares the plans for a thousand short days with a planner that tries every choice. Keep those two, and the spec functions, apart from the code that they check.

Speed was measured by hand, in Chromium on a desktop. A plan for 30 dogs shows in about 0.2 seconds, and one for 150 in up to about a second. No plan is worked out while she drags.

## Working on it

    stet test       # needs Chromium, and with --scripts, Python
    stet prove
    stet release    # writes the site to site/dist

The code is in site/src, where each file begins by saying what it's for, and has its tests beside it. rules/ has the arithmetic, with no vars or views, and views/ draws it. today.stet has the day's readings, changes.stet her changes, history.stet Undo's history, and saving.stet the storage and other tabs. Start at presses.stet for what a press does, and at rules/planner.stet for plans. test/gestures.py tries a gliding list, a pen and double taps, which page tests can't make.

The page uses the starter's look, icons, extra/data_table, extra/sortable, extra/undo, and the dialog, menus, shortcuts, tabs, toasts and tooltips widgets. It leaves out three parts that might have fitted:

- extra/tree_view would keep the focus and the arrow keys, which the sliders in the arithmetic need.
- extra/panes fills a parent of fixed size, and here the page scrolls past the inspector.
- The dialog's Sheet is modal, and on a phone the traces have to stay usable behind the drawer.
