# Grooming Van Water Budget

A page that tells a mobile groomer whether her fresh water, waste tank and battery will last through today's dogs, and shows the arithmetic behind each reading. It has no server, and keeps the day in the browser. It's written in Stet, whose pages are experimental, and it has only been tried in Chromium.

    stet run --watch    # serves the page, and needs Node 22.15 or later
    stet test           # needs Chromium too, and with --scripts, Python
    stet prove
    stet release        # writes the site to site/dist

## Using it

- **Enter the round** with "Add a dog". Select a card to change it, or to see the three sums behind its verdict. Drag the cards to reorder them.
- **Select any point** on a trace, or move along with the arrow keys. The gauges read at that point, and its arithmetic opens, down to the coat's rinse minutes and the sprayer's flow.
- **Drag any assumption,** or type it, and watch the first dog you couldn't finish change. What you type counts once you press Enter, touch something else or leave the page.
- **Try a refill** with the drop between two cards, which says how many dogs would then be safe. A refill stop can fill the water, empty the waste and plug in.
- **Mark where you can't stop** by selecting a dog's card and switching on "No stop before this dog". That gap shows as closed, and neither the suggestion nor the plan uses it. The mark moves with its dog, and changes no reading or verdict.
- **"Plan my stops"** is offered while any dog is unsafe. It works out the stops and plug-in minutes for the whole day. Looking changes nothing. "Use this plan" makes all of its changes, and one Undo takes them all back.
- **"Show battery in percent"** is the switch under the battery's gauge, for checking the forecast against the van's own monitor.
- The last 1,000 changes can be undone until the page is reloaded, or another tab changes the day.
- A tab that slept through another tab's changes catches up when it's shown or used, and says so. If it only finds out as you make a change, that change isn't made.

The sample round and its rates are made up. Put in your own figures before you rely on it.

## What a press does

Scrolling, zooming and looking never change the day. A press changes only what she pressed. One Undo takes back exactly one change, whole.

- **A finger or a pen moves a slider only by sliding along it,** more than 15 px, with no other finger down. A tap on a track, or near one, does nothing, though a mouse's click on a track moves it. A slide is taken back if a second finger joins it, or the browser interrupts it. A card that's dragged goes back too if a second finger comes down.
- **A swipe from a card's drag handle moves the card.** A swipe from anywhere else on a card scrolls the round, unless her finger rests there first.
- **The second half of a double click or tap acts only on the control that the first half pressed.** On anything else it does nothing, and nor does a third. A click is *double* when the browser counts it so, which follows her system's setting. A tap by finger or pen is double when it lands within half a second and 30 px of where the last one lifted.
- **When a press finishes a typed figure, the figure counts, and the press then acts on the control that she pressed,** even if that has moved. It never acts on one that has just come there. It only finishes the figure if its control has gone, was disabled, or now offers something else: a refill in another gap, or another usual rinse time. A refill in the same gap is the same offer, even if its count or its warning has changed.
- **Each drag, click on a track, typed figure, or run of keys on one slider is one step to undo,** whatever came before it. A run of keys ends when the slider is pressed or loses the focus, or at any other change.

## How the stops are planned

A plan may add one refill stop in each open gap between two dogs. That stop fills the water, empties the waste, has no drive, and is plugged in for 0 to 180 whole minutes. A plan may also add whole minutes to her own refill stops, up to 180.0 at each. It changes nothing else.

A dog is *within reach* if it would be safe with all of that done to the full. There's a plan only if more dogs are within reach than are safe now. Of the plans that make every dog within reach safe, she gets the one that:

1. has the fewest new stops,
2. then has its first new stop as late as it can be, then its second, and so on,
3. then gives each stop, in round order, the fewest minutes that still let the later ones do the rest.

Each line names the first dog within reach that would be unsafe without it. The plan also names the dogs out of reach, and warns of any that's safe now and wouldn't be.

It has two limits:

- **It assumes a tap, a drain and a socket wherever it needs them.** Mark the dogs before which there are none.
- **It puts earlier dogs first,** even where skipping one would save two.

## The battery in percent

The switch is off until she turns it on. While it's on, the battery gauge's large figure, the labels on its trace and its column in the ledger are in whole percents of the battery's size. The gauge's small line then gives the watt-hours, as in "2200 of 2400 Wh". Everything else stays in watt-hours, and the water and the waste stay in litres.

- **A reading is rounded down,** so it never promises charge that she hasn't got. It can be below zero. A battery that starts at 45% can read 44%, where 45% of it isn't a whole number of watt-hours.
- **A change in the ledger is the difference between two readings,** so the column still adds up. It's blank if the reading stays the same, even where a few watt-hours were used.
- **It changes no verdict, warning, suggested refill or plan.** Those go by watt-hours, so of two readings of 10%, one may be inside the reserve and the other not.
- **It's no part of the day.** A reload keeps it, and her other tabs follow it. Undo, Redo and "Start over" leave it alone, and it adds no step to undo.

## What the owner has settled

- **She doesn't drive to a dog that she skips.** Its own verdict and shortfall count the charge from that drive, but the round goes on from the levels that she had before it. So removing a dog that's marked "Don't start" changes no other dog's verdict, and no reading at any other stop.
- **The stop after a skipped dog keeps the drive time that she entered.** The page knows no addresses, so it can't tell how long that drive is from the stop before. If it's shorter, she has to correct it, or the page counts charge that she won't get.
- **A mistyped drive adds no dog.** The form stays open, and says what's wrong beside the drive until she types or drags a good figure. A new dog's drive starts at 15 minutes.
- **A typed figure may end in a point or in zeros,** as "8." and "8.00" do. One that's finer than its unit is refused, and never rounded. In a unit with no decimals, "1,000" and "1.000" are both refused, since they could mean one or a thousand.
- **The suggested refill** is the one that makes the most dogs safe. A tie goes to the one with the most dogs before the first unsafe dog, and then to the latest.
- **A refill says whom it costs.** If it would make any dog that's safe now unsafe, its button has a warning mark, whether the count falls, stays or rises. Its tip, its spoken label and the suggestion name exactly those dogs, in round order. That doesn't affect which refill is suggested.
- **"Go back to the sample assumptions" asks first,** if any of hers differs from the sample. The other two choices under "Start over" don't ask.
- **On a phone, a point that she selects stays in sight** above the drawer, along with its gauge. The page scrolls there if it has to, even from the ledger. Selecting a card leaves the page where it is.
- **A round that's wider than the screen opens scrolled to the dog that the gauges read.** It scrolls back to that dog if the window's width changes, as when a phone is turned.

## Limits that the owner has accepted

- **The page doesn't flag a drive that starts at a skipped dog.** The next dog's verdict may count on charge from a road that she won't drive.
- **A stop may be offered just after a skipped dog,** by the suggestion or the plan.
- **There can be no plan while the suggested refill would help,** since a plan puts earlier dogs first.
- **Only the plan numbers dogs that share a name.** "Refill before Moose" doesn't say which Moose.
- **A cleared round can't be brought back after a reload.**

## Where the brief was silent

- **A dog that isn't safe is skipped,** so a smaller dog after it can still be safe, and its card then says "if you skip Moose". A dashed line shows what driving there and starting it would do. The ledger lists those steps, and one more that takes them all back.
- A dog that leaves exactly the reserve is safe. Each of the three resources has its own reserve.
- Amounts are in tenths of a litre, tenths of a minute and whole watt-hours. Use is rounded up and gain is rounded down, and the arithmetic says where. Nothing is rounded again for display, but for the battery in percent.
- A comma may be typed for the point.
- A dog's own rinse time replaces the whole of coat × size × dirt, and stays until she puts it back.
- Driving charges the battery. A new refill stop has no drive and no time plugged in until she sets them, so the suggested refill never counts on charging. A plan does.
- A mark closes only a gap between two dogs. A refill stop that she has put before a marked dog stays, and a plan may add minutes to it.
- If another tab changes the day while a plan is open, the plan is worked out again for that day.

## Its rules, and how they're checked

The rules are in site/src/rules, which has no vars or views. The forecast is proved never to panic. The other proofs, the plan's among them, say only what an answer is, and don't rule out a panic.

**The proofs are about the figures, and not the screen.** For every rule below, it's only tested that each control passes on the right dog, gap and amount, and that the page shows the answer that was worked out. The last column has what else is only tested. A *skipped* dog is one that's marked "Don't start".

| Rule | Proved | Only tested |
|-|-|-|
| A dog is safe exactly when she can finish it and keep her reserve | A dog is skipped exactly when its wash, rinse and blow-dry would leave less than her reserve of water, waste room or charge. A safe dog keeps the reserve after each of those steps. If she skips the others, she never reaches or leaves a stop below empty or over full. (visits.stet, forecast.stet) | The three sums that explain a verdict, and how much more she's told that she needs |
| Rounding never makes a dog look safe | The minutes, water and charge that a dog uses are rounded up, and charging is rounded down. She starts with water and charge rounded down, and waste rounded up. So no step takes less than it would unrounded, and no charger gives more. Nothing but rounding is held against her, and the battery takes all the charge on offer until it's full. (usage.stet, levels.stet) | Which rate goes with each coat, size, dirtiness and resource |
| The steps add up to the gauges | Each step's reading is the one before it plus its change. The day's steps are the departure and then every stop's steps, in order, with none missing or extra. They agree with the levels that each verdict goes by, and a trace has every one of them. (steps.stet, plot.stet) | Where a trace's points go, and the equations that explain a step |
| A percent never promises charge that she hasn't got | A battery reading in percent is its share of the battery's size, rounded down. It reaches 100% only if the battery is full, and is below zero exactly when it would run out. The ledger adds up in percent too. (readout.stet) | |
| The percent switch is only a way of looking | With it off, every reading and change is in litres or watt-hours, just as it was worked out. Turning it on changes none for the water or the waste. (readout.stet) The compiler checks that no other control turns it on or off. (app.stet) | That it changes no verdict, warning, suggested refill or plan. That a reload keeps it, and that it adds no step to undo |
| She's told of trouble exactly when a dog is skipped | Every skipped dog has a reason, and no other stop has one. The verdict gives the first skipped dog's, if there is one. What a reason names really is short at that step, and it never says just "low" if anything would run out. (trouble.stet) | That the earliest such step is the one that's named |
| Removing a skipped dog changes nothing else | After it's removed, every other stop has the same verdict, and the same levels as she sets off, arrives and leaves. (forecast.stet) | The readings partway through each stop |
| A refill never rescues an earlier dog | Nothing later in the round changes a stop's levels or its verdict. (forecast.stet) | |
| The count under a gap comes true | Each open gap between two dogs has a count, and no closed one does. It's how many dogs are safe once she adds that refill. A refill is suggested exactly when one would make more dogs safe than are now. It has the highest count, with ties settled as above. (refills.stet) | That the number of dogs safe now, which it has to beat, is passed in rightly |
| A refill warns of just the dogs that it costs | A gap's warning has exactly the dogs that are safe now and would be skipped with that refill, once each and in round order. (refills.stet) | |
| "No stop before this dog" changes no reading or verdict | Marking or unmarking dogs changes no verdict, and no level as she sets off for, reaches or leaves a stop. (forecast.stet) | The readings partway through each stop |
| A plan comes true | There's a plan exactly when more dogs are within reach than are safe now. Once it's used, exactly the dogs within reach are safe, and as many as it said. It makes just the changes that it lists, and only those that a plan may make. If the day has changed since it was made, using it does nothing. (planner.stet, additions.stet, reach.stet) | |
| A plan has no stop or minute to spare | It's the plan that the three rules in "How the stops are planned" choose. So fewer new stops, or a minute less at any stop, would leave a dog within reach unsafe. It isn't always the way to wash the most dogs, since it puts earlier dogs first. (routes.stet, search.stet) | |
| A plan says whom it helps and costs | Each line names the first dog within reach that would be unsafe without it. The plan lists exactly the dogs out of reach, and warns of just those of them that are safe now. (planner.stet) | The total minutes, and the wording of each stop's place |
| "Go back to the sample assumptions" asks first | It goes ahead only after a yes, or after a check finds that every rate already has its sample value. (app.stet, rates.stet) | That it's her rates that are checked, that Cancel and Escape mean no, and that she isn't asked needlessly |
| One dog's rinse time leaves the usual figure alone | Setting it changes that dog's rinse time, and no rate or other stop. (day.stet) The compiler checks that only a rate's slider sets a rate, and only "Start over" resets them all. That check leaves out Undo, Redo and loading a saved day, which replace the whole day, rates and all. (app.stet) The dog's slider can always show its usual rinse time. (usage.stet) | That a rate's slider moves only when she means it to |
| A change to one stop leaves the others alone | Setting a stop's drive, details or plug-in time changes no other stop and no rate. Setting a rate changes no other rate and no stop. Adding or removing a stop keeps the rest, and reordering loses none. No two stops ever share an id. (day.stet) | Where a dragged card lands |

Two things are checked at run time:

- **An equation is checked each time that it's drawn.** If its answer is off by more than rounding, or is rounded the wrong way, it panics and isn't shown.
- **A saved day is checked as it's read.** If a figure is out of range, or two stops share an id, the page says so above the verdict, and shows the sample day, or else the last day that the tab could read. The next change saves that, and keeps the unreadable text in the browser's storage as "day.unread".

Nothing is proved about what a press does, reading what she types, the new dog's form, scrolling, saving or Undo. Those are only tested. A browser that's killed can lose its last minute of saves.

presses.tests compares a double click with a single one, and a press that finishes a figure with Enter and then that press. slider.tests tries the touches that aren't slides on each kind of slider, and undo.tests each way of moving a slider after each other. test/gestures.py tries a gliding list, a pen and double taps on the built site. Fingers and pens have only been emulated, with no on-screen keyboard.

The page tests read back the gauges, traces, cards, arithmetic and ledger, and compare them with figures that were worked out separately. model.tests compares every reading and verdict of generated days with a plain model, which uses none of the rules' arithmetic. planner.tests compares the plans for a thousand short days with those of a planner that tries every choice. Speed was measured by hand, in Chromium on a desktop: a plan for 30 dogs shows in about 0.2 seconds, and one for 150 in up to about a second. No plan is worked out while she drags.

## Stet's parts

It uses the starter's look, icons, extra/data_table, extra/sortable, extra/undo, and the dialog, menus, shortcuts, tabs, toasts and tooltips widgets. It leaves out three that might have fitted:

- extra/tree_view, for the arithmetic. A tree keeps the focus and the arrow keys, which the sliders in the arithmetic need.
- extra/panes, for the inspector. Panes fill a parent of fixed size, and here the page scrolls past the inspector.
- The dialog's Sheet, for the drawer on a phone. It's modal, and the traces have to stay usable behind the drawer.
