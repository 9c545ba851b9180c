# Grooming Van Water Budget

A page that tells a mobile groomer whether her fresh water, waste tank and battery will last through today's dogs, and shows the arithmetic behind each reading. It has no server, and keeps the day in the browser. It's written in Stet, whose pages are experimental, and it has only been tried in Chromium.

    stet run --watch    # serves the page, and needs Node 22.15 or later
    stet test           # needs Chromium too
    stet prove
    stet release        # writes the site to site/dist

## Using it

- **Enter the round** with "Add a dog". Select a card to change it, or to see the three sums behind its verdict. Drag the cards to reorder them.
- **Select any point** on a trace, or move along with the arrow keys. The gauges read at that point, and its arithmetic opens, down to the coat's rinse minutes and the sprayer's flow.
- **Drag any assumption,** or type it, and watch the first dog you couldn't finish change. What you type counts once you press Enter, touch something else or leave the page. Scrolling past a slider with a finger leaves it alone.
- **Try a refill** with the drop between two cards, which says how many dogs would then be safe. A refill stop can fill the water, empty the waste and plug in.
- **Mark where you can't stop** by selecting a dog's card and switching on "No stop before this dog". That gap shows as closed, and neither the suggestion nor the plan uses it. The mark moves with its dog, and changes no reading or verdict.
- **"Plan my stops"** is offered while any dog is unsafe. It works out the stops and plug-in minutes for the whole day. Looking changes nothing. "Use this plan" makes all of its changes, and one Undo takes them all back.
- **"Show battery in percent"** is the switch under the battery's gauge, for checking the forecast against the van's own monitor.
- Any change can be undone until the page is reloaded, or another tab changes the day.
- A tab that slept through another tab's changes catches up when it's shown or used, and says so. If it only finds out as you make a change, that change isn't made.

The sample round and its rates are made up. Put in your own figures before you rely on it.

## How the stops are planned

A plan may add one refill stop in each open gap between two dogs. That stop fills the water, empties the waste, has no drive, and is plugged in for 0 to 180 whole minutes. A plan may also add whole minutes to her own refill stops, up to 180.0 at each. It changes nothing else.

A dog is *within reach* if it would be safe with all of that done to the full. There's a plan only if more dogs are within reach than are safe now. Of the plans that make every dog within reach safe, she gets the one that:

1. has the fewest new stops,
2. then has its first new stop as late as it can be, then its second, and so on,
3. then gives each stop, in round order, the fewest minutes that still let the later ones do the rest.

Each line names the first dog within reach that would be unsafe without it. The plan also names the dogs out of reach, and warns of any that's safe now and wouldn't be.

It has two limits:

- **It assumes a tap, a drain and a socket wherever it needs them.** Mark the dogs before which there are none.
- **It puts earlier dogs first,** even where skipping one would save two.

## The battery in percent

The switch is off until she turns it on. While it's on, the battery gauge's large figure, the labels on its trace and its column in the ledger are in whole percents of the battery's size. The gauge's small line then gives the watt-hours, as in "2200 of 2400 Wh". Everything else stays in watt-hours, and the water and the waste stay in litres.

- **A reading is rounded down,** so it never promises charge that she hasn't got. It can be below zero. A battery that starts at 45% can read 44%, where 45% of it isn't a whole number of watt-hours.
- **A change in the ledger is the difference between two readings,** so the column still adds up. It's blank if the reading stays the same, even where a few watt-hours were used.
- **It changes no verdict, warning, suggested refill or plan.** Those go by watt-hours, so of two readings of 10%, one may be inside the reserve and the other not.
- **It's no part of the day.** A reload keeps it, and her other tabs follow it. Undo, Redo and "Start over" leave it alone, and it adds no step to undo.

## What the owner has settled

- **She doesn't drive to a dog that she skips.** Its own verdict and shortfall count the charge from that drive, but the round goes on from the levels that she had before it. So removing a dog that's marked "Don't start" changes no other dog's verdict, and no reading at any other stop.
- **The stop after a skipped dog keeps the drive time that she entered.** The page knows no addresses, so it can't tell how long that drive is from the stop before. If it's shorter, she has to correct it, or the page counts charge that she won't get.
- **A mistyped drive adds no dog.** The form stays open, and says what's wrong beside the drive until she types or drags a good figure. A new dog's drive starts at 15 minutes.
- **A typed figure may end in a point or in zeros,** as "8." and "8.00" do. One that's finer than its unit is refused, and never rounded. In a unit with no decimals, "1,000" and "1.000" are both refused, since they could mean one or a thousand.
- **The suggested refill** is the one that makes the most dogs safe. A tie goes to the one with the most dogs before the first unsafe dog, and then to the latest.
- **A refill says whom it costs.** If it would make any dog that's safe now unsafe, its button has a warning mark, whether the count falls, stays or rises. Its tip, its spoken label and the suggestion name exactly those dogs, in round order. That doesn't affect which refill is suggested.
- **"Go back to the sample assumptions" asks first,** if any of hers differs from the sample. The other two choices under "Start over" don't ask.
- **On a phone, a point that she selects stays in sight** above the drawer, along with its gauge. The page scrolls there if it has to, even from the ledger. Selecting a card leaves the page where it is.
- **A round that's wider than the screen opens scrolled to the dog that the gauges read.** It scrolls back to that dog if the window's width changes, as when a phone is turned.

## Where the brief was silent

- **A dog that isn't safe is skipped,** so a smaller dog after it can still be safe, and its card then says "if you skip Moose". A dashed line shows what driving there and starting it would do. The ledger lists those steps, and one more that takes them all back.
- A dog that leaves exactly the reserve is safe. Each of the three resources has its own reserve.
- Amounts are in tenths of a litre, tenths of a minute and whole watt-hours. Use is rounded up and gain is rounded down, and the arithmetic says where. Nothing is rounded again for display, but for the battery in percent.
- A comma may be typed for the point.
- A dog's own rinse time replaces the whole of coat × size × dirt, and stays until she puts it back.
- Driving charges the battery. A new refill stop has no drive and no time plugged in until she sets them, so the suggested refill never counts on charging. A plan does.
- A mark closes only a gap between two dogs. A refill stop that she has put before a marked dog stays, and a plan may add minutes to it.
- If another tab changes the day while a plan is open, the plan is worked out again for that day.

## Its rules, and how they're checked

The rules are in site/src/rules, which has no vars or views. The forecast is proved never to panic. The other proofs cover calls that return, and don't rule out a panic.

| Rule | Proved | Only tested |
|-|-|-|
| A dog is safe exactly when she can finish it and keep her reserve | A dog is skipped exactly when its wash, rinse and blow-dry would leave too little water, waste room or charge. A safe dog keeps the reserve after each of those steps. If she skips the others, she never reaches or leaves a stop below empty or over full. (visits.stet, forecast.stet) | The three sums that explain a verdict, and how much more she's told that she needs |
| Rounding never makes a dog look safe | Each time, volume and energy that a dog uses is rounded up to its last digit, and the charge on offer is rounded down. She starts with water and charge rounded down, and waste rounded up. No wash, rinse or blow-dry takes less than it would unrounded, and no charger gives more. Nor does a step take more than that rounding explains, and a battery gains all that's on offer until it's full. (usage.stet, levels.stet) | Which rate goes with each coat, size, dirtiness and resource |
| The steps add up to the gauges | Each step's reading is the one before it plus its change. The day's steps are the departure and then every stop's steps, in order, with none missing or extra. Each stop's steps arrive and leave at the levels that its verdict goes by. A trace has one segment for each step. (steps.stet, plot.stet) | Where a trace's points go, and the equations that explain a step |
| A percent never promises charge that she hasn't got | A battery reading in percent is its share of the battery's size, rounded down. It's 100% or more only if the battery is full, and below zero exactly when it would run out. Each reading in the ledger is the one above it plus its change, in percent too. (readout.stet) | That the gauge, the labels and the ledger print those figures |
| The percent switch is only a way of looking | With it off, each reading and change is the step's own, in its usual unit. The water's and the waste's are so with it on too. (readout.stet) The compiler checks that no control but the switch sets it. (app.stet) | That it changes no verdict, warning, suggested refill or plan, though none of their rules is given it. That a reload keeps it, and that it adds no step to undo |
| She's told of trouble exactly when a dog is skipped | Trouble is found for each skipped dog, and for no other stop. The banner's trouble is the first skipped dog's, and there's none only if no dog is skipped. The resource that's named really is short at that step, and it's never called just low if anything would run out. (trouble.stet) | That the earliest such step is the one that's named |
| Removing a skipped dog changes nothing else | After it's removed, every other stop has the same verdict, and the same levels as she sets off, arrives and leaves. (forecast.stet) | The readings partway through each stop, and that its drive is dashed and marked |
| A refill never rescues an earlier dog | Two rounds with the same rates and the same first stops have the same levels and verdicts at those stops, whatever comes later. (forecast.stet) | |
| The count under a gap comes true | Each open gap between two dogs has a count, and no closed one does. It's how many dogs are safe once she adds that refill. Given those counts and today's, one is suggested exactly when some count is higher, and no other beats it, or wins a tie with it. (refills.stet) | That the page passes in today's count, and that a button adds the refill in its own gap |
| A refill warns of just the dogs that it costs | The dogs that are found for a gap are exactly those that are safe now and skipped with that refill, once each and in round order. (refills.stet) | That the mark, the tip, the label and the suggestion show those dogs |
| A mark changes no reading or verdict | Two days that differ only in their marks have the same verdicts, and the same levels as she sets off for, reaches and leaves each stop. (forecast.stet) | The readings partway through a stop, that the switch changes only the mark, and that the gap is drawn closed |
| A plan comes true | There's a plan exactly when fewer dogs are out of reach than are unsafe now. In the day that it makes, exactly the dogs within reach are safe, and its count is that day's. That day differs from hers by just the plan's lines, and each line is something that a plan may do. It's used only on the day that it was made for, and changes no other. (planner.stet, additions.stet, reach.stet) | That planning never panics, that the dialog shows the plan for today's day, and that one Undo takes it back |
| A plan wastes nothing | Of all the plans that make every dog within reach safe, none has fewer new stops. None with as many has a later stop where they first differ. None with the same stops has fewer minutes where they first differ. So a minute less on any line leaves a dog within reach unsafe. (routes.stet, search.stet) | |
| A plan says whom it helps and costs | Each line's dog is the first within reach that would be unsafe without it. The list of dogs out of reach has all of them and no other. The warning has exactly those of them that are safe now. (planner.stet) | The total minutes, and the names and places that are shown |
| She's asked before her assumptions are replaced | The page's command to go back to the sample assumptions runs only after a yes, or after a check that found the sample's rates. That check passes exactly when every rate has its sample value. (app.stet, rates.stet) | That it's her rates that are checked, that Cancel and Escape mean no, and that she isn't asked needlessly |
| One dog's rinse time leaves the usual figure alone | Setting it changes that dog's rinse time, and no rate or other stop. (day.stet) The compiler checks that only a rate's slider sets a rate, and only "Start over" puts back the sample ones. (app.stet) A usual rinse, scaled for size and dirt, is always within the range of the dog's slider. (usage.stet) | That the slider passes on the right dog and time, and that a rate's slider moves only when she means it to |
| A change to one stop leaves the others alone | The ids in a day all differ, after any change. Setting a stop's drive, details or plug-in time changes no other stop and no rate. Setting a rate changes no other rate and no stop. Adding or removing a stop keeps the rest, and reordering loses none. (day.stet) | That each control passes the right id, and where a dragged card lands |

Two things are checked at run time:

- **An equation is checked each time that it's drawn.** If its answer is off by more than rounding, or is rounded the wrong way, it panics and isn't shown.
- **A saved day is checked as it's read.** If a figure is out of range, or two stops share an id, the page says so above the verdict, and shows the sample day, or else the last day that the tab could read. The next change saves that, and keeps the unreadable text in the browser's storage as "day.unread".

All that the page draws is only tested, as are reading what she types, the new dog's form, scrolling, saving and undo. A browser that's killed can lose its last minute of saves. The page tests read back the gauges, traces, cards, arithmetic and ledger, and compare them with figures that were worked out separately. model.tests compares every reading and verdict of generated days with a plain model, which uses none of the rules' arithmetic. planner.tests compares the plans for a thousand short days with those of a planner that tries every choice. Speed was measured by hand, in Chromium on a desktop: a plan for 30 dogs shows in about 0.2 seconds, and one for 150 in up to about a second. No plan is worked out while she drags.

## Stet's parts

It uses the starter's look, icons, extra/data_table, extra/sortable, extra/undo, and the dialog, menus, shortcuts, tabs, toasts and tooltips widgets. It leaves out three that might have fitted:

- extra/tree_view, for the arithmetic. A tree keeps the focus and the arrow keys, which the sliders in the arithmetic need.
- extra/panes, for the inspector. Panes fill a parent of fixed size, and here the page scrolls past the inspector.
- The dialog's Sheet, for the drawer on a phone. It's modal, and the traces have to stay usable behind the drawer.
