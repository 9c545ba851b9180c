# Grooming Van Water Budget

A page that tells a mobile groomer whether her fresh water, waste tank and battery will last through today's dogs, and shows the arithmetic behind each reading. It has no server, and keeps the day in the browser. It's written in Stet, whose pages are experimental, and it has only been tried in Chromium.

    stet run --watch    # serves the page, and needs Node 22.15 or later
    stet test           # needs Chromium too
    stet prove
    stet release        # writes the site to site/dist

## Using it

- **Enter the round** with "Add a dog". Select a card to change it, or to see the three sums behind its verdict. Drag the cards to reorder them.
- **Select any point** on a trace, or move along with the arrow keys. The gauges read at that point, and its arithmetic opens, down to the coat's rinse minutes and the sprayer's flow.
- **Drag any assumption,** or type it, and watch the first dog you couldn't finish change.
- **Try a refill** with the drop between two cards, which says how many dogs would then be safe. A refill stop can fill the water, empty the waste and plug in.
- Any change can be undone until the page is reloaded, or another tab changes the day.

The sample round and its rates are made up. Put in your own figures before you rely on it.

## Where the brief was silent

- **A dog that isn't safe is skipped,** so a smaller dog after it can still be safe, and its card then says "if you skip Moose". A dashed line shows what starting it would do. The ledger lists those steps, and one more that gives them back.
- A dog that leaves exactly the reserve is safe. Each of the three resources has its own reserve.
- Amounts are in tenths of a litre, tenths of a minute and whole watt-hours. Use is rounded up and gain is rounded down, and the arithmetic says where. Nothing is rounded again for display.
- A dog's own rinse time replaces the whole of coat × size × dirt, and stays until she puts it back.
- Driving charges the battery. A new refill stop has no drive and no time plugged in until she sets them, so the suggested refill never counts on charging.

## Its rules, and how they're checked

The rules are in site/src/rules, which has no vars or views. The proofs cover calls that return. They don't rule out a panic.

| Rule | Proved | Only tested |
|-|-|-|
| A dog is safe exactly when she can finish it and keep her reserve | A dog is skipped exactly when its wash, rinse and blow-dry would leave too little water, waste room or charge. A safe dog keeps the reserve after each of those steps. If she skips the others, she never reaches or leaves a stop below empty or over full. (visits.stet, forecast.stet) | How much each step uses, and which mishap the page names |
| The steps add up to the gauges | Each step's reading is the one before it plus its change. A stop's steps reach the same levels as its visit does from the same start. (steps.stet) | That the whole day's steps match the forecast. The equations that explain a step are also checked each time they're drawn |
| A refill never rescues an earlier dog | Two rounds with the same rates and the same first stops have the same levels and verdicts at those stops, whatever comes later. (forecast.stet) | Which refill is suggested |
| One dog's rinse time leaves the usual figure alone | Setting it changes that dog's rinse time, and no rate or other stop. (day.stet) | That the slider makes that change and no other |

All that the page draws is only tested, as are saving and undo. The page tests read back the gauges, traces, cards, arithmetic and ledger, and compare them with figures that were worked out separately.

## Stet's parts

It uses the starter's look, icons, extra/data_table, extra/sortable, extra/undo, and the dialog, menus, shortcuts, tabs, toasts and tooltips widgets. It leaves out three that might have fitted:

- extra/tree_view, for the arithmetic. A tree keeps the focus and the arrow keys, which the sliders in the arithmetic need.
- extra/panes, for the inspector. Panes fill a parent of fixed size, and here the page scrolls past the inspector.
- The dialog's Sheet, for the drawer on a phone. It's modal, and the traces have to stay usable behind the drawer.
