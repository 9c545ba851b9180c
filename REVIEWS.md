# Reviews

The six bugs below have been fixed, and the owner has answered the six questions. README.md says what holds now.

## 2027-01-08, second review, of a1adfce

Four new bugs. In each, the page makes a change that she didn't ask for, saves it and says nothing. The first three can make an unsafe dog show as safe. The code hasn't changed since the review below, so its two bugs and five questions are still open.

### Bugs

Each starts from a first visit, in Chromium. The phone is emulated, at 390 × 844, and the desktop is 1400 × 900.

**1. On a phone, touching the list to stop it scrolling changes an assumption.**

- Input: raise the drawer, and open Assumptions. Flick the list upward, 225 px in about a tenth of a second. While it's still gliding, put a finger down at (280, 700) to stop it, and lift it.
- Right: the list stops, and no figure changes. README.md says "Scrolling past a slider with a finger leaves it alone". The browser sends no click for such a touch.
- Seen: whichever slider is passing jumps to the finger. That happened in 12 of 20 tries, with the touch from 0.1 to 0.5 seconds after the flick. One made "Fresh tank size" 388.0 L in place of 140.0, and the verdict went from 4/6 to 5/6. Others made the battery 15400 Wh, or started the waste tank at 77%.
- A pinch to zoom can do it too. With the first finger on the track of "Sprayer flow" and the second above it, the flow went from 3.5 to 9.4.

**2. On a phone, the tap that finishes a typed rinse time can throw it away.**

- Input: tap Juno's card, and type 25 for "Juno's rinse time". To leave the field, tap the plain text under its slider, "Drag this to change this dog only.", 130 px from its left end.
- Right: the rinse is 25.0 min and Juno is "Don't start", as after Enter or the same click with a mouse. README.md says that what she types counts once she touches something else.
- Seen: the rinse is the usual 10.5 min, and Juno is "Safe to start". Undo brings back the 25.0, if she notices.

**3. A double click on a link in a dog's sums changes her usual figure for other dogs too.**

- Input: on the desktop, click Moose's card. Under "Water to spare", double-click "Wash".
- Right: the wash's arithmetic opens, and the day is as it was. She was only looking, and the refill buttons and "Plan my stops" already take a double click as one.
- Seen: "Muddy dog" goes from 150% to 55%. Moose, who would run dry in the rinse, is "Safe to start", and the verdict is 5/6, even after a reload. From Biscuit's card it's "Tidy dog" that becomes 55%, and from Willow's it's "Grubby dog".
- On the phone, a double tap on the closed drawer's handle gives Moose his own rinse time of 28.1 min. One on "Add to the round" changed the new dog's coat from smooth to curly, but in only 2 of 11 tries.

**4. On a phone, tapping "Plan my stops" just after typing can add a refill stop.**

- Input: in Assumptions, type 4000 for "Dryer power" and press Enter, so that no refill is suggested. Type 1500 in its place, and without Enter, tap "Plan my stops".
- Right: the plan opens, and the round stays as it is. README.md says "Looking changes nothing".
- Seen: no plan opens, and a refill stop is added before Moose. From the sample, typing a flow of 3 or 5.5 and tapping the same button opens nothing, though with a mouse it does.

### For the owner to decide

- **Should a tap just beside a slider move it?** On the phone, a tap on the blank space to the right of "Drag this to change this dog only." counts as a tap on the track above. It replaced a typed 25 for Moose's rinse with 34.2 to 56.6 min, by where it fell. Browsers forgive near misses on purpose, but that's also where she may tap to put the keyboard away.

### What was tried

The first review checked the figures against a model, so I read the arithmetic and didn't repeat that. I tried how her input reaches the day, on the released site. There was no real phone, and no on-screen keyboard.

- Scrolling from a slider: straight, slow, shaky, slanting, curved, after a rest and with two fingers. None of those changed a figure.
- A single press against a double one, on about 45 controls, on the desktop, the phone and an 820 × 1180 tablet.
- Typing a figure and then pressing the verdict, a card, a gap or a remedy, by mouse and by finger.
- Enter held down on five buttons, Ctrl+Z after the focused control has gone and in the middle of a drag, and a typed figure between a slider's notches. All were right.
- Five windows from 768 to 1920 px wide. Nothing stuck out sideways, and every dot of the sample was under its own point's button.
- The ledger scrolled from end to end for 12, 25 and 60 dogs, in percent, on the desktop and the phone. It had every row, and each matched the traces.
- A browser that refuses all storage. The page works, and says that it can't save.

## 2027-01-08, of 99ca1d8

Two bugs, both in Undo. No reading, verdict or plan was wrong for the day that the page held.

### Bugs

Both start from a first visit, with a mouse, in Chromium at 1400 × 900.

**1. One Undo can take back changes to two assumptions, so that unsafe dogs show as safe.**

- Input: open Assumptions. Click the knob of "Sprayer flow", and press → 20 times, to 5.5 L/min. The verdict is 2/6, and names Pickle. Scroll down with the wheel, and click the track of "Tidy dog" beside its knob, which makes it 105%. Press Undo once.
- Right: "Tidy dog" is 100% again, and the flow is still 5.5. They were two changes, and Undo treats them as two if she reaches the second slider by Tab or by its knob.
- Seen: the flow goes back to the sample's 3.5 as well, far off the screen and with no word of it. The verdict is 4/6, and names Moose. Redo brings back both changes, so she can't take back the stray click alone.

**2. One Undo can take back only part of a drag, and leave a figure that she never chose.**

- Input: in the arithmetic, drag "Sprayer flow" to 4.2. Then press the middle of the track of "Giant dog", which is at 180%, drag to 60%, and let go. Press Undo once.
- Right: "Giant dog" is 180% again. A drag is one step, as assumptions.tests says, and this same drag is undone whole if no other slider was used just before it.
- Seen: it's 135%, where the pointer first landed, and that's saved. Every giant dog now needs a quarter less than her own figure says. With a finger, the drag was undone whole.

### For the owner to decide

These follow README.md or look deliberate, but could hurt her.

- **Should a dog whose verdict counts on the drive from a skipped dog say so?** Take a 2000 Wh battery at 30%, and Moose (no drive) and then Biscuit (90 minutes). Biscuit is "Safe to start, if you skip Moose", on the charge from a drive that begins where she never goes. If he's really 15 minutes away, he's "Don't start". README.md tells her to correct the drive, but the page doesn't.
- **Should a stop be offered just after a skipped dog?** Take a 100 L tank, and Juno, then Moose marked "No stop before this dog", then a second dog like Juno. Moose is skipped, and both the suggestion and the plan stop between Moose and the last dog, on a road that she won't drive.
- **Should "There's no plan" mention a refill that would help?** Take the sample, with a 2300 Wh battery, an 80 L tank and no charging from mains. The verdict says that a refill before Willow makes 4 of 6 dogs safe, up from 3. The plan says that stopping wherever she can wouldn't make more dogs safe, and calls Willow out of reach, along with two dogs that are safe now. That's because it puts earlier dogs first.
- **Should dogs that share a name be numbered everywhere?** Only the plan does it. Rename Willow to Moose, and "Refill before Moose" doesn't say which. The page makes such pairs itself: add two dogs with no name, remove the first and add another, and both are "Dog 2".
- **Should "Clear the round" ask first?** It's settled that it doesn't, but after a reload the round is gone for good.

### What was tried

All of it was on the released site, in Chromium, with phones emulated.

- 300 random days, often with rates at their limits, and half in percent. The ledger, gauges, labels, cards and refill counts matched a model written for this review. So did 105 plans, against trying every choice of stops, and each was then used and undone. 4,140 points' arithmetic opened without a panic.
- 1,200 random clicks, taps, keys and typed figures, compared with that model after each, and then all undone and redone.
- Odd and huge numbers, odd and long names, double clicks and taps, Ctrl+Z in a dialog, and reordering by mouse, finger and keyboard.
- Two tabs, a tab brought back by Back, full storage, a damaged save, and a save from before there were marks.
- Rounds of 30, 60 and 150 stops with slow chargers. Each plan showed within 0.4 seconds.
- Screens 320, 360, 390 and 667 px wide. Every point that was picked from the ledger came into sight.

Too small to count: at 320 px, "Double" sticks out of the new dog's form, and Undo goes back only 1,000 steps.
