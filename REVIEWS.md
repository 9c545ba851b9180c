# Reviews

## 2027-01-08, of 99ca1d8

Two bugs, both in Undo. No reading, verdict or plan was wrong for the day that the page held.

### Bugs

Both start from a first visit, with a mouse, in Chromium at 1400 × 900.

**1. One Undo can take back changes to two assumptions, so that unsafe dogs show as safe.**

- Input: open Assumptions. Click the knob of "Sprayer flow", and press → 20 times, to 5.5 L/min. The verdict is 2/6, and names Pickle. Scroll down with the wheel, and click the track of "Tidy dog" beside its knob, which makes it 105%. Press Undo once.
- Right: "Tidy dog" is 100% again, and the flow is still 5.5. They were two changes, and Undo treats them as two if she reaches the second slider by Tab or by its knob.
- Seen: the flow goes back to the sample's 3.5 as well, far off the screen and with no word of it. The verdict is 4/6, and names Moose. Redo brings back both changes, so she can't take back the stray click alone.

**2. One Undo can take back only part of a drag, and leave a figure that she never chose.**

- Input: in the arithmetic, drag "Sprayer flow" to 4.2. Then press the middle of the track of "Giant dog", which is at 180%, drag to 60%, and let go. Press Undo once.
- Right: "Giant dog" is 180% again. A drag is one step, as assumptions.tests says, and this same drag is undone whole if no other slider was used just before it.
- Seen: it's 135%, where the pointer first landed, and that's saved. Every giant dog now needs a quarter less than her own figure says. With a finger, the drag was undone whole.

### For the owner to decide

These follow README.md or look deliberate, but could hurt her.

- **Should a dog whose verdict counts on the drive from a skipped dog say so?** Take a 2000 Wh battery at 30%, and Moose (no drive) and then Biscuit (90 minutes). Biscuit is "Safe to start, if you skip Moose", on the charge from a drive that begins where she never goes. If he's really 15 minutes away, he's "Don't start". README.md tells her to correct the drive, but the page doesn't.
- **Should a stop be offered just after a skipped dog?** Take a 100 L tank, and Juno, then Moose marked "No stop before this dog", then a second dog like Juno. Moose is skipped, and both the suggestion and the plan stop between Moose and the last dog, on a road that she won't drive.
- **Should "There's no plan" mention a refill that would help?** Take the sample, with a 2300 Wh battery, an 80 L tank and no charging from mains. The verdict says that a refill before Willow makes 4 of 6 dogs safe, up from 3. The plan says that stopping wherever she can wouldn't make more dogs safe, and calls Willow out of reach, along with two dogs that are safe now. That's because it puts earlier dogs first.
- **Should dogs that share a name be numbered everywhere?** Only the plan does it. Rename Willow to Moose, and "Refill before Moose" doesn't say which. The page makes such pairs itself: add two dogs with no name, remove the first and add another, and both are "Dog 2".
- **Should "Clear the round" ask first?** It's settled that it doesn't, but after a reload the round is gone for good.

### What was tried

All of it was on the released site, in Chromium, with phones emulated.

- 300 random days, often with rates at their limits, and half in percent. The ledger, gauges, labels, cards and refill counts matched a model written for this review. So did 105 plans, against trying every choice of stops, and each was then used and undone. 4,140 points' arithmetic opened without a panic.
- 1,200 random clicks, taps, keys and typed figures, compared with that model after each, and then all undone and redone.
- Odd and huge numbers, odd and long names, double clicks and taps, Ctrl+Z in a dialog, and reordering by mouse, finger and keyboard.
- Two tabs, a tab brought back by Back, full storage, a damaged save, and a save from before there were marks.
- Rounds of 30, 60 and 150 stops with slow chargers. Each plan showed within 0.4 seconds.
- Screens 320, 360, 390 and 667 px wide. Every point that was picked from the ledger came into sight.

Too small to count: at 320 px, "Double" sticks out of the new dog's form, and Undo goes back only 1,000 steps.
