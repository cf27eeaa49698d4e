# Reviews

## 2027-01-09, at 7ecc8fb

### Bugs
The steps are for a test's tab in Chromium, with a GPU, reduced motion and 10 frames a second, after the 500 ms that `open_forest` and `open_on_phone` wait. Other timings give other days.

**1. On a laptop, "Find the trophy" can leave the trophy hidden under a panel.**
- **Input.** Open the page, and resize it to 1280 by 800. Repeat: "Find the trophy", wait 3 s, "Close", "Hurry" for 30 s (27 s the first time), "Pause". Look after the tenth "Find the trophy", on Day 11.
- **Right answer.** The trophy and its rays can be seen. The ticket says to make it easy to spot, and README.md says to find it and "watch the winner and his neighbors squabble over it".
- **What it did.** The view went all the way out, and the trophy (a violet button in Felix Wattle's court) lay under its own story's card, with no gold to be seen. The only pins in view were 1 to 3, far across the forest, where it had been 23 minutes before. On Days 18 and 19 it lay under the fashion panel. That's 3 days of 23, and each of those trophies had been back to the tin.
- **The path is hidden in the same way,** though SPEC.md says that it's revealed. In that window, "Hurry" for 267 s, "Pause" and "Find the trophy": all the pins before number 9 are under the card, and a drag doesn't bring them out.

**2. On a short phone, "Find the trophy" can leave it under the pace and zoom buttons.**
- **Input.** With a touch screen, at 375 by 553: "Hurry" for 57 s, "Pause", "Find the trophy", and wait 3 s. It's Day 4.
- **Right answer.** As above. Its path is only three stops long, and there's room for it.
- **What it did.** The view came to rest with the trophy (green glass in Leo Brook's court) and its rays behind the buttons in the corner. With a mouse at 320 by 568, the steps of bug 1 put it under a panel or a button on Days 3 and 4. It didn't happen in 12 days at 390 by 664.

### For the owner to decide
The counts are from 24 days with the viewer doing nothing, in which the trophy was stolen 68 times.
- **Should a rival know where the trophy has got to?** The ticket says that he goes for it in whichever neighbor's court that is. README.md keeps the brief's rule that he has to have seen it. Of 1,338 trips to spy that a rival began while it lay in a neighbor's court, 783 were to some other court.
- **Should a loose trinket draw him off?** The ticket says that he wants the trophy above all else. Of 641 trips to where he remembered it, he gave up 114 to fetch something loose. For instance, 311 s into the forest's clock Felix Tamarind turned aside for a violet piece of glass, while the trophy lay unguarded where he was going.

### Tried, with nothing wrong
- Two runs of 60 days of random floods, sweeps and handfuls, some outside the forest: no panic, no shared slot, nothing loose in a court or out of bounds, and always a winner and a trophy.
- A flood of yesterday's prize on each of 30 days, with as few as 803 in the tin. Each time, at most 4 males prized it a minute later.
- The view of 18 courts, at the corners and edges, against the real panels of a touch screen in 15 sizes of window. (At 568 by 320, Pause overlaps the tray's edge by a few pixels, and hides no control.)
- Finding, flooding, sweeping and opening the gallery twice, flooding from an empty tin, ending a pour over the tray, and 80 random steps.
- The page after a day that nobody won, in a copy whose forest starts a second before Day 1 ends. It offers no trophy, and offers one again the next day.
- README.md's warning that a rival may steal something and throw it straight out: once in 30 thefts by the trophy's holder.

Not tried: a real phone or GPU, Safari and Firefox.

## 2027-01-09, a second review, at f96690e
This one looked where the first didn't. The code is the same, so that review's two bugs still stand.

### Bugs
Both were seen in Chromium, in the built page and in a test's tab, set up as above and with a touch screen.

**3. A touch on the crown can flood the forest.**
- **Input.** At 667 by 375, a phone turned sideways: "Hurry" for 27 s, "Pause", "Show all", and wait 4 s. It's Day 3, and Kit Myrtle's crown is drawn on top of the fashion panel. Touch the middle of the crown, at (135, 151).
- **Right answer.** Kit Myrtle's card opens, and nothing is scattered. README.md says that the crown lies over any panel that would hide it, and that a touch finds the crown that's drawn in front.
- **What it did.** No card opened. The touch pressed "Flood with yesterday's blue", beneath the crown. The forest left its pause, the tin's blue went from 2,135 to 532, and within 5 s blue was no longer the prize. Over another button the touch reaches that button, and over a bare part of a panel it does nothing, as with a mouse at 1280 by 800 on Day 7.
- **How often.** With the whole forest in view, the crown's middle lay over a panel or a button on 19 days of 30 at 667 by 375, and on 8 of them over that flood. It was 17 days at 375 by 553 (3 over the flood), 15 at 844 by 390, 1 each at 390 by 664 and 1280 by 800, and none at 390 by 760.

**4. In a window that's both narrow and short, white can't be chosen by touch.**
- **Input.** Open the page at 360 by 380, about half of a phone's split screen, or at 320 by 454, a small phone with its browser's bars showing. Touch White in the tray.
- **Right answer.** The tray holds all eight colors, and each can be chosen, as it can at 320 by 480.
- **What it did.** The colors and "Sweep up" spill out of the tray's right side, and White is wholly hidden behind the pace buttons. At 320 by 454, a touch where it lies presses Play, and the zoom buttons and the space around them take three quarters of "Sweep up", including its middle. White's middle is also covered at 375 by 450 and 390 by 400, and with a mouse at 320 by 454. At 412 by 420 every button can be reached.

### For the owner to decide
- **Should blue stay scarce in the courts of a forest that's left running?** Males keep the little that's lost, so the courts held 467 blue things on Day 22, and about 1,590 from Day 142 on (six hours, or 70 minutes of "Hurry"). That's over a fifth of all that's on show, though blue was still the prize at each count. The tin is then down to about 800 blue, which is half a flood.

### Tried, with nothing wrong
- 400 days with the viewer doing nothing, counted on every twentieth: no panic, a winner, at least 235 thefts that day, and no court with fewer than 27 things.
- Blue's return after two floods at once, swept up or not. Emptying the tin of every color, and sweeping up everything once a second for 16 days. With the tin emptied and the whole forest in view, a frame of "Hurry" took 10 ms, not counting the GPU's work.
- A full gallery, with a mouse and a finger: the middle of each trinket in the twelve pictures belongs to its own button. As a day ends, the focus and the scroll stay put, and Tab still works when the focused picture is the one that goes. Escape closes the gallery and leaves the card beneath it.
- A pinch that ends with one finger held, two fingers held still, turning a phone with a story open, and following a female on two small phones.
- What a rival's card says he's doing, through two days.

Not tried: a real phone or GPU, Safari and Firefox.
