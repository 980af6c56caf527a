# Reviews

## 2027-01-09, of d34552a

I found one small bug, in the keys, and none in the puzzles, hints, trials, filling or saving.

### The bug

**After a click on the grass of a zoomed-in bed, the arrows and the 0 key stop playing.**

- **Input.** In a 1280 by 800 window, open `?bed=abbey-1`, select C4, and press "Zoom in". Click the
  grass at the lower left, or drag the bed by it. Press Left five times, then 2, then 0.
- **The right answer.** The selection goes left to C1 and stays in sight, and 0 chooses `?t` for a
  plant that allows it. README.md says that the arrows move the view "to keep the selected plant in
  sight", and "How to play" that 6 to 0 choose the height pair.
- **What it did.** C4 stayed selected, and the view slid until C4 was wholly out of sight. The 2
  then wrote `Pp` on that unseen plant. The 0 zoomed out, and left C4's height `??`. A second 0
  wrote `?t`.

### For the owner to decide

README.md names all of these but the last.

- **"Start over" can lose a bed's work for good.** It doesn't ask, and after a reload, or "Next bed"
  and Back, Undo is disabled. On a phone held sideways (780 by 390), it can also appear just where
  "Keep it" was, when that solves the bed. A double tap did no harm, but a second tap 0.6 s later
  cleared the bed.
- **On a phone held upright, a bed can't be skipped,** nor a solved one opened again, except by a
  link. Someone who's stuck has to finish the bed, if need be by hints, to get another of its level.
- **A wrong bed can read "6 of 6 in bloom".** In window-1, fill in the answer but make A1 `Tt`. A
  red tag and a message do say that something is wrong.
- **Two tabs that save at once lose a note,** with no warning. That happened every time at 5 ms
  apart, and never at 50 ms, so one person is unlikely to meet it.
- **"Rub it out" also takes the right half of a wrong pair.** In window-1, note `?p` on A2, which is
  right, and then `pp`. The hint leaves `??`.
- **A double click on a choice writes it and rubs it out again,** so it seems to do nothing.

### What I tried

All of it was on the built site in Chromium, with phones and touch emulated.

- About 8,500 random steps in 120 random beds of all five levels: right and wrong notes, hints,
  "Show me", trials with each ending, "Fill the rest", Undo, Redo, "Start over" and reloads. After
  each, I compared the page with a model of my own that reads only the page. It found one answer in
  every bed, and agreed on each pair, bloom, tag, and offer to fill or rule out. What the hints said
  of each plant was true.
- Double clicks and taps on the cards' buttons in six window sizes, a held Enter, and zooming.
- Two tabs, Back, odd links, damaged saves, and storage that's full or blocked.
- 30 beds in nine window sizes, from 320 wide. No tag or pair was cut off, or under a tag or button.
- Opening 2,079 of the largest beds. The slowest took under half a second.
- Two slips, planted in a scratch copy. The compiler refused a view that read the answer. But every
  claim was still proved when a trial could begin on ink that breaks a rule, so that rule is only
  tested.
