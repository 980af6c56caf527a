# Reviews

## 2027-01-09, of d34552a

I found one small bug, in the keys, and none in the puzzles, hints, trials, filling or saving.

### The bug

**After a click on the grass of a zoomed-in bed, the arrows and the 0 key stop playing.**

- **Input.** In a 1280 by 800 window, open `?bed=abbey-1`, select C4, and press "Zoom in". Click the
  grass at the lower left, or drag the bed by it. Press Left five times, then 2, then 0.
- **The right answer.** The selection goes left to C1 and stays in sight, and 0 chooses `?t` for a
  plant that allows it. README.md says that the arrows move the view "to keep the selected plant in
  sight", and "How to play" that 6 to 0 choose the height pair.
- **What it did.** C4 stayed selected, and the view slid until C4 was wholly out of sight. The 2
  then wrote `Pp` on that unseen plant. The 0 zoomed out, and left C4's height `??`. A second 0
  wrote `?t`.

### For the owner to decide

README.md names all of these but the last.

- **"Start over" can lose a bed's work for good.** It doesn't ask, and after a reload, or "Next bed"
  and Back, Undo is disabled. On a phone held sideways (780 by 390), it can also appear just where
  "Keep it" was, when that solves the bed. A double tap did no harm, but a second tap 0.6 s later
  cleared the bed.
- **On a phone held upright, a bed can't be skipped,** nor a solved one opened again, except by a
  link. Someone who's stuck has to finish the bed, if need be by hints, to get another of its level.
- **A wrong bed can read "6 of 6 in bloom".** In window-1, fill in the answer but make A1 `Tt`. A
  red tag and a message do say that something is wrong.
- **Two tabs that save at once lose a note,** with no warning. That happened every time at 5 ms
  apart, and never at 50 ms, so one person is unlikely to meet it.
- **"Rub it out" also takes the right half of a wrong pair.** In window-1, note `?p` on A2, which is
  right, and then `pp`. The hint leaves `??`.
- **A double click on a choice writes it and rubs it out again,** so it seems to do nothing.

### What I tried

All of it was on the built site in Chromium, with phones and touch emulated.

- About 8,500 random steps in 120 random beds of all five levels: right and wrong notes, hints,
  "Show me", trials with each ending, "Fill the rest", Undo, Redo, "Start over" and reloads. After
  each, I compared the page with a model of my own that reads only the page. It found one answer in
  every bed, and agreed on each pair, bloom, tag, and offer to fill or rule out. What the hints said
  of each plant was true.
- Double clicks and taps on the cards' buttons in six window sizes, a held Enter, and zooming.
- Two tabs, Back, odd links, damaged saves, and storage that's full or blocked.
- 30 beds in nine window sizes, from 320 wide. No tag or pair was cut off, or under a tag or button.
- Opening 2,079 of the largest beds. The slowest took under half a second.
- Two slips, planted in a scratch copy. The compiler refused a view that read the answer. But every
  claim was still proved when a trial could begin on ink that breaks a rule, so that rule is only
  tested.

## 2027-01-09, a second review, of bcb371e

The code is the same as above, so I looked where that review didn't. I found one more bug, in the
layout, and none in the hints' reasoning or in saving.

### The bug

**In a small window that's wider than it's tall, the bed shrinks to a sliver or disappears.**

- **Input.** Open `?bed=cottage-1` in a 1280 by 800 window, with the browser's zoom at 400%. Or open
  it at 412 by 380 or 360 by 330, which is about half of an upright phone's split screen.
- **The right answer.** The bed can be seen and read, if need be by scrolling, since the game can't
  be played without it. Someone who zooms the browser is asking for a larger bed. At 412 by 412, the
  garden does get the whole width.
- **What it did.** At 400% there's no bed at all, only the heading and the controls, and nothing
  says why. On the screen, the garden is 896 pixels wide at 100%, 640 at 200%, 320 at 300% and 0 at
  400%. At 412 by 380 it's 92 wide, and at 360 by 330 it's 40, with plants 7 wide and letters 1
  high. "Zoom in" is then mostly or wholly off the left edge, and the page doesn't scroll to it.

### For the owner to decide

- **On a phone, a hint's explanation can open at its end.** At 375 by 553, follow the hints in
  cloister-1 to the first "what if?", and press "Tell me more". Only its last two lines show, with
  the conclusion, and the rest is a scroll up. At 390 by 664 it all shows, but "Show me" then
  scrolls the color choices out of sight. The tests of trials on a phone use 390 by 780.
- **On a phone, the message about a broken rule can be out of sight.** At 390 by 664, the wrong
  window-1 of the review above reads "6 of 6 in bloom", and only the red tag and its line warn of
  it.
- **"Zoom in" and hints don't bring their plant into sight.** In abbey-1 at 1280 by 800, select G1
  and press "Zoom in". G1 is out of sight, and a digit still writes on it. A hint then names B1,
  with all three of its rings out of sight. README.md promises only that the arrows move the view.
- **A screen reader may say `PP`, `Pp` and `pp` alike.** The labels of the choices and the plants,
  and the hints, tell them apart only by capitals. I read the labels, and had no screen reader.
- **H and W do nothing on a Russian keyboard layout,** though Ctrl+Z works. Their buttons still do.

### What I tried

All of it was in Chromium on the released site, apart from the last item. Phones, touch and keyboard
layouts were emulated.

- 7,707 hints, 389 of them "what if?", which solved 300 random beds of all five levels. A checker of
  my own read each one's words. Every conclusion followed from the reasons given, every number was
  right, "No one clue is enough" was true, and "Write it in" wrote just what was said.
- Over 20 window sizes, down to 320 by 180, the browser's zoom, large fonts, dark mode and forced
  colors. Pinching, dragging, quick taps, turning the phone, and held arrows while zoomed in.
- Keys under both dialogs, with Ctrl, Alt, Shift and Caps Lock, on the number pad, and in French,
  German and Russian layouts.
- A tab that's frozen, or kept for Back, while another writes. Storage cleared during play, two beds
  solved in two tabs, bed 9,999, and about 400 beds in one visit, which leaked nothing to speak of.
- Serving the site from folders with spaces, accents and `%` in their names. Opened as a file, it
  says that it doesn't run that way.
- `slow/every_bed.sh` passes, and the pinned beds are the same when set in JavaScript.
