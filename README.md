# The Pea Garden Pedigree

A logic puzzle about heredity. In a triangular bed of peas, each plant is the offspring of the two
above it. You see some of the flowers, and tags that count the weak copies along certain lines. From
those you work out every plant's color pair and height pair, and each plant blooms as you settle it.

It's a web page of HTML and SVG, written in Stet. Stet's pages are experimental, and this one has
been tried only in Chromium.

    stet run --watch    # serves it at http://127.0.0.1:8080 (needs Node 22.15 or later)
    stet prove          # proves the claims
    stet test           # runs the tests, some of them in Chromium
    stet release        # writes the site to site/dist, which works from any folder

## Playing

Pick a plant, and choose its pairs: `PP`, `Pp` or `pp` for color, and `TT`, `Tt` or `tt` for height.
If you know only one copy, note that, as in `?p`. The arrow keys move, the digits choose, and H asks
for a hint, which first says where to look and then explains. W begins a "what if?" in pencil. "Fill
the rest" finishes a line that its tag has settled. "How to play" has more.

There are five levels, from 6 plants to 28, with 9,999 numbered beds in each. From the third level
on, some tags count both genes together, and the last two call for a short "what if?". The address
names the bed, as in `?bed=kitchen-12`, so a link gives a friend the same puzzle. Your notes are
kept in the browser.

## The rules that it keeps

- Every plant below the top row takes exactly one copy of each gene from each parent. The order
  within a pair never matters, and a strong copy hides a weak one.
- Deductions rest on what's possible, and never on likely ratios.
- The setter adds counts until no pair is undecided, and then takes out any that the level's own
  reasoning can do without. Someone who reasons more deeply may not need all that are left: in some
  beds, such as `cottage-3`, the answer is still the only one with a count taken away. Such a count
  stays, so that each level can be solved by its own reasoning.

The brief left these open:

- What a flower shows is written in for you, and can't be changed.
- A plant blooms when both its pairs are filled in, **right or wrong**, so that blooms can't be used
  to try out guesses. It wilts instead if its parents couldn't have borne it, and a tag turns red if
  its count can't be met. So a bed can read "10 of 10 in bloom" beside a red tag and "A rule is
  broken". Only a hint looks at the answer.
- A solved bed takes no more notes until you undo or start over, and stays counted as solved.
- "Start over" doesn't ask first. Undo brings the notes back, but not after a reload or a visit to
  another bed.
- A key that's held down acts once, except that the arrows, undo and redo go on.
- Tabs on one bed share their notes, and a change in one ends the other's hint and its Undo. A
  browser has no lock on its storage, so if both save within a few milliseconds, one may be lost.

### Seeing, hearing and steering the bed

These must always hold:

- From 320 by 200 up, you can always see the bed and reach every control.
- Outside a dialog, an arrow or a digit always does the same thing, and never writes on a plant
  while leaving it outside the garden's frame.
- No two different notes sound the same to a screen reader.

And this is how they're kept:

- **The garden** is at least 240 pixels wide and 200 high. Where that leaves no room for the rest,
  the page scrolls up and down, and never sideways.
- **The arrows and digits** play whatever you last clicked, dragged or tabbed to. While the garden
  itself has the focus, + and - zoom it, and Shift with an arrow slides it.
- **A key that moves the selection or changes its notes** leaves that plant in sight, at the same
  zoom. In a bed that's zoomed in, an arrow brings it toward the middle, and any other key moves the
  view only if some of the plant is hidden. A small window also scrolls to the plant, except after
  Enter or Space, which would leave behind the button that was pressed.
- **A screen reader** is told each copy in words, as in "strong P, weak p" or "strong P, unknown",
  wherever the page draws or prints letters.
- **"A rule is broken"** shows beside the count of blooms whenever ink or pencil breaks one, and the
  choices don't move for it. A wrong note that breaks no rule gets no warning. That line then stays
  in sight as the controls scroll, except over the words of "Show me", which need the room.
- **A hint's words** open with their first line in sight, and so do those of "Show me". Their end
  and their buttons may be a scroll down, though a button still takes the focus.

### Trials in pencil

Ordinary notes are ink. A trial tries out one supposition in pencil. These must always hold:

- If your ink is right, "Rule it out" never writes a wrong note, whatever you've penciled.
- Penciling never changes your ink, and "Drop it" leaves the bed exactly as it was before the trial.
- A trial never looks at the answer, and only "Show me" pencils anything for you.

And this is how one goes:

- **Beginning.** After "What if?" or W, the next note that you choose is the supposition, and a
  second press cancels. It isn't offered on a solved bed, while the ink breaks a rule, or during
  another trial.
- **Pencil** can only add to the ink or to the supposition, and rubbing out goes back to those.
  Blooms, wilting, tags and their cards read ink and pencil together, but the bed is never solved.
- **Ending.** "Drop it" removes the pencil, and "Keep it" inks all of it, right or wrong. "Rule it
  out" removes it, and inks the note that allows just what the ink allowed and the supposition
  didn't.
- **"Rule it out" is offered** exactly when a rule is broken by the ink, the supposition and the
  penciled copies that are forced. A copy is forced if one family or one tag leaves no other choice,
  given the ink, the supposition and the penciled copies that are already forced. If a rule is
  broken only with the help of other pencil, the card names a plant in that rule whose pencil isn't
  forced. No note says "PP or pp", so Pp or Tt supposed on a wholly open pair can't be ruled out.
- **Hints** can't be had during a trial. A "what if?" hint, once explained, offers "Show me", which
  opens a trial with its supposition and steps. Its words stay until that trial changes or ends.
- **Undo** takes back the supposition, a change of pencil, "Show me", an ending or "Start over" as
  one step each. A trial is saved with its bed and shared between tabs. Older saves open as ink.

The ticket for trials left these open:

- Pressing "What if?" already closes the hint. Until you choose, there's no hint or rubbing out, and
  only a note that adds to the ink can be chosen. The wait isn't saved or a step of Undo. Undo, Redo
  and "Start over" cancel it, and so does a change in another tab after which it isn't offered.
- The words of "Show me" are saved with its trial. So they outlast a reload, show in other tabs, and
  come back when Undo or Redo brings back that trial as it was.
- On a phone, the trial's card goes between the choices and the tools, and the choices lose their
  captions to make room. Undo is then a short scroll away.
- If another tab has just changed the bed, and this one hasn't shown that yet, an ending does
  nothing. Nor does a choice that was meant for pencil, if it would now be ink.

### Fill the rest

A count through the selected plant may have a "Fill the rest" button. These must always hold:

- If your notes are right, "Fill the rest" never writes a wrong one.
- It changes only open copies that its tag counts, and leaves that tag met.

And this is how it goes:

- **It's offered** when the line has open copies, and either the weak copies found make the count,
  so that the rest become strong, or it takes every open copy to make it, so that they become weak.
  Only the genes that the tag counts are read or filled.
- **It goes by your notes,** right or wrong, and fills that one line. Like a note that you choose,
  it may break another rule or solve the bed, closes the hint, is saved, and is one step of Undo.

The ticket for it left these open:

- **There's no button during a trial,** or while "What if?" waits for its supposition. It couldn't
  write in pencil, since only "Show me" pencils anything for you, nor in ink, which a trial leaves
  as it was.
- A line whose only open pair is `??`, and needs one more weak copy, has no button. That pair can
  only be `Pp` or `Tt`, but its copies are neither all strong nor all weak.
- If another tab has just changed the bed, and this one hasn't shown that yet, a press goes by the
  new notes. It does nothing if they'd have no button.

### Limits

- A narrow window has no "Previous bed" or "Next bed", and the chooser leads to a level's first
  unsolved bed. So on a phone, only a link skips a bed or returns to a solved one.
- A solved bed's notes are kept for good. The browser's 5 MB would fill after roughly 1,500 of the
  largest beds, and the page would then say that it can't save.
- Two beds may be the same puzzle. The 9,999 window boxes are 9,386 different puzzles, with no
  repeat in the first 100.
- A double click on a choice writes it and rubs it out again, so it seems to do nothing.
- On a phone held sideways, "Start over" can appear just where "Keep it" was, when that solves the
  bed. A late second tap then clears the bed, and only Undo brings it back.
- "Rub it out" takes the right half of a wrong pair too.
- "Zoom in" and hints don't bring their plant into sight, and nor does a click on a choice.
- On a short phone, "Show me" scrolls the choices out of sight, and the full sentence about a broken
  rule may be a scroll down. If you've scrolled to the very end, the controls slide back when that
  sentence goes.
- H and W do nothing on a keyboard layout without those letters, such as Russian. Their buttons do.

## What's proved

The proofs cover the game's rules, and not the page around them. What's on the screen, what a button
or key does, and what the browser keeps are only tested. The proofs take the rules of heredity and
counting as clues.stet states them, and don't promise that a calculation finishes.

**The bed** (genes.stet, bed.stet, clues.stet)

- Two parents can have an offspring exactly when it can take one copy from each.
- A line across is one generation. A slanting line is a founder, its offspring on that side, that
  one's offspring, and so on. A count takes each pair on its line once, and no others.

**The puzzles** (puzzle.stet, rules.stet, solver.stet)

- Every puzzle has exactly one answer that fits the pedigree, the flowers and the counts. The setter
  itself isn't proved. Each puzzle that it proposes is checked before it's shown, and the proof is
  that this check is enough.
- The solver, which does the reasoning for that check and for hints, never rules out a pair that's
  still possible.
- What's written in at the start is just what the flowers show. Every count has a tag, and there are
  no other tags.

**Your notes** (board.stet)

- A plant wilts exactly when no way of filling in its own and its parents' notes would let them bear
  it. It blooms exactly when both its pairs are filled in and it hasn't wilted.
- A tag is broken exactly when no way of filling in its line would give its count. It's met exactly
  when the line is full and does give it.
- While all your notes are right, each settled plant blooms, none wilts and no tag is broken.
- Your ink solves a bed exactly when every pair is right, and then every plant is in bloom. A bed
  that's full but not solved always has a broken rule to tell you of.
- What a flower shows can't be changed.
- The list that's made for saving leaves out none of your ink or pencil.

**Hints** (hints.stet, solver.stet)

- Outside a trial, there's a hint exactly when the bed isn't solved, whatever you've written.
- If a pair is wrong, the hint names a pair that's wrong. Otherwise it adds to your notes, and what
  it adds is true of the answer.
- Each step of a hint follows from one family or one tag, your notes and the steps before it.
- A "what if?" hint reaches a broken rule within two steps, and concludes just that what it supposed
  is false. It comes only when the solver gets nothing more from any one family or tag.
- "Write it in" adds all that the hint concluded to your notes, and nothing else.
- "Rub it out" takes the wrong pair back to what its flower shows, even if one of its copies was
  right. It changes no other pair.

**Trials** (trial.stet, forcing.stet, hints.stet)

- If your ink is right, "Rule it out" never writes a wrong note, whatever you've penciled.
- Pencil only adds to the ink and the supposition, and has no note that wasn't asked for. When a
  trial may begin is only tested.
- Penciling leaves a trial's ink as it is. "Drop it" gives back that ink, and "Keep it" the ink with
  all the pencil.
- A trial can be ruled out exactly when its forced copies break a rule, and some note says what's
  left without the supposition. That note is all that's written. The order in which you penciled
  doesn't matter.
- If a rule is broken only with the help of pencil that isn't forced, the card names a pair that has
  such pencil and is part of a broken rule.
- Each "what if?" hint can be shown as a trial. That trial can be ruled out, which writes just what
  "Write it in" would have.

**Fill the rest** (filling.stet)

- If your notes are right, it never writes a wrong one.
- It changes only open copies that its tag counts, and leaves that tag met.
- Outside a trial, a line can be filled exactly when it has open copies, and its count needs them
  all to be strong, or all to be weak.

**Words for a screen reader** (speech.stet)

- No two notes of a gene are put into the same words, even with capitals ignored. That the page
  gives a screen reader those words is only tested.

**The answer stays hidden** (app.stet, package.stet). The compiler checks that nothing on the page
but a hint reads the answer out of a puzzle, that only the setter and hints run the solver, and that
only session.stet asks for a hint. That doesn't cover setter.stet and puzzle.stet, which make and
hold the answer. Other code may still reason from the clues as a player does, which is how trials
and "Fill the rest" work.

## What's only tested

- That the rules in clues.stet mean what the brief does. In 20 beds of each level, a plain search
  with its own lines, parents and inheritance finds the same single answer.
- That the setter finishes, that its beds suit their level, and that the level's own reasoning needs
  every count. The tests try a sample.
- That each bed stays the same puzzle. One bed of each level is written out in full, and 32 of each
  have a fingerprint of their flowers, counts and answer. `slow/every_bed.sh` sets and fingerprints
  all 49,995, and the gate doesn't run it.
- That the solver gets all there is from one rule. That's tried for every way to fill in a family's
  three pairs, or a line of three.
- That the words of a hint match its reasoning, that a hint comes only when it's asked for, and that
  the one on show is for the notes as they are now.
- That a trial begins only on unsolved ink that breaks no rule, with a supposition that adds to it.
  The claims about this use the code's own test for it, so they could miss a slip there.
- That "forced" means what the rules above say. A plain model with its own families and lines gives
  the same verdict on random trials, at each stage of two beds of each level.
- That the page sends each choice to ink or to pencil as it should, and saves a trial's ink and
  pencil apart. So the proofs keep a trial from changing its ink, and tests keep the page from it.
  Also that pencil never solves a bed, that there's no hint during a trial, and the card's words.
- That each "Fill the rest" button is shown when its line can be filled, fills that line, and isn't
  there during a trial. A plain model also fills each line of 12 beds of each level in the same way,
  with right and wrong notes.
- That the page draws what the rules say. For four beds of each level, with right and wrong notes,
  every pod, bloom and tag is read back and compared with a plain model that never sees the answer.
  Each tag is also tested to point through its own plants, and no others.
- That the garden has room and the controls can be reached, in 80 windows from 320 by 200 up.
- That the arrows and digits play from each stop of Tab and after a click or a drag, and that a key
  which changes the selected plant shows it.
- That no text or label gives a gene as bare letters, and that the ten choices sound different. The
  tests read what a screen reader is given, and no real one has been tried.
- That "A rule is broken" shows exactly when the plain model has a wilted plant or a broken tag. In
  eight windows each, that it's in sight and moves no choice, and that a hint opens at its start.
- The rest of what's drawn or clicked: the totals, the look of pencil, the keys, undo, saving, two
  tabs at once, zooming, and the layout on a phone.

## The code

It's all in site/src, and each file begins by saying what it's for.

| Part | Files |
|-|-|
| The rules, with no state or views | genes, bed, notes, clues, rules, solver, puzzle, setter, levels, board, forcing, trial, hints, filling |
| Words and geometry | wording, speech, explain, layout, keys |
| Lemmas | proofs/rules, proofs/solver, proofs/forcing, proofs/trial |
| State | session, progress |
| Views | app, play, bed_view, plant, pod, tag, bees, picker, cards, prose, chooser, help |

Links and saved notes name a bed only by its level and number. So a change to the setter that
changes its puzzles would spoil both. pinned.tests pins some of them, and after a change to the
setter, the solver or the toolchain, run `slow/every_bed.sh`, which takes a few minutes.

The page uses Stet's look, dialog, toasts, tooltips, shortcuts, icons, extra/undo and
extra/zoomable. It leaves out widgets/tabs and widgets/menus for choosing a level, since each bed is
a link and the seed packets need more room than a menu has. It also leaves out widgets/floating for
the picker, which would cover the very relatives that you're reasoning from. extra/zoomable keeps
the arrows and 0 for itself, so play.stet catches them first, by the browser's own API.
