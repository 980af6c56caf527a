# The Pea Garden Pedigree

This is a logic puzzle about heredity. In a triangular bed of peas, each plant is the offspring of
the two above it. You see some of the flowers, and tags that count the weak copies along certain
lines. From those you work out every plant's color pair and height pair, and each plant blooms as
you settle it.

There are five levels, from 6 plants to 28, with 9,999 numbered beds in each. From the third level
on, some tags count both genes together, and the last two call for a short "what if?". The address
names the bed, as in `?bed=kitchen-12`, so a link gives a friend the same puzzle. Your notes are
kept in the browser.

## Running it

It's a web page of HTML and SVG, written in Stet. Stet's pages are experimental, and this one has
been tried only in Chromium.

    stet run --watch    # serves it at http://127.0.0.1:8080 (needs Node 22.15 or later)
    stet prove          # proves the claims
    stet test           # runs the tests, some of them in Chromium
    stet release        # writes the site to site/dist, which can be served from any folder

## Playing

Pick a plant, and choose its pairs: `PP`, `Pp` or `pp` for color, and `TT`, `Tt` or `tt` for height.
A capital is a strong copy. If you know only one copy, note that, as in `?p`. To try it, open
<http://127.0.0.1:8080/?bed=window-1>.

1. A1 is white, so it's `pp`, and must hand down a `p` to B1, which is purple. Click B1 and press 2
   to write `Pp`.
2. Click A2. The tag on the line from A2 to B2 counts 4 weak height copies, which is all that two
   plants have. Press "Fill the rest", and A2 becomes `tt`.
3. So A2 must hand down a `t` to B1, which is tall. Click B1 and press 7 to write `Tt`. B1 blooms,
   and the page says "1 of 6 in bloom".

The arrow keys move, and the digits choose. H asks for a hint, which first says where to look and
then explains. Ordinary notes are ink, and W begins a trial, which tries out one supposition in
pencil. "How to play" has more.

## Rules that must always hold

1. Every plant below the top row takes exactly one copy of each gene from each parent. The order
   within a pair never matters, and a strong copy hides a weak one.
2. Deductions rest on what's possible, and never on likely ratios. The setter adds counts until no
   pair is undecided.
3. Only a hint looks at the answer. A bloom, a tag or a trial never does.
4. If your ink is right, "Rule it out" never writes a wrong note, whatever you've penciled, and nor
   does "Fill the rest".
5. Penciling never changes your ink, and "Drop it" leaves the bed exactly as it was before the
   trial. Only "Show me" pencils anything for you.
6. "Fill the rest" changes only open copies that its tag counts, and leaves that tag met.
7. In any window from 320 by 200 up, you can see the bed and reach every control.
8. Outside a dialog, an arrow or a digit always does the same thing, whatever you last clicked,
   dragged or tabbed to. It never writes on a plant while leaving it outside the garden's frame.
9. No two different notes sound the same to a screen reader.

## The other rules

### Beds and notes

- The setter takes out any count that the level's own reasoning can do without, and keeps the rest.
  Someone who reasons more deeply may not need them all. In `cottage-3`, for one, the answer is
  still the only one with a count taken away.
- What a flower shows is written in for you, and can't be changed.
- A plant blooms when both its pairs are filled in, **right or wrong**, so that blooms can't be used
  to try out guesses. It wilts instead if its parents couldn't have borne it, and a tag turns red if
  its count can't be met.
- "A rule is broken" shows beside the count of blooms whenever ink or pencil breaks one, even if the
  count is "10 of 10 in bloom". A wrong note that breaks no rule gets no warning.
- A solved bed takes no more notes until you undo or start over, and stays counted as solved.

### Trials

- After "What if?" or W, the next note that you choose is the supposition, and it has to add to the
  ink. A trial isn't offered on a solved bed, while the ink breaks a rule, or during another trial.
- Pressing "What if?" closes the hint, and there are no hints until the trial is over. While it
  waits for the supposition, you can't rub out either. A second press cancels the wait, and so do
  Undo, Redo and "Start over".
- Pencil can only add to the ink or to the supposition, and rubbing out goes back to those. Blooms,
  wilting, tags and their cards read ink and pencil together, but pencil never solves the bed.
- "Drop it" removes the pencil, and "Keep it" inks all of it, right or wrong. "Rule it out" removes
  it, and inks the note that allows just what the ink allowed and the supposition didn't.
- "Rule it out" is offered exactly when a rule is broken by the ink, the supposition and the
  penciled copies that are forced. A copy is forced if one family or one tag leaves no other choice,
  given the ink, the supposition and the penciled copies that are already forced. If a rule is
  broken only with the help of other pencil, the card names a plant in that rule whose pencil isn't
  forced. No note says "PP or pp", so Pp or Tt supposed on a wholly open pair can't be ruled out.
- A "what if?" hint, once explained, offers "Show me", which opens a trial with its supposition and
  steps. Its words stay until that trial changes or ends.

### Fill the rest

- A count through the selected plant has this button when its line has open copies, and the count
  needs them all to be strong or all to be weak. So there's none for a last open `??` that needs one
  copy of each kind. Only the genes that the tag counts are read or filled.
- It goes by your notes, right or wrong, and fills that one line. Like a note that you choose, it
  may break another rule or solve the bed, closes the hint, and is saved.
- There's no button during a trial or while "What if?" waits, since rule 5 leaves it neither ink nor
  pencil to write in.

### Undo, saving and other tabs

- Undo takes back a note, "Fill the rest", a supposition, a change of pencil, "Show me", a trial's
  ending or "Start over" as one step each.
- "Start over" doesn't ask first. Undo brings the notes back, but not after a reload or a visit to
  another bed.
- A trial is saved with its bed, along with any words of "Show me". So both outlast a reload, and
  come back with Undo or Redo. The wait for a supposition isn't saved, and isn't a step of Undo. A
  save from before there were trials opens as ink.
- Tabs on one bed share its notes, its trial and those words. A change in one tab ends the other's
  hint and its Undo. It also cancels the wait for a supposition, if a trial is no longer offered.
- Another tab may have changed the bed a moment before this one shows it. Then a trial's ending does
  nothing, and nor does a choice that was meant for pencil and would now be ink. "Fill the rest"
  goes by the new notes, and does nothing if they'd have no button.

### Keys

- A key that's held down acts once, except that the arrows, undo and redo go on.
- While the garden itself has the focus, + and - zoom it, and Shift with an arrow slides it.
- A key that moves the selection or changes its notes leaves that plant in sight, at the same zoom.
  In a bed that's zoomed in, an arrow brings it toward the middle, and any other key moves the view
  only if some of the plant is hidden. A small window also scrolls to the plant, except after Enter
  or Space, which would leave behind the button that was pressed.

### The screen

- The garden is at least 240 pixels wide and 200 high. Where that leaves no room for the rest, the
  page scrolls up and down, and never sideways.
- While a rule is broken, the count and its warning stay in sight as the controls scroll, except
  over the words of "Show me", which need the room.
- The choices don't move for that warning. They keep one width even if a message brings a scrollbar,
  and a narrow window's scrollbar is thin.
- The words of a hint or of "Show me" open with their first line in sight. Their end and their
  buttons may be a scroll down, though a button still takes the focus.
- On a phone, a trial's card goes between the choices and the tools, and the choices lose their
  captions to make room. Undo is then a short scroll away.
- A screen reader is told each copy in words, as in "strong P, weak p" or "strong P, unknown",
  wherever the page draws or prints letters.

## Limits

- A narrow window has no "Previous bed" or "Next bed", and the chooser leads to a level's first
  unsolved bed. So on a phone, only a link skips a bed or returns to a solved one.
- A solved bed's notes are kept for good. The browser's 5 MB would fill after roughly 1,500 of the
  largest beds, and the page would then say that it can't save.
- A browser has no lock on its storage, so if two tabs save within a few milliseconds, one change
  may be lost.
- Two beds may be the same puzzle. The 9,999 window boxes are 9,386 different puzzles, with no
  repeat in the first 100.
- A double click on a choice writes it and rubs it out again, so it seems to do nothing.
- On a phone held sideways, "Start over" can appear just where "Keep it" was, when that solves the
  bed. A late second tap then clears the bed, and only Undo brings it back.
- "Rub it out" takes the right half of a wrong pair too.
- "Zoom in" and hints don't bring their plant into sight, and nor does a click on a choice.
- On a short phone, "Show me" scrolls the choices out of sight, and the full sentence about a broken
  rule may be a scroll down. If you've scrolled to the very end, the controls slide back when that
  sentence goes.
- H and W do nothing on a keyboard layout without those letters, such as Russian. Their buttons do.

## What's proved

The proofs cover the game's rules, and not the page around them. They take the rules of heredity and
counting as clues.stet states them, and don't promise that a calculation finishes.

- **The bed.** Two parents can have an offspring exactly when it can take one copy from each. A line
  across is one generation. A slanting line is a founder, its offspring on that side, and so on
  down. A count takes each pair on its line once, and no others.
- **The puzzles.** Every puzzle has exactly one answer that fits the pedigree, the flowers and the
  counts. The setter itself isn't proved. Each puzzle that it proposes is checked before it's shown,
  and the proof is that this check is enough. The solver, which reasons for that check and for
  hints, never rules out a pair that's still possible.
- **The clues.** What's written in at the start is just what the flowers show, and can't be changed.
  Every count has a tag, and there are no other tags.
- **Blooms and tags.** A plant wilts exactly when no way of filling in its own and its parents'
  notes would let them bear it. It blooms exactly when both its pairs are filled in and it hasn't
  wilted. A tag is broken exactly when no way of filling in its line would give its count, and met
  exactly when the line is full and does give it. While all your notes are right, no plant wilts and
  no tag is broken.
- **Solving.** Your ink solves a bed exactly when every pair is right, and then every plant is in
  bloom. A bed that's full but not solved always has a broken rule to tell you of.
- **Hints.** Outside a trial, there's a hint exactly when the bed isn't solved. If a pair is wrong,
  the hint names a pair that's wrong. Otherwise it adds to your notes, and what it adds is true of
  the answer. Each of its steps follows from one family or one tag, your notes and the steps before.
  A "what if?" hint comes only when the solver gets nothing more from any one family or tag. It
  reaches a broken rule within two steps, and concludes just that what it supposed is false.
- **Following a hint.** "Write it in" adds all that the hint concluded, and nothing else. "Rub it
  out" takes the wrong pair back to what its flower shows, and changes no other. Each "what if?"
  hint can be shown as a trial, and ruling that out writes just what "Write it in" would have.
- **Pencil.** It only adds to the ink and the supposition, has no note that wasn't asked for, and
  leaves the trial's ink as it is. "Drop it" gives back that ink, and "Keep it" the ink with all the
  pencil. The list that's made for saving leaves out none of your ink or pencil.
- **"Rule it out".** It keeps rule 4. A trial can be ruled out exactly when its forced copies break
  a rule, and some note says what's left without the supposition. That note is all that's written,
  and the order in which you penciled doesn't matter. If a rule is broken only with the help of
  pencil that isn't forced, the pair that's named has such pencil and is part of a broken rule.
- **"Fill the rest".** It keeps rules 4 and 6. Outside a trial, a line can be filled exactly when it
  has open copies, and its count needs them all to be strong or all to be weak.
- **Spoken notes.** No two notes of a gene are put into the same words, even with capitals ignored.

For rule 3, the compiler checks that nothing on the page but a hint reads the answer out of a
puzzle, that only the setter and hints run the solver, and that only session.stet asks for a hint.
That doesn't cover setter.stet and puzzle.stet, which make and hold the answer. Other code may still
reason from the clues as a player does, which is how trials and "Fill the rest" work.

## What's only tested

- **The meaning of the rules.** In 20 beds of each level, a plain search with its own lines, parents
  and inheritance finds the same single answer as clues.stet gives. Plain models also give the same
  verdict on random trials, at each stage of two beds of each level, and fill each line of 12 beds
  of each level in the same way, with right and wrong notes.
- **The setter.** A sample shows that it finishes, that its beds suit their level, and that the
  level's own reasoning needs every count.
- **Each bed stays the same puzzle.** One bed of each level is written out in full, and 32 of each
  have a fingerprint of their flowers, counts and answer.
- **The solver gets all there is from one rule.** That's tried for every way to fill in a family's
  three pairs, or a line of three.
- **Hints.** Tests show that a hint's words match its reasoning, that it comes only when it's asked
  for and never during a trial, and that the one on show is for the notes as they are now.
- **When a trial may begin.** The claims about this use the code's own test for it, so they could
  miss a slip there.
- **Ink and pencil on the page.** The proofs keep a trial from changing its ink, but only tests show
  that the page sends each choice to ink or to pencil as it should, saves the two apart, and never
  lets pencil solve a bed. The same goes for the words on a trial's card.
- **The "Fill the rest" buttons.** Each is shown when its line can be filled, fills that line, and
  isn't there during a trial.
- **The drawing.** For four beds of each level, with right and wrong notes, every pod, bloom and
  tag, and "A rule is broken", are read back and compared with a plain model that never sees the
  answer. Each tag points through its own plants, and no others.
- **The layout.** Rule 7 is tried in 80 windows. In eight windows each, the warning is in sight and
  moves no choice, and a hint opens at its start. Scrollbars that take up room were only tried by
  hand.
- **The keys.** Rule 8 is tried from each stop of Tab, and after a click or a drag. A key that
  changes the selected plant shows it.
- **What a screen reader is given.** No text or label has a gene as bare letters, and the ten
  choices sound different. No real screen reader has been tried.
- **The rest of the page.** That includes the totals, the look of pencil, undo, saving, two tabs at
  once, zooming, the layout on a phone, and the three moves above.

## The code

It's all in site/src, and each .stet file begins by saying what it's for.

| Part | Files |
|-|-|
| The rules, with no state or views | genes, bed, notes, clues, rules, solver, puzzle, setter, levels, board, forcing, trial, hints, filling |
| Lemmas | proofs/ |
| Words and geometry | wording, speech, explain, layout |
| State, and the form that's saved | session, progress, saved_bed |
| Keys | keys, keyboard, framing |
| Views | app, play, bed_view, plant, pod, tag, bees, picker, cards, prose, chooser, help |
| Tests of the rules and the words | a .tests file beside each, and pinned.tests |
| Tests of the page | app.tests, and page_tests/ by subject |
| What tests share, including the plain search | test_helpers/ |

Spec functions and the tests' plain models may look like copies of the code that they check. Keep
them apart from it, or one slip would change both.

Links and saved notes name a bed only by its level and number, so a change to the setter's puzzles
would spoil both. After a change to the setter, the solver or the toolchain, run
`slow/every_bed.sh`, which the gate doesn't. It takes a few minutes to fingerprint all 49,995 beds.

The page uses Stet's look, dialog, toasts, tooltips, shortcuts, icons, extra/undo and
extra/zoomable. It leaves out widgets/tabs and widgets/menus for choosing a level, since each bed is
a link and the seed packets need more room than a menu has. It also leaves out widgets/floating for
the picker, which would cover the very relatives that you're reasoning from. extra/zoomable keeps
the arrows and 0 for itself, so keyboard.stet catches keys first, by the browser's own API.
