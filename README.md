# The Pea Garden Pedigree

A logic puzzle about heredity. In a triangular bed of peas, each plant is the offspring of the two
above it. You see some of the flowers, and tags that count the weak copies along certain lines. From
those you work out every plant's color pair and height pair, and each plant blooms as you settle it.

It's a web page of HTML and SVG, written in Stet. Stet's pages are experimental, and this one has
been tried only in Chromium.

    stet run --watch    # serves it at http://127.0.0.1:8080 (needs Node 22.15 or later)
    stet prove          # proves the claims
    stet test           # runs the tests, some of them in Chromium
    stet release        # writes the site to site/dist, which works from any folder

## Playing

Pick a plant, and choose its pairs: `PP`, `Pp` or `pp` for color, and `TT`, `Tt` or `tt` for height.
If you know only one copy, note that, as in `?p`. The arrow keys move, the digits choose, and H asks
for a hint, which first says where to look and then explains. "How to play" has the rest.

There are five levels, from 6 plants to 28, with 9,999 numbered beds in each. From the third level
on, some tags count both genes together, and the last two call for a short "what if?". The address
names the bed, as in `?bed=kitchen-12`, so a link gives a friend the same puzzle. Your notes are
kept in the browser.

## The rules that it keeps

- Every plant below the top row takes exactly one copy of each gene from each parent. The order
  within a pair never matters, and a strong copy hides a weak one.
- Deductions rest on what's possible, and never on likely ratios.
- The setter adds counts until no pair is undecided, and then takes out any that the level's own
  reasoning can do without. Someone who reasons more deeply may not need all that are left: in some
  beds, such as `cottage-3`, the answer is still the only one with a count taken away.

The brief left these open:

- What a flower shows is written in for you, and can't be changed.
- A plant blooms when both its pairs are filled in, **right or wrong**, so that blooms can't be used
  to try out guesses. It wilts if its parents couldn't have borne it, and a tag turns red if its
  count can't be met. Only a hint looks at the answer.
- A solved bed takes no more notes until you undo or start over, and stays counted as solved.

## What's proved

- The test for whether two parents can have an offspring says yes exactly when it can take one copy
  from each (genes.stet).
- Every puzzle has exactly one answer that fits the pedigree, the flowers and the counts
  (puzzle.stet). The setter itself isn't proved. Each puzzle that it proposes is checked by the
  solver before it's shown, and the proof is that this check is enough.
- The solver never rules out a garden that's still possible (rules.stet, solver.stet).
- The notes that a hint deduces are true of the answer, and a pair that it calls wrong is wrong
  (hints.stet).
- While all your notes are right, no rule counts as broken. A bed counts as solved exactly when
  every pair is the answer's (board.stet).

All of that is about the rules as `fits` states them in clues.stet, and about calls that return.

## What's only tested

- Which plants lie on each line, and that `fits` means what the brief does. In 20 beds of each level,
  a plain search that shares no code with the game finds the same single answer.
- That the setter finishes, that its beds suit their level, and that the level's own reasoning
  needs every count. The tests try a sample. All 49,995 beds were also set once by hand, and the setter finished each.
- That there's always a next hint, and that the words of a hint match its reasoning.
- Everything that's drawn or clicked: blooming and wilting, the tags and totals, the keys, undo,
  saving, two tabs at once, zooming, and the layout on a phone.

## The code

It's all in site/src, and each file begins by saying what it's for.

| Part | Files |
|-|-|
| The rules, with no state or views | genes, bed, notes, clues, rules, solver, puzzle, setter, levels, board, hints |
| Words and geometry | wording, explain, layout, keys |
| State | session, progress |
| Views | app, play, bed_view, plant, pod, tag, bees, picker, cards, chooser, help |

Links and saved notes name a bed only by its level and number. So a change to the setter that
changes its puzzles would spoil both, and a test pins a few of them.

The page uses Stet's look, dialog, toasts, tooltips, shortcuts, icons, extra/undo and
extra/zoomable. It leaves out widgets/tabs and widgets/menus for choosing a level, since each bed is
a link and the seed packets need more room than a menu has. It also leaves out widgets/floating for
the picker, which would cover the very relatives that you're reasoning from.
