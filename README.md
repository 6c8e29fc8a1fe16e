# Dents From Yesterday's Page

A puzzle on a notepad. Each page has a small maze, and the pencil slides until something stops it.
Every stroke dents the sheets beneath, and those grooves steer the pencil when you get to them.
A pad has one allowance of strokes for all of its pages, and none of the twelve can be finished
without the help of its dents.

It's written in Stet, whose pages are experimental, and has been tried only in Chromium.

    stet run --watch    # serves the page, and needs Node 22.15 or later
    stet test           # the page tests need Chromium
    stet prove
    stet release        # writes the site to site/dist

## How to play

- **Draw** by clicking to one side of the pencil, by swiping, or with the arrow keys. Pointing shows
  where the stroke would go, and the small pages show what it would dent.
- **Choose** light or hard pressure before each stroke (L or H).
- **At the red ring,** swipe the sheet off and rub the next one to shade it. The button under the
  pad does both too, and so does Enter.
- **Undo** with Z, or click a stroke in the tally to go back to it. **Hint** (?) gives the next
  stroke, or says how far back you need to go.
- Finishing a pad in the fewest strokes possible earns a star.

Scores and strokes are saved in the browser. A reload returns to just after your last stroke.

## The rules

A † marks a choice that was made where SPEC.md is silent.

1. A light stroke dents exactly one sheet below, and a hard stroke dents two. A light dent is 1 deep.
   A hard one is 2 deep on the next sheet and 1 on the one after, and dents add up.†
2. The pencil slides straight, and turns into a groove that's deeper than every other way on. If
   the deepest ways tie, it goes straight.
3. A deeper groove that runs right across its way is followed in the direction that it was last
   drawn.† If its two halves were drawn opposite ways, they count as two grooves that tie.†
4. The pencil never passes through a wall, even where a groove runs under one.† A stroke's first
   step always goes the way that it was pushed.†
5. A stroke stops at a wall, at the ring, or where it meets itself, and nowhere else.†
6. The whole pad shares one allowance. A stroke costs one at either pressure, and a push into a
   wall costs nothing.†
7. A sheet is torn off only once its ring has been reached, and the next is shaded before it's
   drawn on. Until then its dents show only as a faint impression, which is enough to plan by.†
8. Undoing a stroke removes its dents from every page, and puts its sheet back if that was torn off.

## What's proved, and what's only tested

These are proved for every maze and every game, for calls that return:

- Which sheets a stroke dents and how deeply, and that a groove's depth is the sum of those dents
  and nothing else (rule 1).
- Each choice of the way to go, given the grooves' depths and directions and which steps the maze
  allows (rules 2 to 4). Which direction a groove has, and that a wall cancels the groove under
  it, are only tested.
- A stroke is made of just those choices, and never goes on past the ring or through itself. That
  it always ends, and never stops early, is only tested.
- No game exceeds its allowance, and each stroke that's made costs one (rule 6).
- No sheet is skipped, and a finished pad has a stroke that ends on every page's ring. Having to
  shade first is only tested.
- Undo lowers every groove on every page by just that stroke's dent, and returns to its page (rule 8).
- Recording a game never loses or worsens a best score, and only a finished pad changes one.

These are only tested:

- The mazes are read rightly from their drawings, and their walls block both ways.
- Every pad can be finished, its "fewest" is the fewest, and it can't be finished on flat paper.
  From the fourth on, each needs both pressures. The solver behind these and the hints is compared
  with trying every move, on small pads.
- All that the page shows and does: the picture, which is read back by its pixels, the tally,
  gestures, keys, hints and saving.

The sounds run in the tests, but nothing checks how they sound.

## The code

It's all in site/src, with each file's tests beside it.

| Part | Files |
|-|-|
| The rules, with no vars or views | grid, maze, dents, slide, game, solver, progress |
| The puzzles and the wording | pads, words |
| State and input | play, advice, motion, hand, keys, sound |
| Views | app, board, sheets, panel, prompt, shelf, help |
| Drawing on the canvas | picture/ |

The mazes were found by a throwaway search, which isn't kept here. To add a pad, draw it in
pads.stet, and the tests will check its numbers.

The page uses Stet's look, icons, dialog, tooltips and shortcuts. It leaves out three parts that
might have fitted. extra/undo keeps copies of a value, but the list of strokes is already the
history. extra/gestures is for panning and zooming, and a stroke has to be aimed by hovering too.
widgets/tabs would let the player choose a page, which the rules don't.
