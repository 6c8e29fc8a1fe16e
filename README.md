# Dents From Yesterday's Page

This is a puzzle about planning ahead, played on a notepad in a web page. Each page is named for a
day and has a small maze, in which you slide a pencil to a red ring. Every stroke dents the sheets
beneath, and those grooves steer the pencil when you get to them. A pad has one allowance of strokes
for all of its pages, and none of the twelve pads can be finished without the help of its dents.

## Start it

The game is written in Stet, and serving it needs Node 22.15 or later. Run this in the project's
folder, and open the address that it prints:

    stet run

These keys finish the first pad:

| Press | The line under the pad then says |
|-|-|
| → ↑ ← ↓ | Monday is done. |
| Enter | Rub the page to reveal yesterday's dents. |
| Enter | The pale grooves will catch the pencil and steer it. |
| ↓ | Finished in 5 strokes, the fewest possible. |

Monday's grooves carry that last stroke round the maze, and it ends on Tuesday's ring.

## How to play

- **Choose** light or hard pressure with L or H. A light stroke dents the next sheet, and a hard one
  dents two.
- **Draw** by clicking to one side of the pencil, by swiping, or with the arrow keys. Pointing shows
  where the stroke would go, and the small pages show what it would dent.
- **At the ring,** swipe the sheet off and rub the next one to shade it. The button under the
  pad does both too, and so does Enter.
- **Read a groove** by its chevrons. It has one for each unit of depth, and they point the way that
  it was last drawn. Your own line skips over them.
- **Undo** with Z, or click a stroke's box in the tally to go back to it. The strokes that you take
  back are *kept*, and show as dashed ovals.
- **Redo** the next kept stroke with Y, or all of them with A. So you can go back, change one
  stroke, and see where that first matters.
- **Switch** a drawn stroke between light and hard by right-clicking its box, by holding a finger on
  it, or with P while it has the focus.
- **Ask for a hint** with ?. It gives the next stroke, or says how far back you need to go.
- **Restart** with R. Finishing a pad in the fewest strokes possible earns a star.

## The rules

[SPEC.md](SPEC.md) gives the idea, and these rules fill it in.

### What must always hold

1. No game exceeds its allowance.
2. The pencil never passes through a wall, even where a groove runs under one.
3. Only drawn strokes count. A kept one dents nothing, costs nothing and scores nothing, and hints
   ignore it.
4. Taking back any number of strokes, and then redoing as many, gives exactly the strokes, dents and
   kept strokes that were there before.
5. A switch never leaves less of the allowance, and loses no stroke and no best score. Every stroke
   is still there, drawn or kept, in the same order, and none that was kept gets drawn.
6. Opening a pad, closing the shelf or the help, and declining to restart change no stroke or score.
7. Whatever is saved, it makes only a game that could be played by hand, and that scores as if it
   had been.

### Strokes and dents

8. A light dent is 1 deep. A hard one is 2 deep on the next sheet and 1 on the one after, and dents
   add up.
9. A stroke's first step goes the way that it was pushed. After that the pencil turns into a groove
   that's deeper than every other way on. A T-junction is no tie, so a pencil whose groove ends at
   one that runs across its way turns into that, even if it's no deeper.
10. A deeper groove that runs right across the pencil's way is followed in the direction that it was
    last drawn. If its two halves were drawn opposite ways, they count as two grooves that tie.
11. A stroke stops at a wall, at the ring, or where it meets itself, and nowhere else. It costs one
    at either pressure, and a push into a wall costs nothing.
12. A sheet is torn off only once its ring has been reached, and Undo puts it back. The next is
    shaded before it's drawn on, and until then its dents show faintly, so that a player can plan.

### Kept strokes, Redo and switching

13. A stroke that's taken back is kept in playing order, with its day, direction, pressure and the
    cell where it ended. Kept strokes fill the tally's empty boxes, and the rest are counted, as
    "+2 more".
14. A stroke in the direction of its day's next kept one replaces just that one, at either pressure.
    One in another direction, or one that reaches the ring, drops all of that day's. A push into a
    wall drops none, and no stroke drops another day's.
15. Redo pushes the top sheet's next kept stroke from where the pencil now is, through today's
    dents. Once the ring has been reached it takes the next day's first, and tears and shades as
    needed. With no such stroke, or no allowance left, every way of redoing is disabled.
16. Redo all repeats Redo, and a click on a kept stroke's box repeats it as far as that stroke. It
    happens at once, and only the last stroke is seen to slide.
17. Any drawn stroke can be switched, even with no strokes left or on a finished pad, but a kept one
    can't. It keeps its place, its day and its direction, and the strokes that were drawn after it
    are redone. If they all end where they did, the same sheet is on top, shaded or not. Redone and
    switched strokes have their own pressure, whichever of Light and Hard is chosen.
18. Redoing, whether by Redo or for a switch, stops just after the first stroke to end in a
    different cell, which scores if it finishes the pad. It stops at a wall that blocks the next
    stroke, which costs and drops nothing. A switch also stops short of a stroke that would now
    reach the ring and so drop others. The rest stay kept, and switching back doesn't redo them.
19. The prompt says which of those three happened, unless the stroke reached the ring or used up the
    allowance. That replaces any hint, and lasts until the game changes or a hint is asked for.

### Restarting and saving

20. Only Restart asks first, if there are drawn or kept strokes to lose, and "Start again" drops
    them all. Escape declines, and the game's keys do nothing until the question is answered.
21. The browser saves each pad's best score and its strokes, drawn and kept, whenever they change. A
    pad opens just after its last stroke, even if it's finished.

### Clicks, touches and keys

22. A press on the pad, or a hold on a box, does nothing if the game changes under it or the
    question covers it.
23. Once most of a sheet has been rubbed, the pencil takes a second to do the rest, and a click or a
    swipe that begins in that second is ignored.
24. A second finger on the pad calls off a swipe or a tap, whichever lifts first, but not rubbing.
25. A finger switches a box once, after half a second, unless it scrolls the page, and lifting it
    then does nothing. The menu key counts as a right click, and the browser's menu doesn't open on
    a drawn box.
26. Once a click or a tap has closed a dialog, a click, swipe or hold that begins within half a
    second and 30 pixels of it is ignored. Keys aren't, and a click somewhere else ends the wait.
27. After a click on the pad or a box, or a switch by mouse or finger, Enter and Space press the
    button under the pad, if there is one. Only the keyboard leaves the focus on a box, which then
    answers those keys and P, and keeps the focus through a switch.
28. A click goes through a tooltip to whatever it covers.

### The layout

29. At 390×700, 390×844 and 800×380, the maze, the prompt, the buttons and the small pages that are
    still to come show together. The pad's note and the tally are below them.
30. Playing never moves the pad, the row of buttons or the tally's boxes, however the page is
    scrolled. So a phone keeps the small pages' row on the last sheet, where it's empty.

## Limits

- Hints don't try switches, so one may say that a pad can't be finished when a switch would do it.
- Undo doesn't bring back kept strokes that were dropped.
- A switch's warning about the ring doesn't outlast a reload, and nor do rule 19's other prompts.
- The last tab to change a pad wins. Its drawn and kept strokes replace the other tab's, and they're
  what any tab finds when it next opens that pad. The better score stays.
- A browser that's killed may lose its last minute.
- A damaged save starts afresh, with no strokes and no scores. Its text is copied to the key
  "progress.unread", but only when something is next saved.
- A save from before strokes were kept opens with none kept. A saved kept stroke is left out if its
  day is already done, or isn't in the pad.
- A saved score is taken on trust, and one that's below a pad's fewest blocks its star. Scores and
  strokes are saved by title, so a redrawn pad needs a new title.
- A pinch doesn't zoom the pad, and one with a finger off the pad counts as a swipe.
- On a short screen, such as 375×553, you have to scroll to see the small pages.
- The Sound button is faint in a light high-contrast theme.
- Stet's pages are experimental. This one has been tried only in Chromium, with emulated touch.

## What's proved

These are proved for every maze and every game, apart from numbers large enough to overflow, which
no pad has. The proofs are about the rules, and don't cover what the page does with them.

- **Dents** fall on the right sheets, as deep as rule 8 says. A groove is the sum of its dents, and
  runs the way of the last one. Undo lowers each groove by just that stroke's dent, and returns to
  where the stroke began.
- **A stroke** starts where the last one ended, or at its page's start. It's steered and stopped as
  rules 9 to 11 say, by its own page's dents, and never crosses a wall or the border.
- **The allowance** is never exceeded. Each stroke costs one, and a refused push changes nothing. A
  player who has strokes left can draw and tear exactly when rule 12 and the walls allow, and one
  who has none can do neither. A pad is finished exactly when a stroke has ended on every ring.
- **Kept strokes** are kept, replaced and dropped as rules 13 and 14 say, and starting again leaves
  none. They have no part in the dents, the allowance or the score. Taking strokes back and redoing
  as many restores them all.
- **Redo** picks and pushes its stroke as rule 15 says, always ends, and draws no more strokes than
  were asked for. That it stops for the right reason at a wall or a different cell, and drops no
  more than it should there, is only tested.
- **A switch** loses no stroke and none of the allowance, draws no kept stroke, and changes no other
  stroke's pressure. It always ends, and stops just where rule 18 says. Otherwise every stroke ends
  where it did, and the same sheet is on top, shaded or not.
- **A save** can't make a game that breaks those rules. A game's record gives back just its drawn
  and kept strokes, and opening a pad changes no saved stroke or score.
- **A finished game,** once saved, leaves its pad with the better of that score and the one before.
  An unfinished one changes no score, and neither touches another pad. Only finishing in the pad's
  "fewest" earns a star. "Limits" has the ways in which a score or a star can still be lost.
- **A pad is restarted** only once the player has said yes to a question.
- **With the sound off,** the page's speaker can't be used.

The compiler also checks what each part of the page can do. Strokes change only by drawing, redoing,
switching, going back, restarting or loading a game. Only Undo, a restart, a drawn stroke's box and
the prompt's button take strokes back, and only such a box makes a switch. Only saving a game,
opening a pad and the Sound button write to storage, and opening a pad saves no game over another.

That a pad has a page, a stroke has a step and a groove has some depth is checked at run time,
wherever it isn't proved.

## What's only tested

- The mazes are read rightly from their drawings. Every pad can be finished, but not on flat paper,
  and its "fewest" is the fewest. From the fourth on, each needs both pressures.
- The solver behind those numbers and the hints agrees with trying every move, in every position of
  forty small pads and near the end of each real one.
- Kept strokes, Redo and switches work together as a plain model does, on generated play. Old saves
  and forged ones are tried too.
- Each click, key and touch calls on the right rule, and takes back the right number of strokes.
  Rules 22 to 30, the prompts, the hints and the keys under the question are all tried in the page.
- The page shows and saves the result. The picture is read back by its pixels, the tally by its
  boxes, and a save by a reload, by the shelf and by a second tab.
- Each step starts its sound while the sound is on, and none while it's off.

Nothing checks how the sounds sound, the canvas's lettering apart from its heading, the figures in
the help, that a kept box looks unlike a drawn one, or that the browser's menu stays shut.

## Working on it

    stet run --watch    # serves the page, and rebuilds it as you edit
    stet test           # the page tests need Chromium
    stet prove
    stet release        # writes the site to site/dist

The code is in site/src, and a file's tests are beside it.

| Part | Files |
|-|-|
| The rules, with no vars or views | grid, maze, dents, slide, game, attempt, solver, progress |
| The parts of attempt, which holds the kept strokes | redo, switching, proofs/attempt |
| The puzzles and the wording | pads, words |
| State and input | play, advice, motion, hand, keys, double_click, sound |
| Views | app, board, sheets, panel, tally, stroke_box, drawn_box, prompt, shelf, help |
| Drawing on the canvas | picture/, which board.tests reads back |

Subjects that span several files have their own tests, in saving.tests, two_tabs.tests,
restart.tests, focus.tests, pinch.tests, tooltips.tests and layout.tests. The steps that page tests
share are in page_helpers.tests.

To add a pad, draw it in pads.stet, and the tests will check its numbers. The search that found the
present mazes isn't kept here.

The page uses Stet's look, icons, dialog, tooltips and shortcuts. It leaves out three parts that
might have fitted. extra/undo goes back and forth between copies of a value, but Redo has to push a
stroke afresh after an earlier one has changed. extra/gestures is for panning and zooming, and has
no long press, and a stroke has to be aimed by hovering too. widgets/tabs would let the player
choose a page, which the rules don't.
