# Dents From Yesterday's Page

A puzzle on a notepad. Each page has a small maze, and the pencil slides until something stops it.
Every stroke dents the sheets beneath, and those grooves steer the pencil when you get to them.
A pad has one allowance of strokes for all of its pages, and none of the twelve can be finished
without the help of its dents.

It's written in Stet, whose pages are experimental, and has been tried only in Chromium.

    stet run --watch    # serves the page, and needs Node 22.15 or later
    stet test           # the page tests need Chromium
    stet prove
    stet release        # writes the site to site/dist

## How to play

- **Draw** by clicking to one side of the pencil, by swiping, or with the arrow keys. Pointing shows
  where the stroke would go, and the small pages show what it would dent.
- **Choose** light or hard pressure before each stroke (L or H).
- **At the red ring,** swipe the sheet off and rub the next one to shade it. The button under the
  pad does both too, and so does Enter. Once you've rubbed most of it, the pencil takes a second
  to do the rest, and a click or a swipe that begins in that second is ignored.
- **Read a groove** by its chevrons: one for each unit of depth, pointing the way that it was last
  drawn. Your own line skips over them.
- **Undo** with Z, or click a stroke in the tally to go back to it. **Hint** (?) gives the next
  stroke, or says how far back you need to go.
- **Redo** (Y) draws a stroke that you took back. Those are kept, and wait in the tally's empty
  boxes as dashed ovals. So go back, change one stroke, and press **Redo all** (A): it stops where
  the change first matters. Click a kept stroke to redo no further than that one.
- **Switch** a drawn stroke between light and hard by right-clicking its box in the tally, by
  holding a finger on the box, or with P while the box has the focus. You carry on from where you
  were, unless the new dents send a later stroke somewhere else.
- **Restart** (R) asks first, if there are drawn or kept strokes to lose. Escape leaves them, and
  the game's keys do nothing until you've answered.
- Finishing a pad in the fewest strokes possible earns a star. A finished pad opens as it was left,
  and Restart is the way to play it afresh.

On a phone of 390×700 or 390×844, or 800×380 on its side, the maze, the prompt, the buttons and the
small pages that are still to come show together. The pad's note and the tally are below them. On a
shorter screen, such as 375×553, you have to scroll to see the small pages.

Scores and strokes, drawn and kept, are saved in the browser. A reload returns to just after your
last stroke.

## The rules

A † marks a choice that was made where SPEC.md is silent.

1. A light stroke dents exactly one sheet below, and a hard stroke dents two. A light dent is 1 deep.
   A hard one is 2 deep on the next sheet and 1 on the one after, and dents add up.†
2. The pencil slides straight, and turns into a groove that's deeper than every other way on. If
   the deepest ways tie, it goes straight. A T-junction is no tie: a pencil whose groove ends at one
   that runs across its way turns into that, even if it's no deeper.†
3. A deeper groove that runs right across its way is followed in the direction that it was last
   drawn.† If its two halves were drawn opposite ways, they count as two grooves that tie.†
4. The pencil never passes through a wall, even where a groove runs under one.† A stroke's first
   step always goes the way that it was pushed.†
5. A stroke stops at a wall, at the ring, or where it meets itself, and nowhere else.†
6. The whole pad shares one allowance. A stroke costs one at either pressure, and a push into a
   wall costs nothing.†
7. A sheet is torn off only once its ring has been reached, and the next is shaded before it's
   drawn on. Until then its dents stay faintly visible, as they do on the small pages, so that a
   player can plan.†
8. Undoing a stroke removes its dents from every page, and puts its sheet back if that was torn off.
9. Opening a pad, or asking to restart it and then declining, changes no pad's drawn strokes, kept
   strokes or score.† Undo, the tally's boxes and a hint's "Take back" act at once.†

### Kept strokes

Here a † marks a choice that was made where the owner's request was silent.

10. A stroke that's taken back is kept, with its day, direction, pressure and the cell where it
    ended. Each day's stay in playing order. "Start again" drops them all.
11. A stroke that's drawn by hand in the direction of its day's next kept stroke replaces just that
    one, at either pressure. One in another direction, or any stroke that reaches the ring, drops
    all of that day's. A push into a wall drops none, and no stroke drops another day's.
12. Redo pushes the top sheet's next kept stroke from where the pencil now is, at that stroke's own
    pressure, and leaves the choice of Light or Hard alone. Today's dents steer it, and it costs
    one. Once the ring has been reached it uses the next day's first, and it tears and shades as
    needed. With no such stroke, or no allowance left, it's disabled and does nothing.
13. If a wall blocks Redo, nothing is spent or dropped, and the prompt says so. The prompt also says
    if the stroke ended in a different cell from last time, unless it reached the ring or spent the
    allowance. Either stays until the game changes or a hint is asked for. It takes the place of a
    hint that was showing, and isn't saved.†
14. Redo all repeats Redo until that's disabled or blocked, or a stroke has ended in a different
    cell. It happens at once, and only the last stroke is seen to slide.† A kept stroke's box does
    the same, but goes no further than that stroke. Both are disabled when Redo is.
15. Kept strokes fill the tally's empty boxes in order, and the rest are counted, as "+2 more".
16. Taking back any number of strokes, and then redoing as many, gives exactly the strokes, dents
    and kept strokes that were there before.
17. A kept stroke dents nothing, costs nothing and scores nothing, and hints ignore it. Whatever is
    saved, Redo makes only a game that could be played by hand, and that scores as if it had been.

### Switching a stroke's pressure

18. Any drawn stroke can be switched, even with no strokes left or on a finished pad. It keeps its
    place, its day and its direction, and the choice of Light or Hard stays as it was. A switch is
    saved. A kept stroke can't be switched.
19. A switch never leaves less of the allowance, and loses no stroke and no best score. Every stroke
    is still there, drawn or kept, in the same order, and none that was kept gets drawn.
20. The later strokes are steered by the new dents. If each still ends in the same cell, they all
    stay drawn, and the same sheet is on top, shaded or not, with the pencil where it was.
21. Otherwise the switch stops where Redo all would: the first stroke to end in a different cell is
    drawn, with its sheet on top and the prompt of rule 13, and those after it are kept.† If that
    stroke finishes the pad, it scores.† Switching back doesn't redo the kept ones.†
22. But if that stroke would now reach the ring while its day has more strokes, drawn or kept,
    drawing it would drop those (rule 11). So it's kept too, and the prompt says what Redo would do,
    for as long as rule 13's prompts last.†
23. A finger switches a box after half a second on it, just once, and lifting it then does nothing.
    One that scrolls the page switches nothing, and nor does one under which the game changes.† P
    acts only on the drawn box that has the focus, which keeps it. The browser's menu doesn't open
    on a drawn box, and the keyboard's menu key counts as a right click.†

### Clicks, taps and Enter

24. Closing the shelf, the help or the question never draws a stroke. Once a click or a tap has
    closed one, a second within half a second and 30 pixels of it does nothing, whatever is then
    under it. That goes by where and when the second begins, so it covers a swipe or a hold too.†
    Keys work at once, and a click somewhere else works and ends the wait.†
25. Playing never moves the pad, the row of buttons or the tally's boxes on the screen, however the
    page is scrolled. So a phone keeps the small pages' row on the last sheet, where it's empty,†
    and the button under the pad takes the focus without being scrolled to.
26. After a click on the pad, or a switch by mouse or finger, Enter does what the button under the
    pad says, or nothing if there's none. So does Space.† Only the keyboard leaves the focus on a
    box,† which then answers Enter and Space, and keeps the focus after P or the menu key.
27. Two fingers on the pad never draw or tear. A second calls the swipe or tap off, whichever lifts
    first. It doesn't stop the first from rubbing, and the pad doesn't zoom.
28. A click on a button or a box reaches it, even where a tooltip was showing.

## The limits of saving

- The last tab to change a pad wins. Its drawn and kept strokes replace the other tab's, and they're
  what any tab finds when it next opens that pad. The better score is kept.
- A save from before strokes were kept opens with none. A saved kept stroke is left out if its day
  is already done, or isn't in the pad.
- A browser that's killed may lose its last minute.
- A damaged save starts afresh, with no strokes and no scores. Its text is kept under the key
  "progress.unread".
- A saved score is taken on trust, and one that's below a pad's fewest blocks its star. Scores and
  strokes are kept by title, so a redrawn pad needs a new title.

## What's proved, and what's only tested

These are proved for every maze and every game, apart from numbers large enough to overflow, which
no pad has. The proofs are about the rules. That each click, key or touch calls on the right rule,
and that the page shows and saves the result, is only tested.

- **Dents (rules 1 and 3).** Which sheets a stroke dents and how deeply. A groove's depth is the sum
  of those dents and nothing else, and its direction is that of the last step to dent it.
- **Steering (rules 2 to 4).** Which way the pencil goes at each cell. A groove under a wall makes
  no difference. A step is blocked by a wall or the border, and by nothing else.
- **A stroke (rules 4 and 5).** It starts where the last one ended, or at its page's start, and goes
  the way that it was pushed. From there it's steered by its own page's walls and dents. It always
  ends, and does so at a wall, the ring or itself, neither sooner nor later.
- **The allowance (rule 6).** No game exceeds it, each stroke costs one, and a push that's refused
  changes nothing.
- **What a player may do (rule 7).** One who has strokes left can draw exactly when the sheet is
  shaded, its ring hasn't been reached and the way is open. They can tear it off exactly when its
  ring has been reached and it isn't the last. One who has none left can do neither. A pad is
  finished exactly when a stroke has ended on every page's ring.
- **Undo (rule 8).** It lowers every groove on every page by just that stroke's dent, and returns to
  where the stroke began, ready to draw.
- **Kept strokes (rules 10 and 11).** Going back keeps just the strokes that it takes back, in order,
  and starting again leaves none. A new stroke replaces or drops its own day's kept strokes as rule
  11 says, and leaves every other day's. A push into a wall drops none.
- **Redo (rules 12 to 14).** Which stroke is next, and exactly when there's none. That stroke is
  pushed from the pencil's place at its own pressure, and steered by today's dents. Redoing always
  ends, and draws no more strokes than were asked for. What happens when a stroke is blocked or ends
  somewhere else is only tested: that Redo stops there, gives the right reason, and drops no more
  kept strokes than it should.
- **There and back (rule 16).** Taking back any number of strokes and redoing as many gives the same
  strokes, and so the same dents, and the same kept strokes.
- **What a switch keeps (rules 18 and 19).** It leaves no less of the allowance. Every stroke of the
  game in that tab is still drawn or kept, in order, with its day and direction. The chosen stroke
  stays drawn where it was, and no other's pressure changes. Kept strokes stay as they were.
- **Where a switch stops (rules 20 to 22).** It always ends. It stops just after the first stroke to
  end in a different cell, or just before one that would reach the ring and drop others. Otherwise
  every stroke stays drawn and ends where it did, and the same sheet is on top, shaded or not.
- **Whatever is saved (rule 17).** No save can make a game that breaks the rules above. A game's
  dents, allowance and score depend on its drawn strokes alone. A saved best score isn't checked.
- **Scores.** Saving a finished game leaves its pad with the better of that score and the one
  before. No other pad's score or strokes change, and an unfinished game changes no score, so a
  switch loses none. Only finishing in the pad's "fewest" earns a star, and a worse try leaves it.
  "The limits of saving" has the ways in which a score or a star can still be lost.
- **Resuming.** A game's record gives back just its drawn and kept strokes, and opening a pad
  changes no saved stroke or score. That a reload or the shelf brings that game back, with the right
  sheet on top, is only tested.
- **Restarting (rule 9).** A pad is restarted only once the player has said yes to a question. Its
  wording, and that the keys do nothing meanwhile, are only tested.
- **Sound.** With the sound off, the page's speaker can't be used. That every sound goes through
  that speaker is only tested.

The compiler also checks what each part of the page can do:

- Strokes change only by drawing, redoing, switching, going back, restarting or loading a game. A
  hint works on a copy.
- Only Undo, a restart, the tally's boxes and the prompt's button take strokes back. How many each
  takes is only tested. Only a drawn stroke's box can make a switch.
- Only saving a game, opening a pad and the Sound button write to the browser's storage.
- Opening a pad takes no stroke back, and saves no game over another.

Three things are checked at run time wherever they aren't proved: a pad has a page, a stroke has a
step, and a groove has some depth.

These are only tested:

- The mazes are read rightly from their drawings, on generated mazes of every size in use.
- Every pad can be finished, its "fewest" is the fewest, and it can't be finished on flat paper.
  From the fourth on, each needs both pressures.
- The solver behind those and the hints. Its strokes, and how far it says to go back, are compared
  with trying every move in every position of forty small pads. On each real pad, following the
  hints earns the star, and they're compared on every way of spending that game's last five strokes.
  Hints don't try switches, so one may say that a pad can't be finished when a switch would do it.
- That the rules for kept strokes and switches work together. They're compared with a plain model,
  on generated play. Old saves and forged ones are tried too.
- What the page shows and does: the picture, which is read back by its pixels, down to the way that
  chevrons point, with or without a line over them; the tally, its arrows and its kept strokes;
  gestures, keys and hints; Redo's buttons and boxes, and how long its prompts last; and saving,
  with a reload after each way of taking strokes back, and with two tabs at once.
- Switching by a right click, a held finger and P: the box, line and dents that it shows, its
  prompts, the focus, a finger that scrolls, and the tooltip.
- The top sheet's heading, by its length and by differing from the other days'.
- That each step starts its sound while the sound is on, and none while it's off.
- That the game is in view at 390×700, 390×844 and 800×380, on every page of every pad, and where
  the columns stand at 1280×800.
- Rules 24 to 28: a second click or tap after each way of closing a dialog, and its two limits; that
  nothing moves during play in those four windows; Enter after each kind of press, with and without
  a button under the pad; two fingers, lifted in either order; and the pointer under each tooltip.

Nothing checks how the sounds sound, the rest of the lettering on the canvas, the figures in the
help, that a kept stroke's box looks unlike a drawn one's, or that the browser's menu stays shut on
a drawn one. A phone's own long press is only imitated, and all touch is emulated.

## The code

It's all in site/src, with each file's tests beside it. redo.tests has whole sittings with kept
strokes, and switching.tests with switches. steady.tests, enter.tests and pinch.tests are for rules
25 to 27.

| Part | Files |
|-|-|
| The rules, with no vars or views | grid, maze, dents, slide, game, attempt, solver, progress |
| The puzzles and the wording | pads, words |
| State and input | play, advice, motion, hand, keys, double_click, sound |
| Views | app, board, sheets, panel, prompt, shelf, help |
| Drawing on the canvas | picture/ |

The mazes were found by a throwaway search, which isn't kept here. To add a pad, draw it in
pads.stet, and the tests will check its numbers.

The page uses Stet's look, icons, dialog, tooltips and shortcuts. It leaves out three parts that
might have fitted. extra/undo goes back and forth between copies of a value, but Redo has to push a
stroke afresh after an earlier one has changed. extra/gestures is for panning and zooming, and has
no long press, and a stroke has to be aimed by hovering too. widgets/tabs would let the player
choose a page, which the rules don't.
