# Reviews

## 2027-01-08, at 31d686e

Strokes are written as in TICKET.md. Each case starts with nothing saved, in Chromium at 1280×800.

### What was tried

- The built page, by mouse, keys and an emulated finger, against a separate model of the rules:
  about 5,500 random strokes, switches, undos, redos and reloads, on pads picked from all twelve.
  The tally, the pencil, the prompt and the best score always agreed. So did each pad's "fewest".
- Holds from 0.1 to 2.5 seconds, two fingers, a finger that wobbles or slides, the menu key, a
  capital P, tooltips at six window sizes, two tabs, and a damaged save.
- Eighteen hints on the three last pads. The slowest took 0.3 seconds.

A real phone and other browsers weren't tried.

### Bugs

**1. After a right click on a box, Enter takes strokes back instead of tearing or shading.**

- Input: on Bear Down play "lDrU ll", and right-click the first box, as in the ticket's case 1. The
  page says "Tuesday is done." and shows "Tear it off". Press Enter, Enter and the up arrow.
- Right answer: "Finished in 7 strokes, the fewest possible.", which those keys give if "LDrU ll" is
  drawn by hand. README.md says that Enter tears and shades, and the ticket that after a switch the
  player carries on "with no trip back through the pad". Only P is meant to leave a box focused.
- What it did: the first Enter took back all six strokes and put Monday on top. The arrow then drew
  on Monday and dropped its four kept strokes for good, leaving "u" drawn and "ll" kept. The box has
  no focus ring to warn of this. Enter takes the strokes back at "Shade it" too, and so does Space.

**2. A second-row box's tooltip covers Light and Hard, and swallows a click on them.** (Minor.)

- Input: on Palimpsest play "DLd rUlD Ud l". Rest the mouse on the ninth box until its tooltip shows,
  move it straight to the middle of Hard, click, and press the right arrow.
- Right answer: Hard is chosen, and the stroke is "R", as it is when no tooltip has opened.
- What it did: a tooltip stayed over the top two thirds of the buttons for as long as the mouse was
  there. The click only closed it, Light stayed chosen, and the stroke was "r".

### For the owner to decide

1. **Hints don't know about switching.** On Light Touch play "lur uld r" and ask for a hint. It says
   "The pad can't be finished from here." and offers "Take back 7 strokes". Yet a right click on the
   first box finishes the pad, in the fewest strokes. Should a hint offer the switch?
2. **A switch in an old tab erases a newer tab's strokes, with no warning.** Play "ru" on First
   Impression, finish it with "ld d" in a second tab, and right-click box 1 in the first. Reload the
   second: it has only "Ru". The score stays. README.md says that the last tab wins, but the ticket
   says that a switch loses no strokes.
3. **Rule 22's warning doesn't outlast a reload.** On Palimpsest play "DLd rUlD Ud lr l", switch box
   7 and reload. The prompt is now "Wednesday is done.", and A drops Thursday's "r" without a word.
4. **A damaged save loses every pad's score, silently.** Earn a star, cut the last character off the
   stored "progress", and reload. The shelf says "0 of 12 finished", and nothing says why. One
   misspelled stroke is enough to start afresh too. Should the page say so, or keep what it can read?

## 2027-01-08, a second review, at ec7245e

The code is the same as above, so that review's bugs and questions still stand. Strokes are written
as in TICKET.md, and "go back to the start" means click the tally's first box. Each case starts with
nothing saved, on the built page in Chromium, at 1280×800 unless it gives a size.

### What was tried

- Double clicks and double taps on the buttons, covers and questions, repeated taps on a phone
  that's scrolled, a pinch, and swipes and rubs that leave the pad.
- Hints in 344 positions on all twelve pads, against a separate list of every way to finish each.
  Each gave a shortest way on, or the fewest strokes to take back. The slowest took half a second.
- Twelve more window sizes from 320×568 to 1920×1080, and high contrast.
- Keys with modifiers or Caps Lock, keys under the help and the question, and a held Enter.
- Storage that's refused, the copy of a damaged save, and the Back button after another tab's play.

The touch screen was emulated. A real phone and other browsers weren't tried.

### Bugs

**1. A double click on "Keep my strokes", or on a pad's cover, draws a stroke and drops kept ones.**

- Input: on Bear Down play "lDrU ll", and go back to the start, so that six strokes are kept. Click
  Restart, and double-click the middle of "Keep my strokes". Or, in place of Restart, open the shelf
  and double-click the middle of Bear Down's cover.
- Right answer: nothing is drawn, and "lDrU ll" is still kept. Rule 9 in README.md says that opening
  a pad, or declining to restart, changes no drawn or kept stroke.
- What it did: it drew "d" on Monday ("u" by the cover), and dropped Monday's four kept strokes for
  good, from the save too. Only "ll" was left kept. That happened with 80 and with 250 ms between
  the clicks, and with a double tap at 390×700. With nothing saved, a double click on the cover
  spent a stroke on ten of the twelve pads.

**2. On a phone, the page jumps while Redo is being tapped, and the next tap drops kept strokes.**

- Input: at 390×700, with a touch screen, on Dead Heat play "lurD u lur", and go back to the start.
  Scroll to the bottom, where the tally and Redo show together. Tap Redo eight times, in one spot,
  0.7 seconds apart.
- Right answer: "Finished in 8 strokes, the fewest possible.", which the same taps give if the page
  isn't scrolled. Redoing what was taken back restores it (rule 16), and the player didn't scroll.
- What it did: at the sixth tap, as the last sheet came to the top, the buttons and the pad jumped
  down by 121 pixels, which put the pad under the finger. The seventh drew "r" and dropped the kept
  "ur" for good, leaving "lurD u lr" and none kept. It's the same at 390×844, and on Foolscap. At
  800×380 the page jumped to its top at the fourth tap, and the fifth opened the shelf.

### For the owner to decide

1. **A pinch on the pad draws, and doesn't zoom.** At 390×700, on Bear Down, play "lDrU ll", go back
   to the start, and spread two fingers up and down from the middle of the pad. It draws "u", and
   drops Monday's four kept strokes. A test has a second finger leave the first one's swipe alone,
   but chevrons are small on a phone, and invite a pinch. Should it call the stroke off?
2. **Undo doesn't bring back the kept strokes that a stray stroke dropped.** That's rule 11, but
   it's why both bugs, the pinch and the first review's bug 1 lose strokes for good. Should it?
3. **Enter doesn't tear or shade after a click on the pad.** Play "ruld", press Enter, click the
   unshaded sheet once, and press Enter. Nothing happens, though README.md says that Enter shades.
4. **Short phones hide the small pages.** At 375×553 only their top quarter is in view. README.md
   says that they show "on a phone", but only 390×700 and 800×380 were asked for.
5. **In a light high-contrast theme, the Sound button is all but invisible,** cream on white.
