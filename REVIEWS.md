# Reviews

## 2027-01-08, at 31d686e

Strokes are written as in TICKET.md. Each case starts with nothing saved, in Chromium at 1280×800.

### What was tried

- The built page, by mouse, keys and an emulated finger, against a separate model of the rules:
  about 5,500 random strokes, switches, undos, redos and reloads, on pads picked from all twelve.
  The tally, the pencil, the prompt and the best score always agreed. So did each pad's "fewest".
- Holds from 0.1 to 2.5 seconds, two fingers, a finger that wobbles or slides, the menu key, a
  capital P, tooltips at six window sizes, two tabs, and a damaged save.
- Eighteen hints on the three last pads. The slowest took 0.3 seconds.

A real phone and other browsers weren't tried.

### Bugs

**1. After a right click on a box, Enter takes strokes back instead of tearing or shading.**

- Input: on Bear Down play "lDrU ll", and right-click the first box, as in the ticket's case 1. The
  page says "Tuesday is done." and shows "Tear it off". Press Enter, Enter and the up arrow.
- Right answer: "Finished in 7 strokes, the fewest possible.", which those keys give if "LDrU ll" is
  drawn by hand. README.md says that Enter tears and shades, and the ticket that after a switch the
  player carries on "with no trip back through the pad". Only P is meant to leave a box focused.
- What it did: the first Enter took back all six strokes and put Monday on top. The arrow then drew
  on Monday and dropped its four kept strokes for good, leaving "u" drawn and "ll" kept. The box has
  no focus ring to warn of this. Enter takes the strokes back at "Shade it" too, and so does Space.

**2. A second-row box's tooltip covers Light and Hard, and swallows a click on them.** (Minor.)

- Input: on Palimpsest play "DLd rUlD Ud l". Rest the mouse on the ninth box until its tooltip shows,
  move it straight to the middle of Hard, click, and press the right arrow.
- Right answer: Hard is chosen, and the stroke is "R", as it is when no tooltip has opened.
- What it did: a tooltip stayed over the top two thirds of the buttons for as long as the mouse was
  there. The click only closed it, Light stayed chosen, and the stroke was "r".

### For the owner to decide

1. **Hints don't know about switching.** On Light Touch play "lur uld r" and ask for a hint. It says
   "The pad can't be finished from here." and offers "Take back 7 strokes". Yet a right click on the
   first box finishes the pad, in the fewest strokes. Should a hint offer the switch?
2. **A switch in an old tab erases a newer tab's strokes, with no warning.** Play "ru" on First
   Impression, finish it with "ld d" in a second tab, and right-click box 1 in the first. Reload the
   second: it has only "Ru". The score stays. README.md says that the last tab wins, but the ticket
   says that a switch loses no strokes.
3. **Rule 22's warning doesn't outlast a reload.** On Palimpsest play "DLd rUlD Ud lr l", switch box
   7 and reload. The prompt is now "Wednesday is done.", and A drops Thursday's "r" without a word.
4. **A damaged save loses every pad's score, silently.** Earn a star, cut the last character off the
   stored "progress", and reload. The shelf says "0 of 12 finished", and nothing says why. One
   misspelled stroke is enough to start afresh too. Should the page say so, or keep what it can read?
