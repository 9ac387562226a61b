# Reviews

## 2027-01-09, at 86962be

I read the code and its claims, and drove the built site in Chromium with mouse and key events.
Areas are the ink on the Print dialog's pages, counted by pixel.

Tried, with nothing wrong: Copy twice, Copy with Undo, Redo and a reload, settings changed and
changed back after a copy, and a second tab, each compared by its printed pages. Also accented,
Arabic, Chinese and 300-letter names in the guest list, the page counts of A4 and Letter PDFs, the
browser's own Print, and a screen 390 pixels wide. I didn't kill the browser, or try touch.

### Bugs

**1. Erasing and copying back and forth freezes the page, and then work can't be saved.**
- Input: on a first visit, clear the right picture and copy the left. Make one Eraser dab on the
  fan in the right view, and copy the right. Make a dab somewhere else in the left view, and copy
  the left. Go on taking turns. That's a host who touches up whichever view she's looking at, and
  keeps the two alike.
- Right: the drawing is five marks and about a dozen dabs, so each copy should take a second or two,
  and be saved. With Brush dots in place of the dabs, the 15th copy takes 2 s and saves 93 KB.
  README.md warns that copies count, and to clear first, which does avoid this. But it gives two
  seconds for 200 strokes, and the page doesn't warn.
- Seen: each copy costs about 1.7 times the one before, and the page is frozen meanwhile.

  | Copy | 2 | 6 | 10 | 13 | 14 | 15 |
  |-|-|-|-|-|-|-|
  | Seconds | 0.2 | 1.1 | 7 | 30 | 49 | 79 |
  | Saved design | 8 KB | 72 KB | 641 KB | 3.2 MB | not saved | not saved |

  From the 14th, the page says "Your changes couldn't be saved on this device". A reload then took
  25 s, and only the work from before that copy had been saved.

**2. Ink that was wholly erased comes back in a copy, and is printed.**
- Input: on a first visit, clear both pictures and set Lean to 0°. Tab to the left view's nib, and
  make a berry Brush dot of size 10 where it starts. Pick the Eraser at size 4, and press Shift+Left,
  Shift+Up and Space. Then rub the dot out in six upright passes: Shift+Down twice, Right twice,
  Shift+Up twice, Right twice, and so on. Press Space. The left view is blank, and the page has no
  berry on it. Copy the left picture.
- Right: the right picture stays blank. The ticket copies "what I've erased", at the same place on
  the fan, so that the two pictures match.
- Seen: 7 mm² of berry is printed, and nothing says so. A slanting scrub with the mouse left 22 mm²,
  as four plain stripes in the right view. With a first visit's own settings, passes 12 pixels apart
  in a view 565 pixels wide left up to 16 mm². Passes that overlap well leave none.
- The same happens without Copy. Do the keyboard steps with Lean left at 30°, and then move Seats
  from 55° to 45°. The blank page gets 7 mm² of the erased dot back.

### For the owner to decide

- **Should Copy warn when part of the copy misses the paper?** The two seats see different outlines.
  On a first visit's settings, I put a dot of size 5 on each pleat's tip in the left view. In the
  copy, about half were cut by the rim, and some all but vanished. That's the same place on the fan,
  as the ticket asks, but a border is the ticket's first use.
- **A copied name can lose more than the 9% that README.md gave.** Set 8 pleats, Seats 60°, heights
  0° and 45°, and Lean 0°. Place "Jo" at size 1 at the top of the left view, and copy it. The right
  seat sees an "o" and a speck of the "J", with no warning.
- **Should the left height change a name in the right picture?** With 8 pleats, Seats 60°, and both
  heights and Lean at 0°, place a name at the top of the left view, copy it, and clear the left.
  Raising the left height to 45° cuts the ink of the right's "Amelia" from 46 mm² to 32. README.md
  says that it's fitted for the first eye, but the ticket says that copies belong to their picture.
- **Should a comma split a name?** "King, Jr." becomes two guests, and two pages.
