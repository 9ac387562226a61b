# Reviews

The bugs below have been fixed, and the owner has settled the questions. README.md says what holds.

## 2027-01-09, at 86962be

I read the code and its claims, and drove the built site in Chromium with mouse and key events.
Areas are the ink on the Print dialog's pages, counted by pixel.

Tried, with nothing wrong: Copy twice, Copy with Undo, Redo and a reload, settings changed and
changed back after a copy, and a second tab, each compared by its printed pages. Also accented,
Arabic, Chinese and 300-letter names in the guest list, the page counts of A4 and Letter PDFs, the
browser's own Print, and a screen 390 pixels wide. I didn't kill the browser, or try touch.

### Bugs

**1. Erasing and copying back and forth freezes the page, and then work can't be saved.**
- Input: on a first visit, clear the right picture and copy the left. Make one Eraser dab on the
  fan in the right view, and copy the right. Make a dab somewhere else in the left view, and copy
  the left. Go on taking turns. That's a host who touches up whichever view she's looking at, and
  keeps the two alike.
- Right: the drawing is five marks and about a dozen dabs, so each copy should take a second or two,
  and be saved. With Brush dots in place of the dabs, the 15th copy takes 2 s and saves 93 KB.
  README.md warns that copies count, and to clear first, which does avoid this. But it gives two
  seconds for 200 strokes, and the page doesn't warn.
- Seen: each copy costs about 1.7 times the one before, and the page is frozen meanwhile.

  | Copy | 2 | 6 | 10 | 13 | 14 | 15 |
  |-|-|-|-|-|-|-|
  | Seconds | 0.2 | 1.1 | 7 | 30 | 49 | 79 |
  | Saved design | 8 KB | 72 KB | 641 KB | 3.2 MB | not saved | not saved |

  From the 14th, the page says "Your changes couldn't be saved on this device". A reload then took
  25 s, and only the work from before that copy had been saved.

**2. Ink that was wholly erased comes back in a copy, and is printed.**
- Input: on a first visit, clear both pictures and set Lean to 0°. Tab to the left view's nib, and
  make a berry Brush dot of size 10 where it starts. Pick the Eraser at size 4, and press Shift+Left,
  Shift+Up and Space. Then rub the dot out in six upright passes: Shift+Down twice, Right twice,
  Shift+Up twice, Right twice, and so on. Press Space. The left view is blank, and the page has no
  berry on it. Copy the left picture.
- Right: the right picture stays blank. The ticket copies "what I've erased", at the same place on
  the fan, so that the two pictures match.
- Seen: 7 mm² of berry is printed, and nothing says so. A slanting scrub with the mouse left 22 mm²,
  as four plain stripes in the right view. With a first visit's own settings, passes 12 pixels apart
  in a view 565 pixels wide left up to 16 mm². Passes that overlap well leave none.
- The same happens without Copy. Do the keyboard steps with Lean left at 30°, and then move Seats
  from 55° to 45°. The blank page gets 7 mm² of the erased dot back.

### For the owner to decide

- **Should Copy warn when part of the copy misses the paper?** The two seats see different outlines.
  On a first visit's settings, I put a dot of size 5 on each pleat's tip in the left view. In the
  copy, about half were cut by the rim, and some all but vanished. That's the same place on the fan,
  as the ticket asks, but a border is the ticket's first use.
- **A copied name can lose more than the 9% that README.md gave.** Set 8 pleats, Seats 60°, heights
  0° and 45°, and Lean 0°. Place "Jo" at size 1 at the top of the left view, and copy it. The right
  seat sees an "o" and a speck of the "J", with no warning.
- **Should the left height change a name in the right picture?** With 8 pleats, Seats 60°, and both
  heights and Lean at 0°, place a name at the top of the left view, copy it, and clear the left.
  Raising the left height to 45° cuts the ink of the right's "Amelia" from 46 mm² to 32. README.md
  says that it's fitted for the first eye, but the ticket says that copies belong to their picture.
- **Should a comma split a name?** "King, Jr." becomes two guests, and two pages.

## 2027-01-09, at a0426c6

I looked where the review above didn't, again on the built site in Chromium, and measured areas in
the same way. Its two bugs are still open, since the code hasn't changed.

Tried, with nothing wrong:
- Killing the browser 0 to 2 s after a stroke, a copy and a new guest. Drawing in a tab that was
  frozen, or reached by Back, after another tab had changed the design.
- Drawing, Copy, Undo and Print by emulated touch on a phone's screen, and a second finger.
- Undo's keys after Clear and from the sliders and backgrounds. Correcting, pasting and removing
  guests, and Print while a name is half typed. 153 guests took 39 s, and gave 153 pages.
- The browser's own Print with a message showing, a stroke of 1,200 points with Repeat, and a dozen
  copies back and forth with no erasing.
- README.md's gaps, in a separate model of the geometry and not on the page. A name has room on all
  183,600 settings, and at a level eye loses a corner at most. On a first visit's settings, an eye
  60 cm away finds under 2% of the picture wrong.

I didn't try a real phone, other browsers or paper.

### Bugs

**1. A name that was rubbed out still takes the other picture's name away, on Copy.**
- Input: on a first visit, rub the name out of the left view with the Eraser at size 10, scrubbing
  over the whole fan. Place a berry name of size 4 at the top of the right view. Make a gold Brush
  dot in the left view, and copy the left picture. That's a host who moves the name to the other
  seat, and then copies a border.
- Right: the right picture keeps its name, and gains the dot. README.md replaces a name only "if
  both pictures have a name", and says that "copied erasing only takes off copied ink". The left
  picture shows no name, and prints none for any guest.
- Seen: neither picture has a name. Amelia's, Theo's and Noor's pages go from 321, 208 and 191 mm²
  of berry to none. The message says that the copy's "name replaces the one there", though no name
  arrives. The Guests panel still says "Each name gets a sheet", and Print gives three nameless
  pages with no warning. Undo brings the name back.

### For the owner to decide

- **Should there be a way to remove just the name?** Short of Clear or Undo there's only the Eraser,
  which leaves the ends of longer names. Clear both pictures, show Theo, place a berry name of size
  4 in the left view, and dab it out with the Eraser at size 10. Theo's page is blank, but Amelia's
  has 52 mm² of broken letters, with no warning.
- **Should scrolling past a slider change the fan?** On a phone's screen, an upward swipe that
  starts near the left end of Pleats scrolls the page, and also changes 18 pleats to 10 and saves
  that. Seats and Lean do the same. Chromium's slider reports the change, and Undo takes it back,
  but only until a reload.
- **Should a pen win over a resting hand?** If a touch lands on a view first, a whole pen stroke is
  ignored, and the touch leaves a dot.
- **Should the name go where she clicks?** The hint says "click where it should go", but the name is
  always centered, and only moves up and down. A click on the fan's lowest left pleats puts it over
  the bird's head. README.md doesn't say so.
- **Is a minute too long to wait for Print?** With 50 Feather stamps with Repeat and 30 guests, the
  dialog took 70 s to get ready, though the pages differ only in the name.
