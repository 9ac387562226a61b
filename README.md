# Two Pictures, One Fan

This web page makes folded paper peacocks for a dinner table. Each shows one picture from the left
and another from the right, such as a guest's name and a tail of feathers. You draw on the fan as
each seat sees it, and print one striped sheet that folds into both pictures.

## Make your first peacock

You need Stet and Node 22.15 or later, as well as a printer, scissors and glue. Run this command in
the project's folder:

    stet run --watch

1. Open http://127.0.0.1:8080. A first visit shows a sample, with "Amelia" from the left seat and
   feathers from the right. Its guests are Amelia, Theo and Noor.
2. In the Guests panel, type `Priya` and press Enter. The left view now shows her name.
3. Press **Print…**. The dialog says "4 sheets for A4 or Letter paper", and the last is "Priya’s
   peacock". Press **Print now**, and print that page in color at its actual size.
4. Cut out the ring, its middle, the stand and the small triangular prop.
5. Fold the 18 ridges toward you along the dashed lines, and the 17 valleys away along the dotted
   ones.
6. Glue the backs of the valleys to the stand's white lines, with face 1 on the left.
7. Fold back the stand's foot and the prop's tabs. Glue tab B on the foot, and tab A up the middle
   of the stand's back. The peacock now leans back by 30°.
8. Look from 55° to either side, with your eye 25° above the table. You see "Priya" from the left,
   and feathers from the right.

Each page has its own folding instructions. To make your own design, press **Clear** above each
view, draw on both, and place the guest's name with the Name tool.

## The rules

### Drawing

Draw on either view with the Brush, Feather, Name or Eraser, whose keys are B, F, N and E. *Repeat*
makes each mark all round the fan. With a keyboard, Tab to a view. The arrows move its nib, faster
with Shift, and Space or Enter puts the tool down and lifts it.

A stroke that's under way goes on through any other change to the design or the guest. Escape or
Undo drops it, and so does a touch that the browser cancels. Undo goes back 50 steps, and a copy or
a change of a setting is one step.

Ink lands only on the first face that its seat sees. Paper that both seats see is hatched, and ink
there shows in both pictures. *Own faces only* keeps a mark to the faces that lean toward its seat,
so if both seats use it, their inks never meet.

Where both seats ink the same paper, the first ink stays in front and the other is kept under it.
The overlap is hatched in pink, and a notice gives its size and faces until it's gone. *Bring to
front* swaps the two. Either seat's ink covers a background without a notice.

### Guests and printing

Each guest gets the same design with their own name in it. A picture has one name, so placing it
again moves it. Two guests with the same name share a sheet, so print that twice. Undo covers just
the design, so it doesn't bring back a guest.

Commas and semicolons separate guests. Straight double quotes round a whole name keep it whole, as
in `"King, Jr."`. They aren't part of the name, and only show while it's typed or corrected. Quotes
inside a name stay.

Each guest's page has the sheet, its fold lines, a stand and instructions. The folds alternate
strictly between ridge and valley. A leaning peacock also gets a prop, which holds the stand at that
lean and reaches back along the table at least as far as under the point 80 mm up the stand.

### Settings

*Seats* is the angle round from the front, measured on the table. A *height* is an eye's angle above
the table, from 0° to 45°. *Lean* tips the stand and the fan back by up to 40°. A first visit has
Seats at 55°, both heights at 25° and Lean at 30°. On a touch screen, a tap or a sideways drag sets
a slider, and a scroll leaves it as it was.

Changing a setting carries both pictures onto the new fan, with each mark in its place. So a name
tilts with the fan. It's made smaller, and moved toward the middle, only if a steep look would lose
some of it past the rim or through the hole.

Turning or closing the fan in the third view never changes the design. Between the seats, the eye's
height passes evenly from one seat's to the other's, and beyond them it's the nearer seat's.

### Copying

Copy gives the other picture this one's strokes, feathers, name and erasing, in their order, but not
its background or *Bring to front*. Each is at the same place on the fan, isn't mirrored, and is
drawn for the other seat's eye, on that seat's own faces if the original kept to its own. The copies
then belong to the other picture, and don't follow the originals.

If that picture has marks already, the copy goes on top of them and a message says so. They show
through the gaps that were erased in the copy. If both pictures have a name, the copied one replaces
the other, and the message says that too. It goes early if the copy is undone, or another tab
changes the design.

### When a mark goes

A finished mark is kept until it's undone, cleared or replaced, unless it missed the fan or is
*wholly rubbed out*. A stroke, feather or name, or a copy of one, is wholly rubbed out when the
Eraser has just gone over it, and it has no ink left for the guest and settings shown. That may take
several strokes, and undoing the last brings it back. Otherwise it's gone for every guest, at any
settings and from later copies. A picture whose name is gone has no name, for Copy, the Guests panel
and Print.

Ink that's only covered by other ink counts as left. A mark that had no ink to erase stays, such as
a name while there are no guests. Exactly equal marks in one picture count as one.

### Saving

The design and the guests are saved in the browser, where they outlast a crash, and nothing is sent
anywhere. A design with any setting beyond its limits isn't opened. An earlier version's save keeps
its sheet, and one from before there were heights opens with them and Lean at 0°. A name that was
saved with quotes round it keeps them until it's changed, or removed and added again.

## What is proved

The paper is a grid of *spots*, each 0.1 mm square, from which every view and printed page is drawn.
These statements about them are proved for every input, taking the geometry as given.

- **Ink lands only on the first face that's seen.** A spot can hold a seat's ink only if it's on a
  face's printed side, outside the other faces' shadows. A mark inks or erases every such spot
  that's in line with it, keeping to its own faces if asked, and changes no other. A background
  never hides a stroke, and is never printed where no seat sees it.
- **The list of folds alternates** between ridge and valley, for every number of pleats.
- **A face is listed as shared** just when each seat sees some spot of it, even a different one.
- **A stroke never changes the other seat's ink,** or covers any that showed, with any tool and
  along any path. That includes moving a name. The notice is given the exact faces and number of
  spots of an overlap.
- **Bring to front loses no ink,** and leaves none of its own seat's underneath.
- **Clear takes off all of one seat's ink,** and keeps the other's marks, background and printed
  ink.
- **A mark is only dropped for missing the fan** if it would change no guest's sheet on this fan.
- **The Eraser drops just the marks that are wholly rubbed out,** even inside a copy. Dropping them
  changes no spot of the sheet that's shown, and none of the other picture's marks.
- **Changing the settings keeps just the same marks,** and going back to the earlier settings gives
  the earlier sheet, spot for spot.
- **A copy has the ink that its marks would leave on bare paper** if they were made from the other
  seat, for the guest and settings at the moment of copying. Apart from a replaced name, the picture
  under it keeps its ink everywhere else. The original keeps its marks and printed ink, so on
  hatched paper the copy goes under that. The backgrounds and settings don't change.
- **A sheet that's made afresh has the same spots** as the one that was built up as you drew, given
  the same marks and letter shapes. Print and a reload both make it afresh.

## What is only tested

Everything else is only tested, including all the code outside site/src/rules. The proofs say
nothing about speed.

- **The geometry** covers the shadows, which way a face leans and which side of it is seen, each
  mark's shape and place, and which spots are in line with it. A separate ray caster checks it on
  generated settings, and checks that a name that isn't a copy stays on the printed side. It also
  checks that each listed face has spots that both seats see, on all 2,040 level and upright
  settings and on generated others.
- **The printed pages** are measured, folded by those measurements alone, and looked at from both
  seats on nine setups, apart from points at the very edge of a color. Other tests check the fold
  lines, stand, prop, names and words, and that each guest takes one page of A4 or Letter.
- **Finding a picture's name** is only tested, as are a copy's size and how it looks for other
  guests or settings. Generated runs of drawing, erasing and copying are compared with a slow model.
- **Earlier versions' saves** are compared with their old sheets, spot for spot, on eight fans.
- **The page itself** is tested by working its controls and reading back its words and pixels. That
  covers the pointer and the nib, lettering, the hatching, the notices and messages, the sliders,
  guests, Undo and saving. No test kills the browser.

## Limits

Stet's pages are experimental, and this one has only been tried in Chromium.

**On paper**
- Nobody has yet folded a printout. The paper is taken to have no thickness, and its faces to stay
  flat.
- Each eye is taken to be far enough away for its lines of sight to be parallel, and a face that's
  all but edge on counts as unseen. Someone who sits very close, or whose eye isn't at the height
  that was set, will see some of the other picture and of the white valleys.
- The valleys lean back a little, so gluing them flat tips the fan forward by about 4° at 18 pleats,
  and leaves about 1% of a picture blank. The prop doesn't make up for that.

**Drawing and copying**
- After a copy or a change of settings, a mark near the rim can miss the paper. A partly erased mark
  can show slivers then, or for another guest. Nothing warns of either.
- A mark that an earlier version left wholly under erasing stays in the design, so that its sheet is
  the same. Going over it with the Eraser again removes it.
- Copy only adds to the other picture. To replace that picture, press Clear first.
- The first touch on a view draws, even if a pen follows.

**Names**
- A name is always centered, and only moves up and down.
- With a level eye and no lean, a name is never adjusted, so that old sheets stay as they were. On a
  few wide fans with few pleats, a corner of it can then miss the paper.
- A copied name is fitted for the eye that it was first placed for, so that the two always match.
- Curly quotes, which some phones type, don't keep a name whole.

**Speed and size**
- Opening the page, or changing the fan or the guest, carries every mark again. That takes about two
  seconds for 200 long strokes, or for 50 with *Repeat*. Copies count too, and erasing between
  copies costs about what drawing does.
- Lifting the Eraser takes up to a third of a second on 200 long strokes, and about half a second if
  it rubs them all out.
- A heavy design with many guests can take a minute to get ready for printing.
- If a different mark is wholly rubbed out before every copy back and forth, and each is left in the
  other picture, the design grows by half or more each time. With 18 dots, twelve rounds saved 1 MB,
  sixteen saved 5 MB, and the eighteenth wasn't saved. Rubbing the mark out of both pictures avoids
  that.

## Working on the code

    stet test --scripts   # needs Chromium, and takes about ten minutes
    stet prove

| In site/src | What's there |
|-|-|
| rules/ | The fan, what each seat sees, and the ink, with no vars or views. Start at spot.stet, strip.stet and sheet.stet, and go on to design.stet, work.stet and gesture.stet. |
| rules/overlay.stet | How a copy is kept. copying.stet makes one. |
| rules/rubbed_out.stet | What "wholly rubbed out" means. rubbing.stet finds those marks. |
| rules/proofs/ | The lemmas, and in promises.stet the proved rules that span several functions. |
| draw/ | The painting of the faces, the folded fan and the printed page. png.tests, reading.tests and folding.tests decode a page, measure it and fold it. |
| studio.stet, guests.stet | The state and its history, which use saving.stet and copy_message.stet. |
| views/, app.stet | The page itself. |
| testing/ | What the page tests share, to open the page, draw on it and read it back. |

Each file's tests are beside it. The page tests of Copy and the Eraser are in copying.tests and
erasing.tests, and test/printed_words.mjs reads the words on the built site's pages.

The page uses Stet's look, icons, dialog, toasts, tooltips, shortcuts, MultiSelect and extra/undo.
It leaves out extra/zoomable and extra/gestures, since a drag on a view has to draw, and the
turntable has only one angle to follow. It leaves out extra/panes, since each view has a fixed
shape.
