# Two Pictures, One Fan

A web page for making folded paper peacocks that show one picture from the left and another from
the right, such as a guest's name and a tail of feathers. You draw on the fan as each seat sees it,
and print one striped sheet that folds into both.

It's written in Stet, whose pages are experimental. It has only been tried in Chromium.

    stet run --watch    # serves it at http://127.0.0.1:8080, and needs Node 22.15 or later
    stet test --scripts # the page tests and the script need Chromium
    stet prove

## Using it

- **Draw** on either view with the Brush, Feather, Name or Eraser (B, F, N, E). *Repeat* makes each
  mark all round the fan. Escape or Undo drops a stroke that's under way, and Undo goes back 50
  steps.
- **A mark that's wholly rubbed out is gone for good,** for every guest, at any settings and in
  later copies. That's a stroke, feather, name or copy that the Eraser has just gone over, and that
  has no ink left on the paper for the guest and settings shown. It may have taken several strokes,
  and undoing the last brings it back. A mark that has ink left stays, even if other ink covers
  that. So does one that had no ink to erase, such as a name while there are no guests. Exactly
  equal marks in one picture, such as two copies of the same one, count as one mark. A picture whose
  name is gone has no name, for Copy, the Guests panel and Print.
- **With a keyboard,** Tab to a view. The arrows move its nib, faster with Shift, and Space or Enter
  puts the tool down and lifts it.
- **Copy** gives the other picture a copy of this one's strokes, feathers, name and erasing, in
  their order. Each is at the same place on the fan, isn't mirrored, and is drawn for the other
  seat's eye, on that seat's own faces if the original kept to its own. The backgrounds stay as they
  are, and it's one step to undo. From then on the copies belong to the other picture, and don't
  follow the originals.
- **If the other picture has marks already,** the copy goes on top of them, and a message says so.
  They show through the gaps that were erased in the copy. If both pictures have a name, the copied
  name takes the place of the other, and the message says that too. It goes early if the copy is
  undone, or another tab changes the design. *Bring to front* isn't a mark, and isn't copied.
- **Hatched paper** is seen from both seats, so ink there shows in both pictures. *Own faces only*
  keeps a mark to the faces that lean toward its seat. If both seats use it, their inks never meet.
- **Turn and close** the fan in the third view. That never changes the design. Between the seats,
  the eye's height passes evenly from one seat's to the other's, and beyond them it's the nearer's.
- **Set each seat's height,** which is its eye's angle above the table, from 0° to 45°. *Seats* is
  the angle round from the front, measured on the table. *Lean* tips the stand and fan back by up to
  40°.
- **Change** any setting, and both pictures are carried onto the new fan, with each mark in its
  place. That's one step to undo, and going back to the earlier settings gives the earlier sheet
  exactly.
- **On a touch screen,** a tap or a sideways drag sets a slider. A touch that scrolls the page
  leaves it as it was.
- **Add guests,** and each gets the same design with their own name in it. A picture has one name,
  so placing it again moves it. Two guests with the same name share a sheet, so print that twice.
  Undo covers just the design, so it doesn't bring back a guest who was removed.
- **Commas separate guests,** and so do semicolons. Straight double quotes round a whole name keep
  it whole, as in `"King, Jr."`. They aren't part of the name, and only show in the field while it's
  typed or corrected. Quotes inside a name stay. A name that an earlier version saved with quotes
  round it keeps them until it's changed, or removed and added again.
- **Print** a page for each guest, with the sheet, its fold lines, a stand and instructions. If the
  peacock leans, the page also has a prop, which holds the stand at that lean and reaches back along
  the table at least as far as under the point 80 mm up the leaning stand.

A name keeps its place on the fan as the heights and the lean change, so it tilts with the fan. It's
made smaller, and moved toward the middle, only if a steep look would lose some of it past the rim
or through the hole. With a level eye and no lean it's never adjusted, so that old sheets stay as
they were, and on a few wide fans with few pleats a corner of it can miss the paper.

A first visit opens the sample with Seats at 55°, both heights at 25° and Lean at 30°. A design that
was saved before there were heights opens with them and Lean at 0°, and keeps its sheet. A saved
design with any setting beyond its limits isn't opened.

The design and the guests are saved in the browser, where they outlast a crash, and nothing is sent
anywhere. Opening the page, or changing the fan or the guest, carries every mark again, which takes
about two seconds for 200 long strokes, or for 50 with *Repeat*. Copies count too, so clear a
picture before copying a newer version of the same drawing into it. Erasing between copies costs
about what drawing does. Lifting the Eraser takes up to a third of a second on 200 long strokes, and
about half a second if it rubs them all out.

## Limits

- Copy adds to the other picture, and doesn't warn when part of a copy misses the paper. To replace
  the picture, press Clear first.
- A copied name is fitted for the eye that it was first placed for, so that the two always match.
- A name is always centered, and only moves up and down.
- The first touch on a view draws, even if a pen follows.
- A heavy design with many guests can take a minute to get ready for printing.
- A partly erased mark can show slivers from a new angle, or for another guest.
- A mark that an earlier version left wholly under erasing is still in the design, so that its sheet
  stays as it was. Going over it with the Eraser again removes it.
- If a different mark is wholly rubbed out before every copy back and forth, and each is left in the
  other picture, the design grows by half or more each time. With 18 dots, twelve rounds saved 1 MB,
  sixteen saved 5 MB, and the eighteenth wasn't saved. Rubbing the mark out of both pictures avoids
  that.
- Curly quotes, which some phones type, don't keep a guest's name whole.

## The rules, and how they're checked

The paper is a grid of *spots*, each 0.1 mm square. A spot has a layer for each seat, which is
hidden, bare or inked. Every view, and the printed page, is drawn from those spots.

**Ink lands only on the first face that's seen.**
- Proved: a spot can hold a seat's ink only if it's on a face's printed side and outside every
  shadow that the other faces cast on it. Those shadows are always the ones worked out for that
  face, on the sheet's own fan and from its own seats.
- Proved: a mark inks or erases every such spot that's in line with it, and changes no other. With
  *Own faces only*, it inks just those on the faces that lean toward its seat. A background is never
  printed on paper that no seat sees.
- Only tested: the geometry, which all the proofs here take as given. That's the shadows, which way
  a face leans, which side of it a seat sees, the shape of a line, a feather or a name, and which
  spots are in line with a shape. A separate ray caster checks the shadows, the lines and the order
  in which faces are painted, on generated fans, heights and leans. It also checks that a name
  that isn't a copy stays on the printed side.

**Folds alternate strictly between ridge and valley.**
- Proved: the list of folds alternates, for every number of pleats.
- Only tested: that the folded fan bends as the list says without stretching its paper, and that the
  printed lines follow the list.

**Faces that both seats see are pointed out.**
- Proved: a face is in the list of shared faces just when each seat sees some spot of it, by the
  shadows above. The two needn't see the same spot.
- Only tested: the list is the one that the ray caster finds, and each face in it has spots that
  both seats see. That's tried on all 2,040 settings with level eyes and no lean, and on generated
  ones with heights and a lean. The hatching is read from the screen on five setups and over every
  ink, and the sentence that names the faces is read back for generated lists.

**A stroke in one view never silently replaces the other's.** Where both seats ink a spot, the first
ink stays in front and the other is kept under it. The overlap is hatched in pink, and a notice
gives its size and its faces until it's gone. *Bring to front* swaps the two.
- Proved: from the press to the release, with any tool and along any path, a gesture never changes
  the other seat's ink, and every spot that was printed in that ink still is. That includes moving a
  name, which carries the other marks again.
- Proved: *Bring to front* loses neither seat's ink, and leaves none of its own seat's underneath.
  Clearing a picture takes off all of that seat's ink, and keeps the other's marks, background and
  printed ink. A background never hides a stroke.
- Proved: the list for the notice has just the faces where a seat's ink is under the other's, and
  its size is the exact number of those spots.
- Only tested: the notice itself, with its rounding to mm², and that it also appears when a change
  of fan, of height or of guest makes two marks meet.

A background isn't a stroke, so on shared paper either seat's ink covers it without a notice.

**A finished stroke is kept, unless it missed the fan.**
- Proved: the rule that drops a mark only drops one that would change no guest's sheet on this fan.
- Only tested: that a mark beside the fan is dropped, and that a stroke goes on through any other
  change to the design or the guest. A touch that the browser cancels leaves nothing.

**A mark that's wholly rubbed out never prints again, and erasing drops no other.**
- Proved: when the Eraser is lifted, the design loses just those marks that it went over and that
  have no ink left, for the guest and settings shown. That includes the marks inside a copy. Since
  sheets and copies are made from the design's marks alone, a mark that's gone is in none of them.
- Proved: dropping them changes no spot of the sheet that's shown, and none of the other picture's
  steps.
- Only tested: what the Guests panel, Copy and Print then say, and that Undo brings the mark back.
  Generated runs of drawing, erasing and copying are compared with a slow model, from two angles.

**Changing the settings loses nothing.**
- Proved: after a change of any setting, the design has just the marks that it had, and going back
  to the earlier settings gives the earlier sheet, spot for spot.
- Only tested: that a mark stays in its place on the fan, and that a design from before there were
  heights gives the sheet that it did then. That's compared spot for spot on six fans, and on two
  for a copy that an earlier version saved.

**A copied mark is at the same place on the fan as its original,** at any settings, on the screen
and in print.
- Proved: the other picture gets the ink that you'd get by making the same marks from its seat, in
  the same order, on bare paper. Everywhere else it keeps its own ink, apart from a name that's
  replaced. On hatched paper, a copy goes under any printed ink of the picture that it came from.
- Only tested: that those places look the same from both seats. A name's corners are compared on
  generated settings, and two dots, a line and three guests' names are read from the screen. The
  dots and the names are also read from folded pages.

**Copying takes nothing away silently.**
- Proved: the picture that's copied keeps all its marks and all its printed ink, and the backgrounds
  and settings stay as they are. Copied ink can cover the other picture's, but that picture loses
  no ink in any other way, whatever was erased in the copy. The exception is a name that's replaced.
- Only tested: finding a picture's name, and taking it out of an earlier copy. So are the message,
  when the button is disabled, and that one Undo puts both pictures back exactly. Generated runs of
  drawing and copying are compared with a slow model. It's also only tested that a copy's size is in
  proportion to the marks that were made.

The rules for the settings and for Copy have two gaps:
- The proofs keep the marks, and not how they look from a new angle. After a copy or a change of
  settings, a mark near the rim can miss the paper, and a partly erased one can show slivers between
  the eraser's passes. Nothing warns of either.
- What Copy does to the ink is proved for the guest and the settings at the moment of copying. The
  other guests' pages are only tested, and so are other settings.

**What's printed is what was drawn.**
- Proved: a sheet that's made afresh from the same marks and letter shapes has the same spots as the
  one that was built up as you drew. Print and a reload both make the sheet afresh.
- Only tested: painting those spots, on the screen and on the page. The tests download the Print
  dialog's PNGs and measure their fold lines, cut lines and stand. They fold each page by those
  measurements alone, tip it by the lean that was set, and look at it from both seats:
  - On nine setups, three of them with raised eyes, thousands of points have the color that was
    drawn, or are blank if hidden. Points at the very edge of a stroke, a shadow or a line are left
    out.
  - On six fans, the lines take turns as the page's key says, and the stand has one for each valley.
  - On the default fan, each guest's page has their own name, and the sample's matches the screen.
- Only tested: the prop. Its angle and reach are measured on the PNG at four leans, and its shape
  and its room on the page are worked out for every lean.
- Only tested: the printed words and face numbers. On three setups, test/printed_words.mjs finds
  each one in the PNG, with nothing running into the words, and checks that three guests take three
  pages of A4 or Letter.

The proofs cover only site/src/rules, and say nothing of how long a step takes. How the page calls
the rules is only tested, by page tests that read pixels back. That covers turning a pointer's or
the nib's position into a place on the fan, choosing the guest, lettering, Undo and saving. It also
covers fitting the whole peacock in a view, the turning eye's height, and touches on the sliders.
The quotes in guests' names are only tested too. The limits on the settings are checked when a saved
design is read. No test kills the browser.

## What it assumes

Each eye is far enough away for its lines of sight to be parallel. A face which is all but edge on
counts as unseen. The paper has no thickness, and its faces stay flat. Someone who sits very close,
or whose eye isn't at the height that was set, will see some of the other picture and of the white
valleys. The valleys lean back a little, so gluing them flat to the stand tips the fan forward by
about 4° at 18 pleats, and leaves about 1% of a picture blank. The prop sets the stand's lean, and
doesn't make up for that. Nobody has yet folded a printout.

## The code

| In site/src | |
|-|-|
| rules/ | The fan, what each seat sees, and the ink. It has no vars or views. Start at spot.stet, strip.stet and sheet.stet. Copy is in copying.stet, overlay.stet and film.stet, and the Eraser's rule is in rubbing.stet. |
| rules/proofs/ | Lemmas that the proofs use |
| draw/ | Painting on a canvas: the faces, the folded fan, its stand and prop, and the printed page. For the tests, png.tests, reading.tests and folding.tests decode a printed page, measure it and fold it. |
| studio.stet, guests.stet | The state, with its history and saving |
| views/, app.stet | The page |

It uses Stet's look, icons, dialog, toasts, tooltips, shortcuts, MultiSelect and extra/undo. It
leaves out extra/zoomable and extra/gestures, since a drag on a view has to draw, and the turntable
has only one angle to follow. It leaves out extra/panes, since each view has a fixed shape.
