# Two Pictures, One Fan

A web page for making folded paper peacocks that show one picture from the left and another from
the right, such as a guest's name and a tail of feathers. You draw on the fan as each seat sees it,
and print one striped sheet that folds into both.

It's written in Stet, whose pages are experimental. It has only been tried in Chromium.

    stet run --watch    # serves it at http://127.0.0.1:8080, and needs Node 22.15 or later
    stet test           # the page tests need Chromium
    stet prove

## Using it

- **Draw** on either view with the Brush, Feather, Name or Eraser (B, F, N, E). Drawing needs a
  mouse, a pen or a finger. *Repeat* makes each mark all round the fan. Escape drops a stroke that's
  under way, and Undo goes back 50 steps.
- **Hatched paper** is seen from both seats, so ink there shows in both pictures. *Own faces only*
  keeps a mark to the faces that lean toward its seat.
- **Turn and close** the fan in the third view. That never changes the design.
- **Change** the pleats, the spread or the seats, and both pictures are carried onto the new fan.
- **Add guests,** and each gets the same design with their own name in it. A picture has one name,
  so placing it again moves it. Two guests with the same name share a sheet, so print that twice.
- **Print** a page for each guest, with the sheet, its fold lines, a stand and instructions.

The design and the guests are saved in the browser, and nothing is sent anywhere. Opening the page,
or changing the fan or the guest, carries every mark again, which takes about two seconds for 200
long strokes.

## The rules, and how they're checked

The paper is a grid of *spots*, each 0.1 mm square. A spot has a layer for each seat, which is
hidden, bare or inked. Every view, and the printed page, is drawn from those spots.

**Ink lands only on the first face that's seen.**
- Proved: a spot can hold a seat's ink only if it's on a face's printed side and outside every
  shadow that the other faces cast on it from that seat. A stroke inks exactly the visible spots
  among those that it's given, and a background is never printed on paper that no seat sees.
- Only tested: working out the shadows, and which spots a stroke is in line with. Both use floating
  point, and are compared with a separate ray caster on generated fans.

**Folds alternate strictly between ridge and valley.**
- Proved: the list of folds alternates, for every number of pleats.
- Only tested: that the folded fan bends as the list says without stretching its paper, and that the
  printed lines follow the list.

**Faces that both seats see are pointed out.**
- Proved: a face is in the list of shared faces just when it has a spot that both seats see.
- Only tested: the sentence that names them, and the hatching.

**A stroke in one view never silently replaces the other's.** Where both seats ink a spot, the first
ink stays in front and the other is kept under it. The overlap is hatched in pink, and a notice gives
its size and its faces until it's gone. *Bring to front* swaps the two.
- Proved: drawing or erasing never changes the other seat's layer, and every spot that was printed in
  the other seat's ink still is. A face is in the list for the notice whenever a seat's ink on it
  isn't what's printed. A background never hides a stroke. Clearing one picture keeps all the other's
  marks and its background.
- Only tested: the notice itself and its area, and that it also appears when a change of fan or of
  guest makes two marks meet.

A background isn't a stroke, so on shared paper either seat's ink covers it without a notice.

The proofs are about calls that return. Undo, saving, gestures, lettering and printing are only
tested, by page tests that read pixels back.

## What it assumes

Each eye is level with the fan, and far enough away for its lines of sight to be parallel. The paper
has no thickness, and its faces stay flat. Someone who sits very close, or looks down on the fan,
will see a little of the other picture and of the white valleys. Nobody has yet folded a printout.

## The code

| In site/src | |
|-|-|
| rules/ | The fan, what each seat sees, and the ink. It has no vars or views. Start at spot.stet, strip.stet and sheet.stet. |
| draw/ | Painting on a canvas: the faces, the folded fan, its stand and the printed page |
| studio.stet, guests.stet | The state, with its history and saving |
| views/, app.stet | The page |

It uses Stet's look, icons, dialog, toasts, tooltips, shortcuts, MultiSelect and extra/undo. It
leaves out extra/zoomable and extra/gestures, since a drag on a view has to draw, and the turntable
has only one angle to follow. It leaves out extra/panes, since each view has a fixed shape.
