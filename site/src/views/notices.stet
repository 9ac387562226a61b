// What the page says about paper that both seats see.
import ../rules/seat { Seat }
import ../rules/wording { area_of, faces_of }
import ../studio

pub view SharedNotice() {
  live shared = studio.settled_sheet.value.shared()

  <p class="panel legend">
    if @shared.faces.is_empty() {
      "No face is seen from both seats, so the two pictures can’t meet."
    } else {
      <span class="key shared"></span>
      <span>
        <strong>"Both seats see the hatched paper, on {faces_of(@shared)}."</strong>
        " Ink there shows in both pictures, and a new stroke goes under the other seat’s."
      </span>
    }
  </p>
}

// This is worked out from the sheet, so it stays up for as long as any ink is covered, whether a
// stroke, another guest's name or a change to the fan was the cause.
pub view CoveredNotice(seat: Seat) {
  live covered = studio.settled_sheet.value.covered(seat)

  <div class="covered" role="status">
    if not @covered.faces.is_empty() {
      <span class="key overlap"></span>
      <p>
        "{area_of(@covered)} of this picture is under the {seat.other().name} one’s ink, on "
        "{faces_of(@covered)}."
      </p>
      <button
        class="small"
        aria-label="Bring the {seat.name} picture to the front"
        on.click={studio.bring_forward(seat)}
      >
        "Bring to front"
      </button>
    }
  </div>
}
