// Finds the marks that an eraser has wholly rubbed out.
import ./design { Design }
import ./lettering { Stencil }
import ./mark { Mark }
import ./overlay { Overlay }
import ./sheet { Sheet }

// `eraser` is the design's last step. The search goes from there back to the first. Its paper starts
// covered in ink, and each eraser is drawn on it in turn, so the ink shows where an earlier mark is
// spared. A mark stops being a suspect as soon as any of it is.
pub fn rubbed_out_by(eraser: Mark, design: Design, name: Stencil) -> List<Mark> {
  var suspects = design.inked_marks(eraser.seat)
  var paper = Sheet(design.setup)
  paper.flood(eraser.seat, :white)
  var stroke = copy paper
  eraser.draw_on(edit stroke, name)

  for step in reverse design.steps {
    if suspects.is_empty() { break }
    if step.value.seat() != eraser.seat { continue }
    match step.value {
      :mark(mark) => look_at(mark, edit paper, name, edit suspects)
      :bring_forward(_) => continue
      :overlay(overlay) => look_through(overlay, paper, name, edit suspects)
    }
  }

  suspects.filter(mark => mark.meets(stroke, name, spot => not spot.has_ink_of(mark.seat)))
}

fn look_at(mark: Mark, edit paper: Sheet, name: Stencil, edit suspects: List<Mark>) {
  if mark.brush.tool == :eraser {
    mark.draw_on(edit paper, name)
  } else if suspects.has(mark) and mark.meets(paper, name, spot => spot.has_ink_of(mark.seat)) {
    suspects.retain(other => other != mark)
  }
}

// A film's ink is spared wherever any of the films that it's under would spare it.
fn look_through(overlay: Overlay, paper: Sheet, name: Stencil, edit suspects: List<Mark>) {
  if not overlay.has_any(mark => suspects.has(mark)) { return }

  var papers = List.filled(overlay.films.size, Sheet(paper.setup))
  papers[papers.size - 1] = paper
  for i, film in reverse overlay.films {
    var own = copy papers[i]
    for mark in reverse film.marks { look_at(mark, edit own, name, edit suspects) }
    for index in film.under { papers[index].lay_over(overlay.seat, own) }
  }
}
