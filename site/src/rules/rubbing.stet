// Finds the marks that an eraser has wholly rubbed out.
import ./design {
  Design, Step, has_mark, only_those_marks_go, other_steps_stay, steps_of, removing_is_harmless,
  spot_after, steps_keep_sight, without,
}
import ./film { Film, films_have_their_inks, ink_left_by, inks_of, same_inks_pile_alike, top_ink }
import ./ink { Ink }
import ./lettering { Stencil }
import ./mark { Mark, MarkSet }
import ./overlay { Overlay }
import ./rubbed_out {
  is_erased_by, is_rubbed_out, is_spared, is_spared_among, is_spared_in, spares,
}
import ./seat { Seat }
import ./setup { Setup }
import ./sheet { Address, Sheet, blank_spot, is_on_paper }

part proofs/rubbing

spec fn is_inked(paper: Sheet, seat: Seat, at: Address) -> Bool {
  opaque
  paper.spot(at).has_ink_of(seat)
}

// `eraser` is the design's last step.
pub fn remove_rubbed_out(edit design: Design, eraser: Mark, name: Stencil) {
  require eraser.brush.tool == :eraser

  spec steps = (old design).steps
  spec setup = (old design).setup
  claim design.setup == setup and design.backdrops == old design.backdrops
  claim any marks: MarkSet { design.steps == without(steps, eraser.seat, marks) }
  claim steps_of(design.steps, eraser.seat.other()) == steps_of(steps, eraser.seat.other())
  claim every mark: Mark {
    has_mark(design.steps, mark)
      == (has_mark(steps, mark) and not is_rubbed_out(mark, eraser, steps, setup, name))
  }

  claim every at: Address {
    if is_on_paper(setup, at) {
      spot_after(design.steps, setup, name, at) == spot_after(steps, setup, name, at)
    }
  }

  gone = MarkSet.these(rubbed_out_by(eraser, design, name))
  design.remove(eraser.seat, gone)
  proof other_steps_stay(steps, eraser.seat, gone)
  prove every mark: Mark {
    has_mark(design.steps, mark) == (has_mark(steps, mark) and not gone.has(mark))
  } by {
    only_those_marks_go(steps, eraser.seat, gone, mark)
  }

  prove every at: Address {
    if is_on_paper(setup, at) {
      spot_after(design.steps, setup, name, at) == spot_after(steps, setup, name, at)
    }
  } by {
    erased_marks_are_not_missed(steps, eraser.seat, gone, setup, name, at)
  }
}

// The search goes from the last step back to the first. Its paper starts covered in ink, and each
// eraser is drawn on it in turn, so the ink shows where an earlier mark is spared. A mark stops
// being a suspect as soon as any of it is.
fn rubbed_out_by(eraser: Mark, design: Design, name: Stencil) -> List<Mark> {
  require eraser.brush.tool == :eraser

  spec steps = design.steps
  spec setup = design.setup
  claim every mark: Mark {
    result.has(mark) == (has_mark(steps, mark) and is_rubbed_out(mark, eraser, steps, setup, name))
  }

  var suspects = design.inked_marks(eraser.seat)
  var paper = Sheet(design.setup)
  paper.flood(eraser.seat, :white)
  var stroke = copy paper
  eraser.draw_on(edit stroke, name)

  prove every mark: Mark, at: Address {
    if mark.seat == eraser.seat and mark.touches(setup, name, at) {
      is_inked(paper, mark.seat, at)
        and stroke.spot(at).has_ink_of(mark.seat) != eraser.touches(setup, name, at)
    }
  }

  spec all = suspects
  for i, step in reverse design.steps {
    invariant every mark in suspects {
      all.has(mark) and mark.seat == eraser.seat and mark.brush.tool != :eraser
    }

    invariant every mark in suspects, at: Address {
      if mark.touches(setup, name, at) {
        is_spared(mark, steps, setup, name, at)
          == (is_inked(paper, mark.seat, at) and is_spared(mark, steps[..i], setup, name, at))
      }
    }

    invariant every mark in all {
      suspects.has(mark) or any at: Address {
        mark.touches(setup, name, at) and is_spared(mark, steps, setup, name, at)
      }
    }

    if suspects.is_empty() { break }
    prove every mark in suspects, at: Address {
      is_spared(mark, steps[..i + 1], setup, name, at)
        == spares(step.value, mark, is_spared(mark, steps[..i], setup, name, at), setup, name, at)
    }

    if step.value.seat() != eraser.seat { continue }
    match step.value {
      :mark(mark) => look_at(mark, edit paper, name, edit suspects)
      :bring_forward(_) => continue
      :overlay(overlay) => look_through(overlay, paper, name, edit suspects)
    }
  }

  prove every mark in suspects, at: Address {
    not (mark.touches(setup, name, at) and is_spared(mark, steps, setup, name, at))
  }

  var gone = List<Mark>()
  for i, mark in suspects {
    invariant every other: Mark {
      gone.has(other)
        == (suspects[..i].has(other) and is_rubbed_out(other, eraser, steps, setup, name))
    }

    if mark.meets(stroke, name, spot => not spot.has_ink_of(mark.seat)) { gone.push(mark) }
  }

  gone
}

fn look_at(mark: Mark, edit paper: Sheet, name: Stencil, edit suspects: List<Mark>) {
  spec setup = (old paper).setup
  claim paper.setup == old paper.setup
  claim every at: Address {
    if is_on_paper(setup, at) {
      is_inked(paper, mark.seat, at)
        == (is_inked(old paper, mark.seat, at) and mark.touch_at(setup, name, 0, at) != :erase)
    }
  }

  claim every other: Mark {
    suspects.has(other)
      == ((old suspects).has(other)
        and not (other == mark and mark.brush.tool != :eraser and any at: Address {
          mark.touches(setup, name, at) and is_inked(old paper, mark.seat, at)
        }))
  }

  if mark.brush.tool == :eraser {
    mark.draw_on(edit paper, name)
  } else if suspects.has(mark) and mark.meets(paper, name, spot => spot.has_ink_of(mark.seat)) {
    suspects.retain(other => other != mark)
  }
}

fn look_over(
  marks: [Mark],
  seat: Seat,
  edit paper: Sheet,
  name: Stencil,
  edit suspects: List<Mark>,
) {
  require marks.all(mark => mark.seat == seat) and suspects.all(mark => mark.brush.tool != :eraser)

  spec setup = (old paper).setup
  claim paper.setup == old paper.setup
  claim every at: Address {
    if is_on_paper(setup, at) {
      is_inked(paper, seat, at)
        == (is_inked(old paper, seat, at) and not is_erased_by(marks, setup, name, at))
    }
  }

  claim every mark: Mark {
    suspects.has(mark)
      == ((old suspects).has(mark) and not any at: Address {
        mark.touches(setup, name, at)
          and is_inked(old paper, seat, at)
          and is_spared_among(mark, marks, setup, name, at)
      })
  }

  for i, later in reverse marks {
    invariant paper.setup == old paper.setup
    invariant every at: Address {
      if is_on_paper(setup, at) {
        is_inked(paper, seat, at)
          == (is_inked(old paper, seat, at) and not is_erased_by(marks[i..], setup, name, at))
      }
    }

    invariant every mark in suspects { (old suspects).has(mark) }
    invariant every mark in suspects, at: Address {
      if mark.touches(setup, name, at) {
        (is_inked(old paper, seat, at) and is_spared_among(mark, marks, setup, name, at))
          == (is_inked(paper, seat, at) and is_spared_among(mark, marks[..i], setup, name, at))
      }
    }

    invariant every mark in old suspects {
      suspects.has(mark) or any at: Address {
        mark.touches(setup, name, at)
          and is_inked(old paper, seat, at)
          and is_spared_among(mark, marks, setup, name, at)
      }
    }

    look_at(later, edit paper, name, edit suspects)
  }
}

// A film's ink is spared wherever any of the films that it's under would spare it.
fn look_through(overlay: Overlay, paper: Sheet, name: Stencil, edit suspects: List<Mark>) {
  require suspects.all(mark => mark.brush.tool != :eraser and mark.seat == overlay.seat)

  spec seat = overlay.seat
  spec films = overlay.films
  spec setup = paper.setup
  claim every mark: Mark {
    suspects.has(mark)
      == ((old suspects).has(mark) and not any at: Address {
        mark.touches(setup, name, at)
          and is_inked(paper, seat, at)
          and is_spared_in(mark, films, films.size - 1, setup, name, at)
      })
  }

  prove every mark: Mark, at: Address {
    if is_spared_in(mark, films, films.size - 1, setup, name, at) {
      films.any(film => film.marks.has(mark))
    }
  } by {
    spared_mark_is_there(mark, films, films.size - 1, setup, name, at)
  }

  if not overlay.has_any(:these(suspects)) { return }

  var papers = List.filled(overlay.films.size, Sheet(paper.setup))
  papers[papers.size - 1] = paper
  for i, film in reverse overlay.films {
    invariant papers.size == films.size and every each in papers { each.setup == setup }
    invariant every mark in suspects { (old suspects).has(mark) }
    invariant every mark in suspects, at: Address {
      if mark.touches(setup, name, at) {
        (is_inked(paper, seat, at) and is_spared_in(mark, films, films.size - 1, setup, name, at))
          == is_spared_on_any(mark, films, papers, i, setup, name, at)
      }
    }

    invariant every mark in old suspects {
      suspects.has(mark) or any at: Address {
        mark.touches(setup, name, at)
          and is_inked(paper, seat, at)
          and is_spared_in(mark, films, films.size - 1, setup, name, at)
      }
    }

    spec before = papers
    spec was_suspect = suspects
    var own = copy papers[i]
    look_over(film.marks, overlay.seat, edit own, name, edit suspects)
    lay_over_each(edit papers, film.under, overlay.seat, own)
    prove every mark in was_suspect, at: Address {
      if mark.touches(setup, name, at) {
        is_spared_on_any(mark, films, before, i + 1, setup, name, at)
          == ((is_inked(before[i], seat, at) and is_spared_among(mark, film.marks, setup, name, at))
            or is_spared_on_any(mark, films, papers, i, setup, name, at))
      }
    } by {
      search_goes_down(mark, films, before, papers, i, setup, name, at)
    }
  }
}

// Whether one of the first `count` films spares the mark at a spot where its paper has ink.
spec fn is_spared_on_any(
  mark: Mark,
  films: [Film],
  papers: [Sheet],
  count: Int,
  setup: Setup,
  name: Stencil,
  at: Address,
) -> Bool {
  opaque
  any j in 0..min(count, papers.size) {
    is_inked(papers[j], mark.seat, at) and is_spared_in(mark, films, j, setup, name, at)
  }
}

fn lay_over_each(edit papers: List<Sheet>, indexes: [Size], seat: Seat, top: Sheet) {
  require papers.all(paper => paper.setup == top.setup)
  claim papers.size == old papers.size and papers.all(paper => paper.setup == top.setup)
  claim every j in 0..papers.size, at: Address {
    if is_on_paper(top.setup, at) {
      is_inked(papers[j], seat, at)
        == (is_inked((old papers)[j], seat, at) or (indexes.has(j) and is_inked(top, seat, at)))
    }
  }

  for k, index in indexes {
    invariant papers.size == old papers.size and papers.all(paper => paper.setup == top.setup)
    invariant every j in 0..papers.size, at: Address {
      if is_on_paper(top.setup, at) {
        is_inked(papers[j], seat, at)
          == (is_inked((old papers)[j], seat, at)
            or (indexes[..k].has(j) and is_inked(top, seat, at)))
      }
    }

    papers[index].lay_over(seat, top)
  }
}
