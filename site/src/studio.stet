// The design that's being worked on.
import ./draw/stencils { stencil_of }
import ./rules/sample { sample }

pub var design = sample()
pub var sheet = sample().sheet(stencil_of("Amelia"))
