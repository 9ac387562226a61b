import json
import ./film { Film }
import ./helpers { eye_of, first_hit }
import ./lettering { trace }
import ./mark { Brush }
import ./sample { sample }
import ./sheet { Extent }
import ./spot { Layer }

test "a design reads back as it was saved" (design: Design) {
  expect json.try_decode<Design>(json.encode(design)) == design
}

test "on shared paper, the backdrop is that of the seat that the face leans toward" (seat: Seat) {
  backdrops = Backdrops { left: :blush, right: :midnight }
  expect backdrops.color_of(Spot { left: :bare, right: :bare }, seat) == backdrops.of(seat)
}

test "the sample's two pictures don't get in each other's way" {
  sheet = sample().sheet(Stencil {})
  expect sheet.covered(:left) == Extent {} and sheet.covered(:right) == Extent {}
}

// The sample's name keeps to its own faces, so it would have gaps if its seat saw any others there.
test "the left seat sees the sample's name whole, however long it is" {
  setup = sample().setup
  name = trace(each(15, 35, 90), 9, 10.0, (_, _) => true)
  for blot in name.arched(590.0, 8, setup, :left) {
    for corner in blot.corners {
      hit = first_hit(setup.fan(), eye_of(setup, :left), corner) else panic("it's on the fan")
      expect setup.fan().faces[hit.face].leans_toward == :left
    }
  }
}

test "removing one seat's name leaves every other mark" {
  var design = sample()
  design.remove(:right, :names)
  expect design == sample()
  design.remove(:left, :names)
  expect design.steps == sample().steps[..7] and not design.has_name()
}

test "a name is found inside an overlay, and removed from it alone" {
  (dot, name) = (
    Mark { seat: :right, brush: Brush {}, trail: [(0, 600)] },
    Mark { seat: :right, brush: Brush { tool: :name }, trail: [(0, 500)] },
  )
  var design = Design {
    steps: [
      Frozen.of(:overlay(Overlay { seat: :right, films: [Film { marks: [dot, name, dot] }] })),
    ],
  }

  design.remove(:left, :names)
  expect design.has_name()
  design.remove(:right, :names)
  expect design.steps
    == [Frozen.of(:overlay(Overlay { seat: :right, films: [Film { marks: [dot, dot] }] }))]
  expect not design.has_name()
}

fn can_open(overlay: Str) -> Bool {
  json.try_decode<Design>("\{\"steps\":[\{\"overlay\":\{\"seat\":\"left\",{overlay}}}]}")
    is not none
}

test "a saved overlay with a mark of the other seat's is refused" (seat: Seat) {
  marks = "\"marks\":[\{\"seat\":\"{seat.name}\",\"brush\":\{},\"trail\":[[0,600]]}]"
  expect can_open(marks) == (seat == :left)
  expect can_open("\"stet_version\":2,\"films\":[\{{marks}}]") == (seat == :left)
}

test "a saved overlay is refused if it has no film, or one that's over itself or a later one" {
  expect [`{},{"under":[0]}`, "", `{},{"under":[1]}`, `{"under":[1]},{}`].map(films => {
    can_open("\"stet_version\":2,\"films\":[{films}]")
  }) == [true, false, false, false]
}

// Every tool from both seats, with marks that cross each other and run off the rim.
const old_steps: List<Text> = [
  `{"mark":{"seat":"left","brush":{"ink":"teal","scale":7},"trail":[[-950,90],[10,640],[930,210]]}}`,
  `{"mark":{"seat":"right","brush":{"tool":"feather","scale":6,"repeats":true},"trail":[[90,720]]}}`,
  `{"mark":{"seat":"left","brush":{"tool":"name","ink":"berry","scale":9},"trail":[[40,590]]}}`,
  `{"mark":{"seat":"right","brush":{"tool":"name","ink":"sky","scale":3},"trail":[[0,300]]}}`,
  `{"bring_forward":"right"}`,
  `{"mark":{"seat":"right","brush":{"tool":"eraser"},"trail":[[0,900],[0,0],[-700,300]]}}`,
  `{"mark":{"seat":"left","brush":{"repeats":true,"own_faces_only":true},"trail":[[0,400]]}}`,
]

// A number that changes if any spot of the sheet does. Who's in front only counts where both seats
// have ink.
fn fingerprint(sheet: Sheet) -> Int {
  var sum = 0
  for strip in sheet.strips {
    for row in strip.rows {
      var before = -1
      for run in row.value.runs {
        (left, right) = (number_of(run.spot.left), number_of(run.spot.right))
        number = (left * 12 + right) * 2
          + if min(left, right) >= 2 { Int(run.spot.front) } else { 0 }
        if number != before { sum = (sum * 31 + run.from * 288 + number) % 999_999_937 }
        before = number
      }
    }
  }

  sum
}

fn number_of(layer: Layer) -> Int {
  match layer {
    :hidden => 0
    :bare => 1
    :inked(ink) => 2 + Int(ink)
  }
}

// These are the sheets of the last version that had no heights and no lean.
test "a design that was saved before there were heights keeps its sheet, spot for spot" {
  set_time_limit(120s)
  name = trace(40, 8, 10.0, (column, row) => (column + row) % 3 > 0)
  fans = [(18, 150, 45), (8, 110, 60), (8, 180, 25), (13, 135, 35), (24, 110, 55), (23, 180, 60)]
  fingerprints = fans.map(((pleats, spread, seat_angle)) => {
    setup = "\{\"pleats\":{pleats},\"spread\":{spread},\"seat_angle\":{seat_angle}}"
    design = json.try_decode<Design>("\{\"setup\":{setup},\"steps\":[{old_steps.join(",")}]}")
      else panic("an old design can be read")
    fingerprint(design.sheet(name))
  })

  expect fingerprints == [66548083, 790041325, 577975839, 375446736, 20105225, 337389349]
}

test "a saved height or lean beyond its limits is refused, as too many pleats are" {
  for (field, most) in [("left_height", 45), ("right_height", 45), ("lean", 40), ("pleats", 24)] {
    expect [-1, most, most + 1].map(value => {
      json.try_decode<Design>("\{\"setup\":\{\"{field}\":{value}}}") is not none
    }) == [false, true, false]
  }
}

// These are the sheets of the last version in which a copy was a plain list of marks.
test "a design that was saved with a copy in it keeps its sheet, spot for spot" {
  set_time_limit(120s)
  name = trace(40, 8, 10.0, (column, row) => (column + row) % 3 > 0)
  marks = [
    `{"seat":"right","brush":{"ink":"gold"},"trail":[[-600,500],[600,500]],"first_seat":"left"}`,
    `{"seat":"right","brush":{"tool":"name"},"trail":[[0,590]],"first_seat":"left"}`,
    `{"seat":"right","brush":{"tool":"eraser"},"trail":[[90,900],[90,0]],"first_seat":"right"}`,
  ]

  overlay = "\{\"overlay\":\{\"seat\":\"right\",\"marks\":[{marks.join(",")}]}}"
  fingerprints = [`{}`, `{"pleats":9,"seat_angle":30,"left_height":40,"lean":10}`].map(setup => {
    steps = (old_steps + [overlay]).join(",")
    design = json.decode<Design>("\{\"setup\":{setup},\"steps\":[{steps}]}")
    fingerprint(design.sheet(name))
  })

  expect fingerprints == [833821282, 985310910]
}
