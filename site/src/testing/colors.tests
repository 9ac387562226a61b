// The inks as the tests expect to see them.
import test_tabs { TestColor }
import ../draw/png { Color }
import ../rules/ink { Ink }

// These are written out, so that they check the page's own table.
pub const white: Color = (255, 255, 255)
pub const blush: Color = (251, 220, 208)
pub const copper: Color = (185, 101, 44)
pub const gold: Color = (233, 180, 58)
pub const berry: Color = (168, 31, 77)
pub const teal: Color = (11, 107, 104)

// The ink that a pixel of the screen is closest to, in any light, or "nothing" where the canvas is
// clear.
pub fn ink_name(color: TestColor) -> Text {
  if color.a < 128 { return "nothing" }
  nearest =
    Ink.all.min_by(ink => [0, 8, 16, 24, 32].map(shade => mismatch(ink, shade, color)).min() else 0)
  nearest?.name else panic("there are inks")
}

// The same for a pixel of a printed page.
pub fn printed_ink_name(color: Color) -> Text { ink_name(as_pixel(color)) }

pub fn as_pixel(color: Color) -> TestColor {
  TestColor { r: color.0, g: color.1, b: color.2, a: 255 }
}

fn mismatch(ink: Ink, shade_percent: Int, color: TestColor) -> Int {
  hex = "{ink.color}"
  [(1, color.r, 30), (3, color.g, 20), (5, color.b, 40)].sum(((at, seen, shade)) => {
    channel = hex[at..at + 2].parse_digits(16) else panic("a color is in hex")
    (seen - (channel * (100 - shade_percent) + shade * shade_percent) / 100).pow(2)
  })
}
