// The styles of what's drawn.
import math { tau }
import extra/tui { Color, Style }

pub const muted = Style { dim: true }
pub const strong = Style { bold: true }
pub const fitted_curve = Style { color: :red, bold: true }

// Red is left for the fitted curve. The first five work on any color terminal.
const first_colors: [Color] = [
  :cyan,
  :yellow,
  :magenta,
  :green,
  :blue,
  :numbered(208),
  :numbered(141),
  :numbered(154),
]

// Each turn by this angle lands in the widest gap that earlier turns have left.
const golden_angle = 2.399963229728653

pub fn of_peak(number: Int) -> Style {
  if first_colors.get(number - 1) is some(color) { return Style { color } }
  hue = F64(number) * golden_angle
  Style { color: :rgb(channel(hue), channel(hue + tau / 3.0), channel(hue - tau / 3.0)) }
}

fn channel(angle: F64) -> u8 { u8((160.0 + 90.0 * angle.cos()).to_int_clamped(0, 255)) }

test "each peak has a color of its own" {
  styles = [fitted_curve] + List.filled_by(100, index => of_peak(index + 1))
  expect styles.all(style => styles.count(other => other.color == style.color) == 1)
}
