// The colors, which mean the same in every part of the screen.
import extra/tui { Style }
import ./scene { Side }

pub const plain = Style {}
pub const strong = Style { bold: true }
pub const muted = Style { dim: true }
pub const accent = Style { color: :yellow, bold: true }
pub const weak = Style { color: :red, bold: true }
pub const picked = Style { color: :green, bold: true }

pub table of_side(side: Side) -> Style {
  :kept     => Style { color: :cyan }
  :absorbed => Style { color: :magenta }
  :neither  => plain
}
