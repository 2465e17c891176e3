// The styles that all of the screens share.
import extra/tui { Color, Style }
import ./ceremony { Kind }

pub const plain = Style {}
pub const strong = Style { bold: true }
pub const faint = Style { dim: true }
pub const merry = Style { color: :yellow, bold: true }
pub const loud = Style { color: :magenta, bold: true }
pub const soft = Style { color: :cyan }
pub const safe = Style { color: :green }
pub const danger = Style { color: :red, bold: true }

pub table color_of(kind: Kind) -> Color {
  :applause => :green
  :music    => :cyan
  :speech   => :yellow
  :silence  => :red
}
