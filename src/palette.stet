// The size and the styles that all of the screens share.
import extra/tui { Color, Frame, Style }
import ./ceremony { Kind }

pub const columns = 80
pub const rows = 24

pub const plain = Style {}
pub const strong = Style { bold: true }
pub const faint = Style { dim: true }
pub const merry = Style { color: :yellow, bold: true }
pub const loud = Style { color: :magenta, bold: true }
pub const soft = Style { color: :cyan }
pub const safe = Style { color: :green }
pub const danger = Style { color: :red, bold: true }

pub table color_of(kind: Kind) -> Color {
  :applause => :green
  :music    => :cyan
  :speech   => :yellow
  :silence  => :red
}

pub fn put_centered(edit frame: Frame, row: Int, text: Str, style: Style) {
  frame.put((frame.columns - text.char_count()) / 2, row, text, style)
}

pub fn put_right(edit frame: Frame, row: Int, text: Str, style: Style) {
  frame.put(frame.columns - 1 - text.char_count(), row, text, style)
}
