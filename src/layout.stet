// The size of a screen, and the ways to place text on one.
import extra/tui { Frame, Style }

// The smallest window.
pub const columns = 80
pub const rows = 24

pub fn put_centered(edit frame: Frame, row: Int, text: Str, style: Style) {
  frame.put((frame.columns - text.char_count()) / 2, row, text, style)
}

pub fn put_right(edit frame: Frame, row: Int, text: Str, style: Style) {
  frame.put(frame.columns - 1 - text.char_count(), row, text, style)
}
