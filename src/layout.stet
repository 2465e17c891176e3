// The size of a screen, and the ways to place text on one.
import extra/tui { Frame, Style }

// The smallest window.
pub const columns = 80
pub const rows = 24

// Text keeps this many columns away from each side.
pub const margin = 1

pub fn inner_width(frame: Frame) -> Int { frame.columns - 2 * margin }

pub fn put_centered(edit frame: Frame, row: Int, text: Str, style: Style) {
  frame.put((frame.columns - text.char_count()) / 2, row, text, style)
}

pub fn put_right(edit frame: Frame, row: Int, text: Str, style: Style) {
  frame.put(frame.columns - margin - text.char_count(), row, text, style)
}
