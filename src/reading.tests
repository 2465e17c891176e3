// Reads a drawn screen back. The places are written out here, so that they can check the drawing
// code's.
import extra/tui { Frame }

// The line below the hall, which has the news, or else the ending.
pub fn news(screen: Str) -> Text { screen.lines()[22].trim() }

// A part of the closing screen, from one heading to the next, without the column at each side.
pub data Pane {
  heading: Text,
  offer: Text,  // what's at the heading's far end
  cells: List<List<Char>>,
  highlights: List<(Int, Int)>,  // the column and the line at which each begins
}

pub data Panes { map: Pane, close_up: Pane, caption: Pane }

pub fn panes(frame: Frame) -> Panes {
  text = frame.text()
  var found = List<Pane>()
  (lines, runs) = (text.lines(), frame.runs())
  for y, line in lines {
    if line.cut_text(" ┄") is (heading, some(rule)) {
      offer = rule.cut_text("┄ ").1 else ""
      found.push(Pane {
        heading: heading.trim(),
        offer: offer.trim_end(),
        cells: [],
        highlights: [],
      })

      continue
    }

    edit pane = found.last() else continue
    var x = -1
    for run in runs[y] {
      if run.style.reverse { pane.highlights.push((x, pane.cells.size)) }
      x += run.text.char_count()
    }

    cells = line.pad_end(frame.columns).char_list()
    expect cells[0] == ' ' and cells[frame.columns - 1] == ' '
    pane.cells.push(cells[1..frame.columns - 1])
  }

  [map, close_up, caption] = found else panic("the closing screen has three headings")
  expect map.heading.starts_with("The family tree") and close_up.heading.starts_with("Up close")
  expect map.highlights.size == 1 and close_up.highlights.size == 1
  expect lines[frame.rows - 4].starts_with(" {caption.heading} ┄")
  Panes { map, close_up, caption }
}

// How many cells have one of these characters.
pub fn Pane.count(self, marks: Str) -> Int {
  wanted = marks.char_list()
  @cells.sum(line => line.count(cell => wanted.has(cell)))
}

// Each run of letters, with its column and line.
pub fn Pane.words(self) -> List<(Int, Int, Text)> {
  var words = List<(Int, Int, Text)>()
  for y, line in @cells {
    var is_in_word = false
    for x, cell in line {
      is_letter = cell is 'A'..='Z' | 'a'..='z'
      if is_letter and not is_in_word { words.push((x, y, "")) }
      if is_letter { words[words.size - 1].2.push_char(cell) }
      is_in_word = is_letter
    }
  }

  words
}

pub fn Pane.names(self) -> List<Text> { @words().map(((_, _, name)) => name) }
