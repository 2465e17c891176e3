// Each ceremony's program: what's said on stage, and how much noise each part covers.
part awards, wedding, funeral

import ./seating { Dignitary }

// The game counts all of its time in beats.
pub const beat_length = 100ms
pub const beats_per_second = 10
const beats_per_line = 40

// A line is spoken during its first beats, and hangs in the air for the rest.
const beats_to_speak = 20

// `daring` multiplies the points that are earned during such a part.
pub table Kind | daring: Int {
  applause     | 1
  music        | 1
  speech       | 2
  silence      | 4
}

pub data Line { text: Text, is_gaffe: Bool = false }
pub data Part { kind: Kind, title: Text, cover: Size, lines: List<Line> }

fn line(text: Str) -> Line { Line { text } }

fn gaffe(text: Str) -> Line { Line { text, is_gaffe: true } }

// These are in the order of the tour.
pub table Ceremony | title: Str                                   | occasion: Str {
  awards           | "The 94th Awards for Excellence in Drainage" | "award ceremony"
  wedding          | "Gerald's Wedding"                           | "wedding"
  funeral          | "The President's Funeral"                    | "funeral"
}

// They attend only on tour.
pub fn Ceremony.dignitaries(self) -> List<Dignitary> {
  match self {
    :awards => [Dignitary { name: "Mayor", row: 1, place: 7 }]
    :wedding => [
      Dignitary { name: "Vicar", row: 1, place: 3 },
      Dignitary { name: "Aunt", row: 5, place: 8 },
    ]
    :funeral => [
      Dignitary { name: "Widow", row: 1, place: 5 },
      Dignitary { name: "Judge", row: 3, place: 10 },
      Dignitary { name: "Duke", row: 5, place: 2 },
    ]
  }
}

// The programs are in the order of Ceremony's cases.
const programs: List<List<Part>> = [awards_program, wedding_program, funeral_program]

// Each line of each program, with the position of its part.
const scripts: List<List<(Int, Line)>> = programs.map(parts => flatten(parts))

// A time since the start of a ceremony.
pub type Beat = Size

fn flatten(parts: [Part]) -> List<(Int, Line)> {
  var lines = List<(Int, Line)>()
  for index, part in parts {
    for spoken in part.lines { lines.push((index, spoken)) }
  }

  lines
}

pub fn Ceremony.total_beats(self) -> Size { scripts[Int(self)].size * beats_per_line }

pub fn Ceremony.part_at(self, beat: Beat) -> read Part {
  programs[Int(self)][scripts[Int(self)][beat / beats_per_line].0]
}

fn Ceremony.line_at(self, beat: Beat) -> read Line { scripts[Int(self)][beat / beats_per_line].1 }

// Walks through the program without the script's help, to see that `part_at` finds each beat's
// part.
fn Ceremony.finds_every_part(self) -> Bool {
  var beat = 0
  for part in programs[Int(self)] {
    for _ in 0..part.lines.size * beats_per_line {
      if @part_at(beat) != part { return false }
      beat += 1
    }
  }

  beat == @total_beats()
}

const is_every_part_found = Ceremony.all.all(ceremony => ceremony.finds_every_part())

pub proof fn parts_follow_the_program() { claim is_every_part_found }

// As much of the current line as has been spoken.
pub fn Ceremony.words_at(self, beat: Beat) -> Text {
  text = @line_at(beat).text
  text.first_bytes(text.size * (beat % beats_per_line + 1) / beats_to_speak)
}

// True while a gaffe hangs in the air.
pub fn Ceremony.is_funny(self, beat: Beat) -> Bool {
  @line_at(beat).is_gaffe and beat % beats_per_line >= beats_to_speak
}

// Minutes and seconds, such as 1:05.
pub fn clock(beats: Size) -> Text {
  seconds = beats / beats_per_second
  "{seconds / 60}:{(seconds % 60).zero_pad(2)}"
}
