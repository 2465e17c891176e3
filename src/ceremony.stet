// Each ceremony's program: what's said on stage, and how much noise each part covers.
part awards, wedding, funeral

import ./seating { Dignitary }

// The game counts all of its time in beats.
pub const beat_length = 100ms
pub const beats_per_second = 10
const beats_per_line = 40

// A line is spoken during its first beats, and hangs in the air for the rest.
const beats_to_speak = 20

// `daring` multiplies the points that are earned during such a part.
pub table Kind | daring: Int {
  applause     | 1
  music        | 1
  speech       | 2
  silence      | 4
}

pub data Line { text: Text, is_gaffe: Bool = false }
pub data Part { kind: Kind, title: Text, cover: Size, lines: List<Line> }

fn line(text: Str) -> Line { Line { text } }

fn gaffe(text: Str) -> Line { Line { text, is_gaffe: true } }

// A line, and the position in the program of the part that it belongs to.
data Cue { line: Line, part_index: Size }

// Each ceremony has one, in a file of its own.
pub type Program {
  pub readonly title: Text,
  pub readonly occasion: Text,                // as in "a very solemn wedding"
  pub readonly dignitaries: List<Dignitary>,  // They attend only on tour.
  parts: List<Part>,
  cues: List<Cue>,  // every line of every part, so that a beat's can be found without a search
}
  claim every cue in @cues { cue.part_index < @parts.size }

fn Program.new(
  title: Str,
  occasion: Str,
  take dignitaries: List<Dignitary>,
  take parts: List<Part>,
) -> Program {
  var cues = List<Cue>()
  for part_index, part in parts {
    for spoken in part.lines { cues.push(Cue { line: spoken, part_index }) }
  }

  Program { title, occasion, dignitaries, parts, cues }
}

// These are in the order of the tour.
pub table Ceremony | program: Program {
  awards           | awards_program
  wedding          | wedding_program
  funeral          | funeral_program
}

// A time since the start of a ceremony.
pub type Beat = Size

pub fn Ceremony.total_beats(self) -> Size { @program.cues.size * beats_per_line }

fn Ceremony.cue_at(self, beat: Beat) -> read Cue { @program.cues[beat / beats_per_line] }

pub fn Ceremony.part_at(self, beat: Beat) -> read Part { @program.parts[@cue_at(beat).part_index] }

// Walks through the program without the cues' help, to see that `part_at` finds each beat's
// part.
fn Ceremony.finds_every_part(self) -> Bool {
  var beat = 0
  for part in @program.parts {
    for _ in 0..part.lines.size * beats_per_line {
      if @part_at(beat) != part { return false }
      beat += 1
    }
  }

  beat == @total_beats()
}

const is_every_part_found = Ceremony.all.all(ceremony => ceremony.finds_every_part())

pub proof fn parts_follow_the_program() { claim is_every_part_found }

// As much of the current line as has been spoken.
pub fn Ceremony.words_at(self, beat: Beat) -> Text {
  text = @cue_at(beat).line.text
  text.first_bytes(text.size * (beat % beats_per_line + 1) / beats_to_speak)
}

// True while a gaffe hangs in the air.
pub fn Ceremony.is_funny(self, beat: Beat) -> Bool {
  @cue_at(beat).line.is_gaffe and beat % beats_per_line >= beats_to_speak
}

// Minutes and seconds, such as 1:05.
pub fn clock(beats: Size) -> Text {
  seconds = beats / beats_per_second
  "{seconds / 60}:{(seconds % 60).zero_pad(2)}"
}
