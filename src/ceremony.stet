// The program of the evening: what's said on stage, and how much noise each part covers.

// The game counts all of its time in beats.
pub const beat_length = 100ms
pub const beats_per_second = 10
const beats_per_line = 40

// A line is spoken during its first beats, and hangs in the air for the rest.
const beats_to_speak = 20

// `daring` multiplies the points that are earned during such a part.
pub table Kind | daring: Int {
  applause     | 1
  music        | 1
  speech       | 2
  silence      | 4
}

pub data Line { text: Text, is_gaffe: Bool = false }
pub data Part { kind: Kind, title: Text, cover: Size, lines: List<Line> }

fn line(text: Str) -> Line { Line { text } }

fn gaffe(text: Str) -> Line { Line { text, is_gaffe: true } }

const program: List<Part> = [
  Part {
    kind: :music,
    title: "The Procession",
    cover: 22,
    lines: [
      line("An organ opens the 94th Awards for Excellence in Drainage."),
      line("The committee files in, wearing its ceremonial waders."),
      gaffe("One pair of waders squeaks."),
    ],
  },
  Part {
    kind: :speech,
    title: "The President's Welcome",
    cover: 14,
    lines: [
      line(`"My lords, ladies and gentlemen. I shall be brief."`),
      line(`"What is a drain? I offer you eleven answers."`),
      gaffe(`"I stand before you tonight flushed with pride."`),
      line(`"Which brings me to the second answer."`),
      line(`"The other nine are on sale in the foyer."`),
    ],
  },
  Part {
    kind: :applause,
    title: "Grateful Applause",
    cover: 30,
    lines: [line("Everyone claps, in case he goes on."), line("The clapping thins out.")],
  },
  Part {
    kind: :speech,
    title: "Gutter of the Year",
    cover: 12,
    lines: [
      line(`"It has been a remarkable year for gutters."`),
      gaffe(`"The judges' minds have scarcely been out of them."`),
      line(`"And the winner is..."`),
    ],
  },
  Part {
    kind: :silence,
    title: "The Envelope",
    cover: 6,
    lines: [line("The envelope will not open."), line("Someone has been sent for scissors.")],
  },
  Part {
    kind: :applause,
    title: "An Ovation",
    cover: 34,
    lines: [line("It's Gerald! It's Gerald again!"), gaffe("Gerald curtsies by mistake.")],
  },
  Part {
    kind: :speech,
    title: "Gerald Accepts",
    cover: 11,
    lines: [
      line(`"I haven't prepared anything," says Gerald, unrolling it.`),
      line(`"I owe it all to my father, a man of the sewers."`),
      gaffe(`"You always knew when he had entered a room."`),
      line(`"Page two."`),
      line(`"Let us now bow our heads for the pipes we have lost."`),
    ],
  },
  Part {
    kind: :silence,
    title: "In Memoriam",
    cover: 5,
    lines: [
      line("A slide of a culvert is shown."),
      gaffe("Somewhere, a stomach asks a long question."),
      line("The culvert is shown from the other end."),
    ],
  },
  Part {
    kind: :music,
    title: "The Anthem",
    cover: 20,
    lines: [
      line(`All rise for "Flow On, Thou Mighty Outfall."`),
      gaffe("The tuba comes in a whole verse early."),
      line("Nobody knows the third verse. All hum."),
    ],
  },
  Part {
    kind: :speech,
    title: "The Treasurer's Report",
    cover: 9,
    lines: [
      line("The treasurer murmurs, some way from the microphone."),
      line(`"...grommets, down two percent. Flanges, steady..."`),
      gaffe(`"...I have personally been backed up since March..."`),
      line(`"...with the paperwork. With the paperwork."`),
      line(`"...and so to our highest honor."`),
    ],
  },
  Part {
    kind: :silence,
    title: "The Golden Plunger",
    cover: 4,
    lines: [
      line("The Golden Plunger is carried in on a cushion."),
      line("It is set, reverently, upon the lectern."),
      line("Dame Hilda steps up to lift it. It has stuck."),
      gaffe("She braces a foot against the lectern. ... Thwock."),
    ],
  },
  Part {
    kind: :applause,
    title: "The Finale",
    cover: 40,
    lines: [
      line("The hall erupts. Nobody can hear a thing. Let it all out!"),
      line("The doors are opening. There will be sandwiches."),
    ],
  },
]

// Each line of the program, with the position of its part.
const script: List<(Int, Line)> = flatten(program)

pub const total_beats = script.size * beats_per_line

// A time during the ceremony.
pub type Beat = Int where 0 <= it < total_beats

fn flatten(parts: [Part]) -> List<(Int, Line)> {
  var lines = List<(Int, Line)>()
  for index, part in parts {
    for spoken in part.lines { lines.push((index, spoken)) }
  }

  lines
}

pub fn part_at(beat: Beat) -> read Part { program[script[beat / beats_per_line].0] }

// Walks through the program without the script's help, to see that `part_at` finds each beat's
// part.
fn finds_every_part() -> Bool {
  var beat = 0
  for part in program {
    for _ in 0..part.lines.size * beats_per_line {
      if part_at(beat) != part { return false }
      beat += 1
    }
  }

  beat == total_beats
}

const is_every_part_found = finds_every_part()

pub proof fn parts_follow_the_program() { claim is_every_part_found }

// As much of the current line as has been spoken.
pub fn words_at(beat: Beat) -> Text {
  text = script[beat / beats_per_line].1.text
  text.first_bytes(text.size * (beat % beats_per_line + 1) / beats_to_speak)
}

// True while a gaffe hangs in the air.
pub fn is_funny(beat: Beat) -> Bool {
  script[beat / beats_per_line].1.is_gaffe and beat % beats_per_line >= beats_to_speak
}

// Minutes and seconds, such as 1:05.
pub fn clock(beats: Size) -> Text {
  seconds = beats / beats_per_second
  "{seconds / 60}:{(seconds % 60).zero_pad(2)}"
}
