// The program of the awards, which is also the single game's.
part of ceremony

const awards_program = Program(
  title: "The 94th Awards for Excellence in Drainage",
  occasion: "award ceremony",
  dignitaries: [Dignitary { name: "Mayor", row: 1, place: 7 }],
  parts: awards_parts,
)

const awards_parts: List<Part> = [
  Part {
    kind: :music,
    title: "The Procession",
    cover: 22,
    lines: [
      line("An organ opens the 94th Awards for Excellence in Drainage."),
      line("The committee files in, wearing its ceremonial waders."),
      gaffe("One pair of waders squeaks."),
    ],
  },
  Part {
    kind: :speech,
    title: "The President's Welcome",
    cover: 14,
    lines: [
      line(`"My lords, ladies and gentlemen. I shall be brief."`),
      line(`"What is a drain? I offer you eleven answers."`),
      gaffe(`"I stand before you tonight flushed with pride."`),
      line(`"Which brings me to the second answer."`),
      line(`"The other nine are on sale in the foyer."`),
    ],
  },
  Part {
    kind: :applause,
    title: "Grateful Applause",
    cover: 30,
    lines: [line("Everyone claps, in case he goes on."), line("The clapping thins out.")],
  },
  Part {
    kind: :speech,
    title: "Gutter of the Year",
    cover: 12,
    lines: [
      line(`"It has been a remarkable year for gutters."`),
      gaffe(`"The judges' minds have scarcely been out of them."`),
      line(`"And the winner is..."`),
    ],
  },
  Part {
    kind: :silence,
    title: "The Envelope",
    cover: 6,
    lines: [line("The envelope will not open."), line("Someone has been sent for scissors.")],
  },
  Part {
    kind: :applause,
    title: "An Ovation",
    cover: 34,
    lines: [line("It's Gerald! It's Gerald again!"), gaffe("Gerald curtsies by mistake.")],
  },
  Part {
    kind: :speech,
    title: "Gerald Accepts",
    cover: 11,
    lines: [
      line(`"I haven't prepared anything," says Gerald, unrolling it.`),
      line(`"I owe it all to my father, a man of the sewers."`),
      gaffe(`"You always knew when he had entered a room."`),
      line(`"Page two."`),
      line(`"Let us now bow our heads for the pipes we have lost."`),
    ],
  },
  Part {
    kind: :silence,
    title: "In Memoriam",
    cover: 5,
    lines: [
      line("A slide of a culvert is shown."),
      gaffe("Somewhere, a stomach asks a long question."),
      line("The culvert is shown from the other end."),
    ],
  },
  Part {
    kind: :music,
    title: "The Anthem",
    cover: 20,
    lines: [
      line(`All rise for "Flow On, Thou Mighty Outfall."`),
      gaffe("The tuba comes in a whole verse early."),
      line("Nobody knows the third verse. All hum."),
    ],
  },
  Part {
    kind: :speech,
    title: "The Treasurer's Report",
    cover: 9,
    lines: [
      line("The treasurer murmurs, some way from the microphone."),
      line(`"...grommets, down two percent. Flanges, steady..."`),
      gaffe(`"...I have personally been backed up since March..."`),
      line(`"...with the paperwork. With the paperwork."`),
      line(`"...and so to our highest honor."`),
    ],
  },
  Part {
    kind: :silence,
    title: "The Golden Plunger",
    cover: 4,
    lines: [
      line("The Golden Plunger is carried in on a cushion."),
      line("It is set, reverently, upon the lectern."),
      line("Dame Hilda steps up to lift it. It has stuck."),
      gaffe("She braces a foot against the lectern. ... Thwock."),
    ],
  },
  Part {
    kind: :applause,
    title: "The Finale",
    cover: 40,
    lines: [
      line("The hall erupts. Nobody can hear a thing. Let it all out!"),
      line("The doors are opening. There will be sandwiches."),
    ],
  },
]
