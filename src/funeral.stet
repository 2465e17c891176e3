// The program of the tour's last ceremony.
part of ceremony

const funeral_program = Program(
  title: "The President's Funeral",
  occasion: "funeral",
  dignitaries: [
    Dignitary { name: "Widow", row: 1, place: 5 },
    Dignitary { name: "Judge", row: 3, place: 10 },
    Dignitary { name: "Duke", row: 5, place: 2 },
  ],
  parts: funeral_parts,
)

const funeral_parts: List<Part> = [
  Part {
    kind: :music,
    title: "The Dead March",
    cover: 16,
    lines: [
      line("A muffled drum. The President has gone down for the last time."),
      line("He is borne in by five tall men and the treasurer."),
      line("The wreaths slide slowly toward the treasurer."),
    ],
  },
  Part {
    kind: :speech,
    title: "The Eulogy",
    cover: 10,
    lines: [
      line(`"He died as he lived, partway through a sentence."`),
      gaffe(`"No one who met him came away undrained."`),
      line(`"He promised us all that he would be brief."`),
      line(`"And now, at last, he has been."`),
    ],
  },
  Part {
    kind: :silence,
    title: "A Minute's Silence",
    cover: 5,
    lines: [
      line("Heads are bowed. A candle gutters, as he would have wished."),
      gaffe(`A phone plays "Stayin' Alive." It is in the coffin.`),
      line("It goes to voicemail. His greeting is not brief."),
    ],
  },
  Part {
    kind: :music,
    title: "The Lament",
    cover: 18,
    lines: [
      line(`A lone piper plays "Abide With Me, Between Eight and Six."`),
      line("There was a mix-up in the booking. He is a pipe fitter."),
      line("He does what he can."),
    ],
  },
  Part {
    kind: :speech,
    title: "His Last Words",
    cover: 8,
    lines: [
      line(`The solicitor reads. "I come now to my third answer."`),
      gaffe(`"I leave my body to science, which has declined."`),
      line(`"To Gerald, my waders. I was in them at the end."`),
      line(`"To my wife, the remaining eight answers."`),
      line(`"She may wish to sit down."`),
    ],
  },
  Part {
    kind: :silence,
    title: "The Last Respects",
    cover: 4,
    lines: [
      line("Dame Hilda lays the Golden Plunger upon the lid."),
      gaffe("She goes to straighten it. The lid comes too."),
      line("He looks as if he is about to go on."),
    ],
  },
  Part {
    kind: :music,
    title: "The Water Music",
    cover: 16,
    lines: [
      line("The choir hums Handel, over a recording of his favorite outfall."),
      line("It trickles. It gushes. It trickles again."),
      line("There was a great deal of tea beforehand."),
    ],
  },
  Part {
    kind: :speech,
    title: "The Committal",
    cover: 7,
    lines: [
      line(`"Ashes to ashes," murmurs the chaplain. "Sludge to sludge."`),
      gaffe(`"We are gathered to witness his final movement."`),
      line(`"His final moment. Moment. It is the handwriting."`),
      line(`"May he find his own level."`),
    ],
  },
  Part {
    kind: :silence,
    title: "The Lowering",
    cover: 3,
    lines: [
      line("The coffin sinks from sight, on a lift of his own design."),
      gaffe("It turns twice, clockwise, and goes with a gurgle."),
      line("Somewhere overhead, a cistern refills."),
      line("One wreath bobs back up."),
    ],
  },
  Part {
    kind: :music,
    title: "The Recessional",
    cover: 24,
    lines: [
      line("The organ pulls out every stop. You may as well howl."),
      line("The doors are opening. There will be ham."),
    ],
  },
]
