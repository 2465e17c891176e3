// The program of the tour's second ceremony.
part of ceremony

const wedding_program = Program(
  title: "Gerald's Wedding",
  occasion: "wedding",
  dignitaries: [
    Dignitary { name: "Vicar", row: 1, place: 3 },
    Dignitary { name: "Aunt", row: 5, place: 8 },
  ],
  parts: wedding_parts,
)

const wedding_parts: List<Part> = [
  Part {
    kind: :music,
    title: "The Bridal March",
    cover: 20,
    lines: [
      line("The organ strikes up. Gerald is marrying Philippa, of Reservoirs."),
      line("She advances under forty feet of veil, gathering hymn books."),
      line("Gerald has brought his Gutter of the Year. It has its own pew."),
    ],
  },
  Part {
    kind: :speech,
    title: "Dearly Beloved",
    cover: 12,
    lines: [
      line(`"Marriage," says the Bishop, "is very like a U-bend."`),
      gaffe(`"What goes into it is seldom seen again."`),
      line(`"It needs patience, forgiveness and, at times, a long rod."`),
      line(`"If anyone knows of an impediment, let them speak now."`),
    ],
  },
  Part {
    kind: :silence,
    title: "Any Impediment",
    cover: 6,
    lines: [
      line("Nobody stirs. The bride's mother breathes in, and holds it."),
      gaffe(`A satnav says, "Turn around when possible."`),
    ],
  },
  Part {
    kind: :music,
    title: "The Hymn",
    cover: 18,
    lines: [
      line(`All rise for "Love Divine, All Leaks Repelling."`),
      line("The two families have been given different hymns."),
      line("The bride's side wins by a verse and a half."),
    ],
  },
  Part {
    kind: :speech,
    title: "The Vows",
    cover: 10,
    lines: [
      line(`"I have written my own," says Gerald. A trolley is brought.`),
      gaffe(`"I take thee, Philippa, to be my lawful wetted wife."`),
      line(`"For richer, for poorer, in drought and in flood."`),
      line(`"Subject to the exclusions in Appendix C."`),
    ],
  },
  Part {
    kind: :silence,
    title: "The Ring",
    cover: 5,
    lines: [
      line("The best man drops the ring. It rolls the length of the nave."),
      gaffe("It finds the only drain. ... Plink."),
      line("Two hundred experts listen to where it goes."),
    ],
  },
  Part {
    kind: :applause,
    title: "The Kiss",
    cover: 30,
    lines: [
      line("She is wed with a half-inch washer. It fits! It's a perfect seal!"),
      line("They kiss. Their spectacles lock."),
    ],
  },
  Part {
    kind: :speech,
    title: "The Best Man",
    cover: 9,
    lines: [
      line(`"I have known Gerald for thirty years, mostly from the waist up."`),
      gaffe(`"Many a night we have shared a manhole."`),
      line("He finds that the rest of his cards are a quote for a septic tank."),
      line(`"...plus labor. To the happy couple."`),
    ],
  },
  Part {
    kind: :silence,
    title: "The Register",
    cover: 4,
    lines: [
      line("The register is opened. The pen is shaken, and breathed on."),
      gaffe("Gerald bends to sign. The hired trousers resign."),
      line("He is walked backward to a wall, and left there."),
    ],
  },
  Part {
    kind: :applause,
    title: "The Send-Off",
    cover: 36,
    lines: [
      line("Bells! Cheers! Confetti, of a kind that won't block a gully!"),
      line("The bouquet is in the air. The honeymoon is a tour of weirs."),
    ],
  },
]
