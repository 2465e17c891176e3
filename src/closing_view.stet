// Draws the closing screen: how it ended, and the family tree of every laugh.
import extra/tui { Frame, Style }
import ./ceremony { Ceremony, Kind, clock }
import ./family { Family }
import ./game { Game, Outcome }
import ./layout { inner_width, margin, put_centered, put_right }
import ./palette
import ./seating { Direction }
import ./tree_view
import ./wording { cracks, headline }

// From the top, the screen has the summary, the map, the close-up, the caption and a line for the
// keys. The window and the tree decide where the close-up and the caption begin.
const headline_row = 0
const epitaph_row = headline_row + 1
const totals_row = epitaph_row + 1
const missed_row = totals_row + 1
const map_heading_row = missed_row + 1

// The map and the close-up each have this many lines in the smallest window.
const min_tree_rows = 7

// For scale, the careful player in bots.tests wins with about 14,000.
table rank(score: Size) -> Str {
  0..=9_999       => "a Faint Smirk"
  10_000..=12_999 => "a Persistent Titter"
  13_000..=15_999 => "a Proper Fit of the Giggles"
  else            => "the Stuff of Legend"
}

pub fn draw(edit frame: Frame, game: Game, family: Family, selected: Size) {
  draw_summary(edit frame, game, family)

  width = inner_width(frame)
  (map_rows, close_up_rows) = share_rows(frame.rows, family.lane_count())
  map = tree_view.draw(game.ceremony, game.hall, family, selected, :map, (width, map_rows))
  close_up =
    tree_view.draw(game.ceremony, game.hall, family, selected, :names, (width, close_up_rows))
  below_map = draw_pane(edit frame, map_heading_row, map_heading(map.out_of_view), map.frame)
  below_close_up =
    draw_pane(edit frame, below_map, close_up_heading(close_up.sides_with_more), close_up.frame)
  draw_caption(edit frame, below_close_up, game, family, selected)
}

fn draw_summary(edit frame: Frame, game: Game, family: Family) {
  outcome = game.outcome() else panic("the closing screen follows the end of the game")
  style = if outcome is :survived { palette.merry } else { palette.danger }
  put_centered(edit frame, headline_row, headline(outcome), style)
  put_centered(edit frame, epitaph_row, epitaph(game, outcome), palette.plain)
  put_centered(edit frame, totals_row, totals(game, family), palette.strong)
  if missed(game) is some(verdict) {
    put_centered(edit frame, missed_row, verdict, palette.danger)
  }
}

// Draws a picture under its heading, and returns the row below it.
fn draw_pane(edit frame: Frame, top: Size, heading: Str, picture: Frame) -> Size {
  draw_heading(edit frame, top, heading)
  frame.put_frame(margin, top + 1, picture)
  top + 1 + picture.rows
}

// Three lines: the selected laugh's heading, its origin and the key to the colors.
fn draw_caption(edit frame: Frame, top: Int, game: Game, family: Family, selected: Size) {
  member = family.members[selected]
  descendants = member.descendants.with_noun("descendant", "descendants")
  draw_heading(edit frame, top, "Generation {member.generation + 1}, with {descendants}")
  offer = match game.hall.starting_seat(selected) {
    some(seat) => " w start from {game.hall.seating.guests[seat].name}"
    none => " A dignitary can't start it"
  }

  put_right(edit frame, top, offer, palette.plain)
  frame.put(margin, top + 1, origin(game, selected), palette.plain)
  draw_color_key(edit frame, top + 2)
  if game.hall.dignitary_count() > 0 { frame.append("  ★ = cracked", palette.plain) }
}

// The heights of the map and the close-up, for a tree that's `lanes` tall.
fn share_rows(window_rows: Size, lanes: Size) -> (Size, Size) {
  require window_rows >= layout.rows

  // Each keeps seven lines, and together they fill all but the ten that have text or a gap.
  claim result.0 >= 7 and result.1 >= 7 and result.0 + result.1 == window_rows - 10

  // The close-up grows only once the map holds the whole tree, and the map grows no further.
  claim if result.1 > 7 { result.0 >= lanes }
  claim if result.0 > 7 { result.0 <= lanes }

  extra = window_rows - layout.rows
  for_map = (lanes - min_tree_rows).clamp(0, extra)
  (min_tree_rows + for_map, min_tree_rows + extra - for_map)
}

fn map_heading(out_of_view: Size) -> Text {
  if out_of_view == 0 { return "The family tree" }
  "The family tree ({out_of_view.with_noun("laugh", "laughs")} out of view)"
}

table arrow(side: Direction) -> Str {
  :left  => "←"
  :right => "→"
  :up    => "↑"
  :down  => "↓"
}

fn close_up_heading(sides_with_more: Set<Direction>) -> Text {
  var heading = "Up close"
  for side in Direction.all {
    if sides_with_more.has(side) { heading.add(" {arrow(side)}") }
  }

  heading
}

fn draw_heading(edit frame: Frame, row: Int, title: Str) {
  frame.put(margin, row, "┄".repeat(inner_width(frame)), palette.faint)
  frame.put(margin, row, "{title} ", palette.strong)
}

fn draw_color_key(edit frame: Frame, row: Int) {
  frame.put(margin, row, "Colors show when a laugh began:", palette.faint)
  for kind in Kind.all {
    frame.append("  ", palette.plain)
    frame.append(kind.name, Style { color: palette.color_of(kind) })
  }
}

// The start of a survivor's epitaph, the end of a dead giggle's and the start of an uproar's.
table closing_words(ceremony: Ceremony) -> (Str, Str, Str) {
  :awards  => ("reaches the sandwiches, and is hailed", "Dignity prevails.", "cleared the hall")
  :wedding => ("catches the bouquet, and is toasted", "It now holds its peace.", "stopped the wedding")
  :funeral => ("gets to the ham, and is remembered", "No flowers, please.", "evicted the living")
}

fn epitaph(game: Game, outcome: Outcome) -> Text {
  (triumph, lament, disgrace) = closing_words(game.ceremony)
  match outcome {
    :survived => "It {triumph} as {rank(game.score)}."
    // The clock stops on the first beat without a giggle, which may belong to the next part.
    :died_out => "It was last heard during {game.ceremony.part_at(game.now - 1).title}. {lament}"
    :uproar => "The usher {disgrace} during {game.part().title}."
  }
}

// Tells a survivor why they haven't won.
fn missed(game: Game) -> Text? {
  // A survivor hears of it just when it has cost them the win.
  claim (result is not none) == (game.outcome() == :survived and not game.is_won())

  if game.outcome() != :survived or game.is_won() { return none }
  "But {game.hall.seating.mention_all(game.hall.straight_faces())} kept a straight face."
}

fn totals(game: Game, family: Family) -> Text {
  laughs = game.hall.laughs
  guests = Set.of(laughs.map(laugh => laugh.seat))
  var parts: List<Text> = [
    "Score {game.score.with_commas()}",
    laughs.size.with_noun("laugh", "laughs"),
    guests.size.with_noun("guest", "guests"),
    family.generation_count().with_noun("generation", "generations"),
  ]

  if cracks(game) is some(count) { parts.push(count) }
  parts.join("  ·  ")
}

fn origin(game: Game, index: Size) -> Text {
  hall = game.hall
  laugh = hall.laughs[index]
  name = hall.seating.guests[laugh.seat].subject()
  source = laugh.source else return "{name} started it all, and still can't say why."
  culprit = hall.seating.guests[hall.laughs[source].seat].mention()
  part = game.ceremony.part_at(laugh.began)
  "{name} caught it from {culprit}, {clock(laugh.began)} in, during {part.title}."
}
