// Draws a ceremony in progress: the stage, what's ahead, the noise, the hall and the player.
import extra/tui { Frame, Style }
import ./ceremony { Beat, Ceremony, Kind, Part, clock }
import ./game { Game, News, breath_per_trick, full_breath, max_visits }
import ./hall_view
import ./layout { inner_width, margin, put_centered, put_right }
import ./mood { Stage }
import ./palette
import ./wording { cracks, headline }

// The rows, from the top. The last of the screen is left for the keys.
const title_row = 0
const words_row = title_row + 1
const ahead_row = words_row + 1
const noise_row = ahead_row + 1
const hall_row = noise_row + 1
const cracks_row = hall_row + hall_view.height
const host_row = cracks_row + 1
const news_row = host_row + 1

// The strip of what's ahead and the noise meter both start at this column.
const gauge_column = 7
const meter_width = 45
const time_bar_width = 10

// This is the scale of both the strip and the bar of the host's time.
const beats_per_column = 3

fn style_of(kind: Kind) -> Style { Style { color: palette.color_of(kind), reverse: true } }

table advice(stage: Stage, was_nudged: Bool, has_receptive_friend: Bool) -> Str {
  :quiver | _     | _     => "is quivering. It isn't catching yet."
  :titter | _     | _     => "is tittering. Hop to pass it on!"
  :burst  | _     | true  => "is laughing out loud. Friends catch it!"
  :burst  | _     | false => "is laughing out loud."
  :wheeze | false | _     => "is running out. A nudge may revive them."
  :wheeze | true  | _     => "is running out, and has had their nudge."
  :held   | _     | _     => "is holding it in, without a sound."
  :snort  | _     | _     => "was stifled too late, and snorts!"
}

pub fn draw(edit frame: Frame, game: Game) {
  draw_title(edit frame, title_row, game)
  draw_words(edit frame, words_row, game)
  draw_what_is_ahead(edit frame, ahead_row, game.ceremony, game.now)
  draw_noise(edit frame, noise_row, game)
  frame.put_frame(0, hall_row, hall_view.draw(game))
  if cracks(game) is some(count) { put_right(edit frame, cracks_row, count, palette.merry) }
  draw_host(edit frame, host_row, game)
  draw_breath(edit frame, host_row, game.breath)
  if game.outcome() is some(outcome) {
    draw_banner(edit frame, news_row, headline(outcome))
  } else if game.bulletin is some(shown) {
    frame.put(margin, news_row, report(game, shown.news), palette.strong)
  }
}

fn draw_title(edit frame: Frame, row: Int, game: Game) {
  part = game.part()
  frame.put(margin, row, " {part.title} ", style_of(part.kind))
  time_left = clock(game.ceremony.total_beats() - game.now)
  progress = "Score {game.score.with_commas()}  ×{part.kind.daring}    {time_left} to go"
  put_right(edit frame, row, progress, palette.strong)
}

// The words line up with the title, which has a space before it.
fn draw_words(edit frame: Frame, row: Int, game: Game) {
  frame.put(margin + 1, row, game.ceremony.words_at(game.now), Style { italic: true })
  if game.is_gaffe_open() {
    frame.append(
      if game.can_nudge() { "  ** Nudge now! **" } else { "  ** A gaffe! **" },
      palette.loud,
    )
  }
}

fn draw_banner(edit frame: Frame, row: Int, text: Str) {
  style = Style { ..palette.merry, reverse: true }
  frame.put(margin, row, " ".repeat(inner_width(frame)), style)
  put_centered(edit frame, row, text, style)
}

// A strip that scrolls to the left, on which each part is labeled with its kind and its cover.
// Stars mark the gaffes.
fn draw_what_is_ahead(edit frame: Frame, row: Int, ceremony: Ceremony, now: Beat) {
  frame.put(margin, row, "Ahead", palette.faint)
  beats = List
    .filled_by(layout.columns - gauge_column - margin, column => now + column * beats_per_column)
    .filter(beat => beat < ceremony.total_beats())
  var x = gauge_column
  for stretch in beats.chunks_by(beat => ceremony.part_at(beat).title) {
    part = ceremony.part_at(stretch[0])
    marks = stretch.map(beat => if ceremony.is_funny(beat) { "*" } else { " " }).join("")
    frame.put(x, row, marks, style_of(part.kind))
    frame.put(x, row, label(part, room: marks.find_or_end('*')), style_of(part.kind))
    x += stretch.size
  }
}

// The longest label that fits whole, since a cover that's cut short reads as a smaller one.
fn label(part: Part, room: Size) -> Text {
  labels: List<Text> = ["|{part.kind.name} {part.cover}", "|{part.cover}", "|"]
  labels.first_where(text => text.size <= room) else ""
}

fn draw_noise(edit frame: Frame, row: Int, game: Game) {
  (noise, cover) = (game.hall.noise(), game.part().cover)
  frame.put(margin, row, "Noise", palette.faint)
  frame.put(gauge_column, row, "█".repeat(min(noise, cover)), palette.safe)
  if noise > cover {
    frame.append("!".repeat(min(noise, meter_width) - cover), Style {
      ..palette.danger,
      reverse: true,
    })
  } else {
    frame.append("░".repeat(cover - noise), palette.faint)
  }

  frame.append(" {noise}/{cover}", if noise > cover { palette.danger } else { palette.plain })
  visits_style = if game.visits > 0 { palette.danger } else { palette.faint }
  put_right(edit frame, row, "Usher's visits {game.visits}/{max_visits}", visits_style)
}

fn draw_host(edit frame: Frame, row: Int, game: Game) {
  giggle = game.hall.moods[game.host].giggle() else return
  time_left = "■".repeat(min(giggle.left.ceil_div(beats_per_column), time_bar_width))
  frame.put(margin, row, "·".repeat(time_bar_width), palette.faint)
  frame.put(margin, row, time_left, palette.merry)

  name = game.hall.seating.guests[game.host].subject()
  words = advice(giggle.stage, giggle.was_nudged, game.hall.has_receptive_friend(game.host))
  frame.put(margin + time_bar_width + 1, row, "{name} {words}", palette.plain)
}

fn draw_breath(edit frame: Frame, row: Int, breath: Size) {
  ready = breath / breath_per_trick
  pips = "●".repeat(ready) + "○".repeat(full_breath / breath_per_trick - ready)
  put_right(edit frame, row, "Breath {pips}", palette.soft)
}

fn report(game: Game, news: News) -> Text {
  guests = game.hall.seating.guests
  match news {
    :caught(seat) => "{guests[seat].subject()} has caught it."
    :bounced_off(seat) => "{guests[seat].subject()} is stony, and can't catch it yet."
    :too_dignified(seat) =>
      "{guests[seat].subject()} is too dignified to hop to. Burst beside them until they crack."
    :too_faint(seat) => "{guests[seat].subject()}'s giggle is too faint to catch."
    :carried_on(seat) => "You live on in {guests[seat].mention()}."
    :hushed(row) => "The usher glares along row {row + 1}, and it turns to stone."
    :well_timed(points) => "Perfect timing! +{points}, and you have all your breath back."
    :cracked(seats, points) =>
      "You've cracked {game.hall.seating.mention_all(seats)}! +{points.with_commas()}"
    :out_of_breath => "You're out of breath."
    :no_effect(:nudge, seat) => "{guests[seat].subject()} can't be nudged any further."
    :no_effect(:stifle, seat) => "{guests[seat].subject()} has nothing left to stifle."
  }
}
