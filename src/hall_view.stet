// Draws the audience, and the usher in the aisle beside it.
import extra/tui { Frame, Style }
import ./game { Game }
import ./layout
import ./mood { Mood, Stage }
import ./palette
import ./seating { Seat, column_of, neighbor, row_count, row_of, row_size, seat_count }
import ./usher { aisle_length }

// A seat has a line for its sound, one for its face and one for its name.
const seat_width = 7
const seat_height = 3
const face_width = 5
const sound_offset = 3  // This leaves room for the line to a friend in front.
const first_seat_column = 2
const aisle = first_seat_column + row_size * seat_width
const usher_column = aisle + 1
const door = row_count * seat_height

// The last line has only the name of the usher.
pub const height = door + 1

// A stony guest opens one eye for this many beats before they're calm.
const thaw_time = 40

// The two faces alternate, which makes the guest shake.
table look(stage: Stage) -> (Str, Str, Str, Style) {
  :quiver => ("o~o", "o-o", "", palette.soft)
  :titter => ("^v^", "^u^", "hee", palette.merry)
  :burst  => (">O<", ">o<", "HA!", palette.loud)
  :wheeze => (";o;", ";.;", "hhh", palette.soft)
  :held   => (">x<", "OxO", "", palette.soft)
  :snort  => ("@O@", "@o@", "SNRK", palette.danger)
}

pub fn draw(game: Game) -> Frame {
  var frame = Frame.new((layout.columns, height))
  for seat in 0..seat_count {
    draw_friendships(edit frame, game, seat)
    draw_guest(edit frame, game, seat)
  }

  draw_usher(edit frame, game)
  frame
}

fn corner_of(seat: Seat) -> (Int, Int) {
  (first_seat_column + column_of(seat) * seat_width, row_of(seat) * seat_height)
}

fn draw_friendships(edit frame: Frame, game: Game, seat: Seat) {
  (x, y) = corner_of(seat)
  plan = game.hall.seating
  if neighbor(seat, :right) is some(other) and plan.are_friends(seat, other) {
    frame.put(x + face_width, y + 1, "══", palette.safe)
  }

  if neighbor(seat, :up) is some(other) and plan.are_friends(seat, other) {
    frame.put(x + face_width / 2, y, "║", palette.safe)
  }
}

// Returns the guest's features, the sound that they make and the style of both.
fn expression(feeling: Mood) -> (Str, Str, Style) {
  // The player picks whom to hop to by these faces.
  claim (result.0 == "o_o") == (feeling is :calm)
  claim (result.0 == "-_-" or result.0 == "-_o") == (feeling is :stony(_))

  match feeling {
    :calm => ("o_o", "", palette.plain)
    :stony(left) => (if left > thaw_time { "-_-" } else { "-_o" }, "", palette.faint)
    :giggling(giggle) => {
      (first, second, sound, style) = look(giggle.stage)
      (if giggle.left / 2 % 2 == 0 { first } else { second }, sound, style)
    }
  }
}

fn draw_guest(edit frame: Frame, game: Game, seat: Seat) {
  (x, y) = corner_of(seat)
  guest = game.hall.seating.guests[seat]
  feeling = game.hall.moods[seat]
  (features, sound, style) = expression(feeling)
  is_honking =
    guest.role is :honker(_) and feeling is :giggling(giggle) and giggle.stage.is_catching
  frame.put(x + sound_offset, y, if is_honking { "HONK" } else { sound }, style)
  if game.hall.composures[seat] is some(composure) {
    frame.put(x + 1, y, "♦".repeat(composure.left), palette.merry)
  }

  is_host = seat == game.host
  face = match guest.role {
    :ordinary(_) => "({features})"
    :honker(_) => "\{{features}}"
    :dignitary => "<{features}>"
  }

  frame.put(x, y + 1, face, Style { ..style, reverse: is_host })

  name = if is_host { "»{guest.name}«" } else { guest.name }
  name_style = if feeling is :giggling(_) { style } else { palette.faint }
  frame.put(x + (face_width - name.char_count()).floor_div(2), y + 2, name, name_style)
}

fn usher_face(game: Game) -> (Str, Style) {
  // He's angry, and red, just while he glares, or is in the aisle and hears too much.
  claim (result.0 == "[ò_ó]")
    == (game.usher is :glaring(_, _)
      or (game.usher.steps() > 0 and game.hall.noise() > game.part().cover))
  claim (result.1.color == :red) == (result.0 == "[ò_ó]")

  // He looks asleep only at the door.
  claim (result.0 == "[u_u]") == (game.usher.steps() == 0)

  match game.usher {
    :listening(0) => ("[u_u]", palette.plain)
    :listening(_) if game.hall.noise() <= game.part().cover => ("[._.]", palette.soft)
    :listening(_) | :glaring(_, _) => ("[ò_ó]", palette.danger)
  }
}

fn draw_usher(edit frame: Frame, game: Game) {
  for y in 0..door {
    frame.put(usher_column + face_width / 2, y, "┊", palette.faint)
  }

  frame.put(usher_column, door, "usher", palette.faint)
  (face, style) = usher_face(game)
  match game.usher {
    :listening(steps) =>
      frame.put(usher_column, door - 1 - steps * door / aisle_length, face, style)
    :glaring(row, _) => {
      stare = "<<"
      frame.put(usher_column, row * seat_height, "SHHH!", style)
      frame.put(usher_column - stare.size, row * seat_height + 1, "{stare}{face}", style)
    }
  }
}
