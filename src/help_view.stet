// Draws the instructions, which are also the title screen and the pause screen.
import extra/tui { Frame, Style }
import ./ceremony { Ceremony }
import ./layout { put_centered }
import ./palette

const life_cycle: List<(Text, Text, Style)> = [
  ("(o_o)", "calm", palette.plain),
  ("(o~o)", "quiver", palette.soft),
  ("(^v^)", "titter", palette.merry),
  ("(>O<)", "burst", palette.loud),
  ("(;o;)", "wheeze", palette.soft),
  ("(-_-)", "stony", palette.faint),
]

const rules: List<(Text, Text)> = [
  ("arrows", "Hop to a neighbor. Calm guests catch a titter or a burst."),
  ("", "Stony guests catch nothing, so leave yourself a way back."),
  ("space", "Nudge: burst right now, even from a wheeze. Best on a gaffe (*)."),
  ("s", "Stifle: go silent and skip the burst. Too late, and it's a snort."),
  ("●●●○", "A nudge or a stifle costs one breath."),
  ("", "One comes back every two seconds."),
  ("", ""),
  ("══", "Friends catch a burst from each other, like it or not."),
  (`{o_o}`, "Honkers are twice as loud."),
  ("[ò_ó]", "The usher comes when there's more noise than the ceremony covers."),
  ("", "He turns a row to stone, and on his third visit clears the hall."),
]

const cracking_rules: List<(Text, Text)> = [
  ("<o_o>", "You can't hop to a dignitary until they crack. Each burst beside"),
  (" ♦♦♦", "them takes one ♦, and losing the last cracks them, for 500 points"),
  ("", "or more. All three return ten seconds after the latest loss, or at"),
  ("", "a glare. They're three times as loud. To win, crack all and survive."),
]

// The row at which each part of the instructions begins.
data Rows { heading: Int, premise: Int, life_cycle: Int, rules: Int, scoring: Int = 21 }

// On tour the lines close up, to make room for the rules of cracking.
const single_game_rows = Rows { heading: 1, premise: 3, life_cycle: 5, rules: 9 }
const tour_rows = Rows { heading: 0, premise: 1, life_cycle: 3, rules: 6 }

const first_face_column = 7
const face_spacing = 12
const arrow_offset = 4  // An arrow is this far to the left of the face that it points to.
const sign_column = 2
const rule_column = 11

pub fn draw(edit frame: Frame, ceremony: Ceremony, is_on_tour: Bool) {
  rows = if is_on_tour { tour_rows } else { single_game_rows }
  put_centered(edit frame, rows.heading, "K E E P   T H E   G I G G L E   A L I V E", palette.merry)
  premise = "You are a giggle at a very solemn {ceremony.program.occasion}. Last until it's over."
  put_centered(edit frame, rows.premise, premise, palette.plain)
  draw_life_cycle(edit frame, rows.life_cycle)
  draw_rules(edit frame, rows.rules, rules)
  if is_on_tour { draw_cracking_rules(edit frame, rows.rules + rules.size) }
  scoring = "Keep two or more going to score. Silences pay best."
  put_centered(edit frame, rows.scoring, scoring, palette.strong)
}

// The faces, with their names below them.
fn draw_life_cycle(edit frame: Frame, top: Int) {
  for index, (face, name, style) in life_cycle {
    x = first_face_column + index * face_spacing
    if index > 0 { frame.put(x - arrow_offset, top, "→", palette.faint) }
    frame.put(x, top, face, style)
    frame.put(x, top + 1, name, style)
  }
}

pub fn draw_cracking_rules(edit frame: Frame, top: Int) {
  draw_rules(edit frame, top, cracking_rules)
}

fn draw_rules(edit frame: Frame, top: Int, lines: [(Text, Text)]) {
  for index, (sign, rule) in lines {
    frame.put(sign_column, top + index, sign, palette.merry)
    frame.put(rule_column, top + index, rule, palette.plain)
  }
}
