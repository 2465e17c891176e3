// Draws the instructions, which are also the title screen and the pause screen.
import extra/tui { Frame, Style }
import ./ceremony { Ceremony }
import ./layout { put_centered }
import ./palette

const life_cycle: List<(Text, Text, Style)> = [
  ("(o_o)", "calm", palette.plain),
  ("(o~o)", "quiver", palette.soft),
  ("(^v^)", "titter", palette.merry),
  ("(>O<)", "burst", palette.loud),
  ("(;o;)", "wheeze", palette.soft),
  ("(-_-)", "stony", palette.faint),
]

const rules: List<(Text, Text)> = [
  ("arrows", "Hop to a neighbor. Calm guests catch a titter or a burst."),
  ("", "Stony guests catch nothing, so leave yourself a way back."),
  ("space", "Nudge: burst right now, even from a wheeze. Best on a gaffe (*)."),
  ("s", "Stifle: go silent and skip the burst. Too late, and it's a snort."),
  ("●●●○", "A nudge or a stifle costs one breath."),
  ("", "One comes back every two seconds."),
  ("", ""),
  ("══", "Friends catch a burst from each other, like it or not."),
  (`{o_o}`, "Honkers are twice as loud."),
  ("[ò_ó]", "The usher comes when there's more noise than the ceremony covers."),
  ("", "He turns a row to stone, and on his third visit clears the hall."),
]

const cracking_rules: List<(Text, Text)> = [
  ("<o_o>", "You can't hop to a dignitary until they crack. Each burst beside"),
  (" ♦♦♦", "them takes one ♦, and losing the last cracks them, for 500 points"),
  ("", "or more. All three return ten seconds after the latest loss, or at"),
  ("", "a glare. They're three times as loud. To win, crack all and survive."),
]

pub fn draw(edit frame: Frame, ceremony: Ceremony, is_on_tour: Bool) {
  // On tour the lines close up, to make room for the rules of cracking.
  (heading, premise, faces, first_rule) = if is_on_tour { (0, 1, 3, 6) } else { (1, 3, 5, 9) }
  put_centered(edit frame, heading, "K E E P   T H E   G I G G L E   A L I V E", palette.merry)
  put_centered(
    edit frame,
    premise,
    "You are a giggle at a very solemn {ceremony.program.occasion}. Last until it's over.",
    palette.plain,
  )

  for index, (face, name, style) in life_cycle {
    x = 7 + index * 12
    if index > 0 { frame.put(x - 4, faces, "→", palette.faint) }
    frame.put(x, faces, face, style)
    frame.put(x, faces + 1, name, style)
  }

  draw_rules(edit frame, first_rule, rules)
  if is_on_tour { draw_cracking_rules(edit frame, first_rule + rules.size) }
  put_centered(
    edit frame,
    21,
    "Keep two or more going to score. Silences pay best.",
    palette.strong,
  )
}

pub fn draw_cracking_rules(edit frame: Frame, top: Int) {
  draw_rules(edit frame, top, cracking_rules)
}

fn draw_rules(edit frame: Frame, top: Int, lines: [(Text, Text)]) {
  for index, (sign, rule) in lines {
    frame.put(2, top + index, sign, palette.merry)
    frame.put(11, top + index, rule, palette.plain)
  }
}
