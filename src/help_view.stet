// Draws the instructions, which are also the title screen and the pause screen.
import extra/tui { Frame, Style }
import ./palette { put_centered }

const life_cycle: List<(Text, Text, Style)> = [
  ("(o_o)", "calm", palette.plain),
  ("(o~o)", "quiver", palette.soft),
  ("(^v^)", "titter", palette.merry),
  ("(>O<)", "burst", palette.loud),
  ("(;o;)", "wheeze", palette.soft),
  ("(-_-)", "stony", palette.faint),
]

const rules: List<(Text, Text)> = [
  ("arrows", "Hop to a neighbor. Calm guests catch a titter or a burst."),
  ("", "Stony guests catch nothing, so leave yourself a way back."),
  ("space", "Nudge: burst right now, even from a wheeze. Best on a gaffe (*)."),
  ("s", "Stifle: go silent and skip the burst. Too late, and it's a snort."),
  ("●●●○", "A nudge or a stifle costs one breath."),
  ("", "One comes back every two seconds."),
  ("", ""),
  ("══", "Friends catch a burst from each other, like it or not."),
  (`{o_o}`, "Honkers are twice as loud."),
  ("[ò_ó]", "The usher comes when there's more noise than the ceremony covers."),
  ("", "He turns a row to stone, and on his third visit clears the hall."),
]

pub fn draw(edit frame: Frame) {
  put_centered(edit frame, 1, "K E E P   T H E   G I G G L E   A L I V E", palette.merry)
  put_centered(
    edit frame,
    3,
    "You are a giggle at a very solemn award ceremony. Last until it's over.",
    palette.plain,
  )

  for index, (face, name, style) in life_cycle {
    x = 7 + index * 12
    if index > 0 { frame.put(x - 4, 5, "→", palette.faint) }
    frame.put(x, 5, face, style)
    frame.put(x, 6, name, style)
  }

  for index, (sign, rule) in rules {
    frame.put(2, 9 + index, sign, palette.merry)
    frame.put(11, 9 + index, rule, palette.plain)
  }

  put_centered(
    edit frame,
    21,
    "Keep two or more going to score. Silences pay best.",
    palette.strong,
  )
}
