// Draws the instructions, which are also the title screen and the pause screen.
import extra/tui { Frame, Style }
import ./palette { put_centered }

const life_cycle: List<(Text, Text, Style)> = [
  ("(o_o)", "calm", palette.plain),
  ("(o~o)", "quiver", palette.soft),
  ("(^v^)", "titter", palette.merry),
  ("(>O<)", "burst", palette.loud),
  ("(;o;)", "wheeze", palette.soft),
  ("(-_-)", "stony", palette.faint),
]

const rules: List<(Text, Text)> = [
  ("arrows", "Hop to a neighbor. Calm guests catch a titter or a burst."),
  ("", "Stony guests catch nothing, so leave yourself a way back."),
  ("space", "Nudge: burst right now, even from a wheeze. Best on a gaffe (*)."),
  ("s", "Stifle: go silent and skip the burst. Too late, and it's a snort."),
  ("", ""),
  ("══", "Friends catch a burst from each other, like it or not."),
  (`{o_o}`, "Honkers are twice as loud."),
  ("[ò_ó]", "The usher comes when there's more noise than the ceremony covers."),
  ("", "He turns a row to stone, and on his third visit clears the hall."),
]

pub fn draw(edit frame: Frame) {
  put_centered(edit frame, 1, "K E E P   T H E   G I G G L E   A L I V E", palette.merry)
  put_centered(
    edit frame,
    3,
    "You are a giggle at a very solemn award ceremony. Last until it's over.",
    palette.plain,
  )

  for index, (face, name, style) in life_cycle {
    x = 7 + index * 12
    if index > 0 { frame.put(x - 4, 6, "→", palette.faint) }
    frame.put(x, 6, face, style)
    frame.put(x, 7, name, style)
  }

  for index, (sign, rule) in rules {
    frame.put(2, 10 + index, sign, palette.merry)
    frame.put(11, 10 + index, rule, palette.plain)
  }

  put_centered(
    edit frame,
    20,
    "Keep two or more going to score. Silences pay best.",
    palette.strong,
  )
}
