// Draws the screens that only the tour has.
import extra/tui { Frame }
import ./ceremony { Ceremony }
import ./help_view
import ./palette { put_centered }

pub fn draw_card(edit frame: Frame, ceremony: Ceremony, seed: u32) {
  number = Int(ceremony) + 1
  put_centered(
    edit frame,
    3,
    "Ceremony {number} of {Ceremony.all.size}, in hall {seed}",
    palette.faint,
  )
  put_centered(edit frame, 5, ceremony.title, palette.merry)
  put_centered(edit frame, 8, "In the presence of", palette.plain)
  for index, dignitary in ceremony.dignitaries() {
    billing = "the {dignitary.name} (row {dignitary.row}, seat {dignitary.place})"
    put_centered(edit frame, 9 + index, billing, palette.strong)
  }

  help_view.draw_cracking_rules(edit frame, 15)
}
