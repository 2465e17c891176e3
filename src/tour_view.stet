// Draws the screens that only the tour has.
import extra/tui { Frame, Style }
import ./ceremony { Ceremony }
import ./help_view
import ./layout { put_centered }
import ./palette
import ./tour { Tour }

pub fn draw_card(edit frame: Frame, ceremony: Ceremony, seed: u32) {
  number = Int(ceremony) + 1
  put_centered(
    edit frame,
    3,
    "Ceremony {number} of {Ceremony.all.size}, in hall {seed}",
    palette.faint,
  )
  put_centered(edit frame, 5, ceremony.program.title, palette.merry)
  put_centered(edit frame, 8, "In the presence of", palette.plain)
  for index, dignitary in ceremony.program.dignitaries {
    billing = "the {dignitary.name} (row {dignitary.row}, seat {dignitary.place})"
    put_centered(edit frame, 9 + index, billing, palette.strong)
  }

  help_view.draw_cracking_rules(edit frame, 15)
}

pub fn draw_total(edit frame: Frame, tour: Tour) {
  put_centered(edit frame, 5, "THE TOUR IS OVER", palette.merry)
  put_centered(edit frame, 7, "You will not be invited back.", palette.plain)
  for index, win in tour.banked {
    draw_score(edit frame, 10 + index, win.ceremony.program.title, win.score, palette.plain)
  }

  draw_score(edit frame, 11 + tour.banked.size, "Total", tour.total(), palette.strong)
}

fn draw_score(edit frame: Frame, row: Int, title: Str, score: Int, style: Style) {
  put_centered(edit frame, row, title.pad_end(44) + score.with_commas().pad_start(8), style)
}
