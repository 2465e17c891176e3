// Draws the screens that only the tour has.
import extra/tui { Frame, Style }
import ./ceremony { Ceremony }
import ./help_view
import ./layout { put_centered }
import ./palette
import ./tour { Tour }

// The rows of a ceremony's card.
const number_row = 3
const title_row = 5
const presence_row = 8  // The dignitaries are listed below this.
const rules_row = 15

// The rows and the columns of the total.
const farewell_row = 5
const verdict_row = 7
const first_score_row = 10
const title_width = 44
const score_width = 8

pub fn draw_card(edit frame: Frame, ceremony: Ceremony, seed: u32) {
  number = Int(ceremony) + 1
  put_centered(
    edit frame,
    number_row,
    "Ceremony {number} of {Ceremony.all.size}, in hall {seed}",
    palette.faint,
  )
  put_centered(edit frame, title_row, ceremony.program.title, palette.merry)
  put_centered(edit frame, presence_row, "In the presence of", palette.plain)
  for index, dignitary in ceremony.program.dignitaries {
    billing = "the {dignitary.name} (row {dignitary.row}, seat {dignitary.place})"
    put_centered(edit frame, presence_row + 1 + index, billing, palette.strong)
  }

  help_view.draw_cracking_rules(edit frame, rules_row)
}

pub fn draw_total(edit frame: Frame, tour: Tour) {
  put_centered(edit frame, farewell_row, "THE TOUR IS OVER", palette.merry)
  put_centered(edit frame, verdict_row, "You will not be invited back.", palette.plain)
  for index, win in tour.banked {
    draw_score(
      edit frame,
      first_score_row + index,
      win.ceremony.program.title,
      win.score,
      palette.plain,
    )
  }

  total_row = first_score_row + tour.banked.size + 1
  draw_score(edit frame, total_row, "Total", tour.total(), palette.strong)
}

fn draw_score(edit frame: Frame, row: Int, title: Str, score: Int, style: Style) {
  line = title.pad_end(title_width) + score.with_commas().pad_start(score_width)
  put_centered(edit frame, row, line, style)
}
