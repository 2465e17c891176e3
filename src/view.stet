// Which screen is drawn, and what each key does there.
import extra/term_ui as ui
import extra/tui { Frame, Key }
import ./app { App }
import ./closing_view
import ./help_view
import ./layout { put_centered }
import ./metronome { Metronome }
import ./palette
import ./play_view
import ./seating { Direction }
import ./tour_view

// How long the hall stays on the screen after the end, so that the player sees what happened.
const last_look = 2500ms

table keys_for(direction: Direction) -> (Key, Char) {
  :left  => (:left, 'h')
  :right => (:right, 'l')
  :up    => (:up, 'k')
  :down  => (:down, 'j')
}

// This runs again after every key or timer, so it changes the app only inside a handler.
pub fn show(edit app: App, edit metronome: Metronome) {
  ui.with_size((columns, rows) => {
    is_too_small = columns < layout.columns or rows < layout.rows
    keep_time(edit app, edit metronome, is_too_small)
    if is_too_small {
      ui.text(
        "Please make the window at least {layout.columns} by {layout.rows}, or press q to quit."
      )
    } else {
      match app.screen {
        :title => show_title(edit app)
        :card => show_card(edit app)
        :paused => show_help(edit app, "PAUSED   space go on   q quit")
        :playing => show_ceremony(edit app)
        :closing(_, _) => show_closing(edit app)
        :total => show_total(edit app)
      }
    }
  })

  if is_letter_pressed('q') { ui.quit() }
}

// Gives the game its beats. Starting or stopping the metronome again changes nothing, so that needs
// no handler.
fn keep_time(edit app: App, edit metronome: Metronome, is_too_small: Bool) {
  now = ui.elapsed()  // This leaves out any time for which Ctrl-Z suspended the program.
  if app.screen is not :playing | :paused or app.game.outcome() is not none {
    metronome = Metronome.new()  // The next game starts from nothing.
  } else if app.screen is :paused or is_too_small {
    metronome.stop(now)
  } else {
    metronome.start(now)
  }

  // Each beat, and each return to play, has a timer of its own.
  if metronome.since is some(since) and ui.after("beat from {since}", metronome.wait) {
    metronome.beat(now)
    app.game.tick()
  }
}

fn show_title(edit app: App) {
  offer_tour(edit app)
  show_help(edit app, "space begin   t tour   q quit")
}

fn offer_tour(edit app: App) {
  if is_letter_pressed('t') { app = App.on_tour(app.seed, :awards) }
}

fn show_card(edit app: App) {
  if ui.is_pressed(:char(' ')) { app.screen = :playing }

  page(
    "space begin   q quit",
    (edit frame) => tour_view.draw_card(edit frame, app.game.ceremony, app.seed),
  )
}

fn show_help(edit app: App, keys: Str) {
  if ui.is_pressed(:char(' ')) or ui.is_pressed(:enter) or is_letter_pressed('p') {
    app.screen = :playing
  }

  page(
    keys,
    (edit frame) => help_view.draw(edit frame, app.game.ceremony, is_on_tour: app.tour is not none),
  )
}

fn show_ceremony(edit app: App) {
  if pressed_direction() is some(direction) { app.game.hop(direction) }
  if ui.is_pressed(:char(' ')) { app.game.play_trick(:nudge) }
  if is_letter_pressed('s') { app.game.play_trick(:stifle) }
  if app.game.outcome() is none {
    if is_letter_pressed('p') { app.screen = :paused }
  } else if ui.after("last look", last_look) {
    app.show_family_tree()
  }

  page(
    "arrows hop   space nudge   s stifle   p pause   q quit",
    (edit frame) => play_view.draw(edit frame, app.game),
  )
}

fn show_closing(edit app: App) {
  if pressed_direction() is some(direction) { app.select_relative(direction) }
  if is_letter_pressed('r') { app.play(app.seed) }
  if is_letter_pressed('n') { app.play(app.seed +% 1) }
  if is_letter_pressed('w') { app.play_from_selected() }
  if app.tour is none { offer_tour(edit app) }
  if app.can_move_on() and ui.is_pressed(:enter) { app.move_on() }

  :closing(family, selected) = app.screen else return
  way_on = if app.tour is none {
    "t tour   "
  } else if app.can_move_on() {
    "enter go on   "
  } else {
    ""
  }

  ui.canvas((edit window) => {
    closing_view.draw(edit window, app.game, family, selected)
    draw_keys(
      edit window,
      "arrows explore   r replay hall {app.seed}   n new hall   {way_on}q quit",
    )
  })
}

fn show_total(edit app: App) {
  offer_tour(edit app)

  :total = app.screen else return
  tour = app.tour else panic("only a tour has a total")
  page(
    "t new tour in hall {app.seed}   q quit",
    (edit frame) => tour_view.draw_total(edit frame, tour),
  )
}

// A capital counts too, so that the keys work with Caps Lock on.
fn is_letter_pressed(letter: Char) -> Bool {
  ui.is_pressed(:char(letter)) or ui.is_pressed(:char(letter.upper_ascii()))
}

fn pressed_direction() -> Direction? {
  for direction in Direction.all {
    (arrow, letter) = keys_for(direction)
    if ui.is_pressed(arrow) or is_letter_pressed(letter) { return direction }
  }

  none
}

// Draws a screen of the standard size in the middle of the window, with its keys on the last line.
fn page(keys: Str, draw: fn(edit Frame)) {
  ui.canvas((edit window) => {
    var frame = Frame.new((layout.columns, layout.rows))
    draw(edit frame)
    draw_keys(edit frame, keys)
    window.put_frame(
      max(window.columns - frame.columns, 0) / 2,
      max(window.rows - frame.rows, 0) / 2,
      frame,
    )
  })
}

fn draw_keys(edit frame: Frame, keys: Str) {
  put_centered(edit frame, frame.rows - 1, keys, palette.faint)
}
