// Keep the Giggle Alive: runs the game on the terminal until the player quits.
import cli
import io
import screen_io { ScreenIo }
import terminal
import extra/term_ui as ui
import ./app { App }
import ./ceremony { Ceremony }
import ./metronome { Metronome }
import ./view

type CeremonyNumber = Int where 1 <= it <= Ceremony.all.size

// Nurse a giggle through a solemn ceremony.
data Options {
  seed: u32?,             // play the seating plan that has this number
  tour: CeremonyNumber?,  // open the tour at this ceremony
}

Options is cli.Cli { seed as "--seed N", tour as "--tour N" }

// A seed that's chosen at random is short enough to pass on to a friend.
const random_seeds = 100_000

// How long the program has to finish after a signal such as SIGTERM.
const time_to_stop = 5s

// Takes over the terminal, runs the view until it ends, and then puts the terminal back.
fn run_on_screen(take app: App) -> ui.Ending {
  var state = (app, Metronome.new())
  (ending, received) = terminal.full_screen(time_to_stop, screen => with ScreenIo = screen.io() {
    ui.run(
      edit state,
      ui.Options { uses_mouse: false },
      (edit draft, edit provider) => with ui.View = edit provider {
        view.show(edit draft.0, edit draft.1)
      },
    )
  })

  // If a signal stopped the program, it exits by that signal once main has returned.
  if received is some(signal) { Signals.exit_with_signal(signal) }
  ending
}

fn main() -> u8 {
  options = cli.read<Options>("giggle") catch e { return cli.report(e) }
  seed = options.seed else u32(Random.below(random_seeds))
  app = if options.tour is some(number) {
    App.on_tour(seed, Ceremony.all[number - 1])
  } else {
    App.new(seed)
  }

  ending = run_on_screen(app) catch e { return io.report(1, "giggle: can't use the terminal: {e}") }

  match ending {
    :quit => 0
    :interrupted => 130  // as a shell reports Ctrl-C
  }
}
