// These tests run the real main on a fake terminal. Time is simulated, so waiting takes no time.
import sockets { FakeSignals }
import system { FakeEnv, FakeLog, FakeStdin, FakeStdout }
import unix { FakeTerminal }
import extra/tui

with Env = FakeEnv.new(),
  Log = FakeLog.new(),
  Signals = FakeSignals.new(),
  Stdin = FakeStdin { input: [], stays_open: true },
  Stdout, Console = FakeStdout.new(),
  Terminal = FakeTerminal.new()

// What the terminal showed just before it was put back. The bytes that were sent may skip spaces.
fn last_screen() -> Text {
  var screen = tui.Pane.new(80, 24, 0)
  _ = screen.push(Stdout.out.cut_bytes("\x1b[?1049l").0)
  screen.frame(0).text()
}

test "q quits, and the terminal is put back" {
  // If the q were lost, the program would rightly keep running.
  run_as_written()
  Stdin.after(1s, " ")
  Stdin.after(2s, "q")
  expect main() == 0 and Terminal.mode is :normal
  expect Stdout.out.contains("The Procession")
}

test "--seed chooses the hall" {
  run_as_written()
  Env.arguments = ["--seed", "3"]
  Stdin.after(1s, " ")
  Stdin.after(15s, "q")
  expect main() == 0 and last_screen().contains("hall 3 ")
}

test "a seed that's out of range is refused" {
  run_as_written()  // A damaged copy of one of these could be a good seed.
  Env.arguments = ["--seed", each("-1", "4294967296", "soon")]
  expect main() == 2
}

test "Ctrl-C isn't a success" {
  run_as_written()
  Stdin.after(1s, "\x03")
  expect main() == 130
}

test "the terminal is put back after SIGTERM" {
  run_as_written()  // If the signal were lost, the program would rightly keep running.
  Signals.after(1s, :term)
  _ = main()
  expect Terminal.mode is :normal and Signals.exit_signal == :term
}

test "it says so if there's no terminal" {
  Terminal.attached = false
  expect main() == 1 and Log.lines.any(line => line.contains("can't use the terminal"))
}

test "--tour opens the tour at that ceremony's card, in the seed's hall" {
  run_as_written()
  (number, title) = each(("1", "Drainage"), ("2", "Wedding"), ("3", "Funeral"))
  Env.arguments = ["--seed", "7", "--tour", number]
  Stdin.after(1s, "q")
  expect main() == 0 and last_screen().contains(title)
  expect last_screen().contains("Ceremony {number} of 3, in hall 7")
}

test "any other ceremony is refused with a message, before the screen is taken over" {
  run_as_written()
  Env.arguments = ["--tour", each("0", "4", "x", "-1")]
  expect main() == 2 and Log.lines.any(line => line.contains("--tour"))
  expect Stdout.out.is_empty() and Terminal.mode is :normal
}

test "on the real loop, play adds up across quick pauses and shrinkings of the window" {
  run_as_written()
  Env.arguments = ["--seed", "5"]
  Stdin.after(1s, " ")
  is_by_key = each(true, false)
  for turn in 1..=90 {
    time = 1s + 60ms * turn
    (columns, rows) = if turn % 2 == 1 { (60, 20) } else { (80, 24) }
    if is_by_key {
      Stdin.after(time, "p")
    } else {
      Terminal.after(time, columns, rows)
      Signals.after(time, :winch)
    }
  }

  // By 6.4 seconds, play has run for 2.7, and so the giggle has 8.2 left.
  (quit_at, has_died) = each((14_550ms, false), (14_650ms, true))
  Stdin.after(quit_at, "q")
  expect main() == 0 and last_screen().contains("THE GIGGLE HAS DIED OUT") == has_died
}
