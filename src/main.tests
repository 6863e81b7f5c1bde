// These tests run the real main on a fake terminal. Time is simulated, so waiting takes no time.
import sockets { FakeSignals }
import system { FakeEnv, FakeLog, FakeStdin, FakeStdout }
import unix { FakeTerminal }
import extra/tui

with Env = FakeEnv.new(),
  Log = FakeLog.new(),
  Signals = FakeSignals.new(),
  Stdin = FakeStdin { input: [], stays_open: true },
  Stdout, Console = FakeStdout.new(),
  Terminal = FakeTerminal.new()

// What was on the screen just before the program left it.
fn last_screen(output: [u8]) -> Text {
  var pane = tui.Pane.new(80, 24, 0)
  _ = pane.push(output.cut_bytes("\x1b[?1049l").0)
  pane.frame(0).text()
}

test "q quits, and the terminal is put back" {
  // If the q were lost, the program would rightly keep running.
  run_as_written()
  Stdin.after(2s, "q")
  expect main() == 0 and Terminal.mode is :normal
  expect Stdout.out.contains("A Blanket Over the County")
}

test "Ctrl-C isn't a success" {
  run_as_written()
  Stdin.after(1s, "\x03")
  expect main() == 130
}

test "the terminal is put back after SIGTERM" {
  run_as_written()  // If the signal were lost, the program would rightly keep running.
  Signals.after(1s, :term)
  _ = main()
  expect Terminal.mode is :normal and Signals.exit_signal == :term
}

test "y quits a game that's under way, and the terminal is put back" {
  run_as_written()
  Env.arguments = ["--county", "11"]
  Stdin.after(1s, "\rq")
  Stdin.after(11s, "y")
  expect main() == 0 and Terminal.mode is :normal
  screen = last_screen(Stdout.out)
  expect screen.contains("Quit this game?") and screen.contains("Rival    8")
}

fn resize_after(time: Duration, columns: Int, rows: Int) {
  Terminal.after(time, columns, rows)
  Signals.after(time, :winch)
}

test "Ctrl-C stops the program with the question open, after a resize" {
  run_as_written()
  Env.arguments = ["--county", "11"]
  Stdin.after(1s, "\r")
  resize_after(5s, 60, 20)
  Stdin.after(6s, "q")
  resize_after(7s, 80, 24)
  Stdin.after(8s, "\x03")
  expect main() == 130 and last_screen(Stdout.out).contains("│  Quit this game?")
}

test "a signal stops the program with the question open" {
  run_as_written()
  Env.arguments = ["--county", "11"]
  Stdin.after(1s, "\rq")
  Signals.after(2s, :term)
  _ = main()
  expect Terminal.mode is :normal and Signals.exit_signal == :term
  expect last_screen(Stdout.out).contains("Quit this game?")
}

test "it says so if there's no terminal" {
  Terminal.attached = false
  expect main() == 1 and Log.lines.any(line => line.contains("can't use the terminal"))
}

test "--county chooses the map" {
  run_as_written()
  Env.arguments = ["--county", "42"]
  Stdin.after(1s, "q")
  expect main() == 0 and Stdout.out.contains("county 42")
}

test "--rival chooses the rival, who answers a move" {
  run_as_written()
  Env.arguments = ["--county", "42", "--rival", "cunning"]
  Stdin.after(1s, "\r")
  Stdin.after(5s, "qy")
  expect main() == 0 and Stdout.out.contains("cunning rival")
  expect last_screen(Stdout.out).contains("Your rival unfolded")
}

test "n keeps the rival that --rival chose" {
  run_as_written()
  Env.arguments = ["--county", "11", "--rival", "cunning"]
  Stdin.after(1s, "n")
  Stdin.after(2s, "q")
  expect main() == 0
  screen = last_screen(Stdout.out)
  expect screen.contains("cunning rival") and not screen.contains("county 11,")
  expect screen.contains("You      8") and screen.contains("Rival    8")
}

test "an unknown rival is refused, and the error names those that there are" {
  Env.arguments = ["--rival", "fierce"]
  expect main() == 2 and Stdout.out.is_empty()
  errors = Log.lines.join("\n")
  expect ["sleepy", "keen", "cunning"].all(name => errors.contains(name))
}

test "a county's number can't be negative or a word" {
  Env.arguments = ["--county", each("-1", "kent")]
  expect main() == 2
}

test "Esc puts the scissors down, even with an arrow right behind it" {
  run_as_written()
  Env.arguments = ["--county", "11"]
  Stdin.after(1s, "s")
  Stdin.after(2s, "\x1b\x1b[B")
  Stdin.after(3s, "\r")
  Stdin.after(4s, "qy")
  expect main() == 0 and last_screen(Stdout.out).contains("You unfolded 8 squares")
}

// The screen after these keys have been typed, with this long between one and the next.
fn screen_after(keys: [Str], gap: Duration) -> Text {
  Env.arguments = ["--county", "11"]
  Stdout.out = []
  for index, key in keys { Stdin.after(1s + gap * index, key) }
  Stdin.after(2s + gap * keys.size, "\x03")
  _ = main()
  last_screen(Stdout.out)
}

// These keys make no move, so time doesn't change what they do.
fn each_idle_key() -> Str {
  each("\x1b", "\x1b[A", "\x1b[C", "\t", "\x1b[Z", "-", "_", "s", "h", "?")
}

test "keys do the same however fast they arrive" {
  run_as_written()  // Both runs have to get all of their keys.
  set_time_limit(120s)
  keys = [each("\t", "s", "p", "?"), each_idle_key(), each_idle_key()]
  expect screen_after(keys, gap: 1ms) == screen_after(keys, gap: 1s)
}

test "keys that arrive together with q go to the question, and then to the game" {
  run_as_written()
  (keys, expected) = each(
    ("\rq\r \tuq", "Quit this game?"),
    ("\r?qq", "Quit this game?"),
    ("\rqnny", "Edge 1 of 3 facing east, 3 deep: covers 12 squares."),
    ("\rq\x1byu", "Yours is the red blanket."),
  )
  Env.arguments = ["--county", "11"]
  Stdin.after(1s, keys)
  Stdin.after(10s, "\x03")
  expect main() == 130 and last_screen(Stdout.out).contains(expected)
}

test "a plan plays itself out by the clock, unless an Esc comes right behind it" {
  run_as_written()
  (keys, expected) = each(("p\x1b[C\r", "Rival   78"), ("p\x1b[C\r\x1b\t", "You     28"))
  Env.arguments = ["--county", "11"]
  Stdin.after(1s, "\r")
  Stdin.after(4s, "\r")
  Stdin.after(7s, keys)
  Stdin.after(15s, "\x03")
  expect main() == 130 and last_screen(Stdout.out).contains(expected)
}

test "keys right behind an x neither pass again nor move, but u takes it back" {
  run_as_written()
  (keys, expected) = each(("xxx\r", "Rival   14"), ("px\rx", "Rival   14"), ("xu", "Rival    8"))
  Env.arguments = ["--county", "11"]
  Stdin.after(1s, keys)
  Stdin.after(10s, "\x03")
  expect main() == 130
  screen = last_screen(Stdout.out)
  expect screen.contains("You      8") and screen.contains(expected)
}
