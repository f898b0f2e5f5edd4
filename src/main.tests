// These tests run the real main on a fake terminal. Time is simulated, so waiting takes no time.
import sockets { FakeSignals }
import system { FakeEnv, FakeLog, FakeStdin, FakeStdout }
import unix { FakeTerminal }

with Env = FakeEnv.new(),
  Log = FakeLog.new(),
  Signals = FakeSignals.new(),
  Stdin = FakeStdin { input: [], stays_open: true },
  Stdout, Console = FakeStdout.new(),
  Terminal = FakeTerminal.new()

test "q quits, and the terminal is put back" {
  // If the q were lost, the program would rightly keep running.
  run_as_written()
  Stdin.after(1s, "l")
  Stdin.after(2s, "q")
  expect main() == 0 and Terminal.mode is :normal
  expect Stdout.out.contains("BLAME THE DOG")
}

test "Ctrl-C isn't a success" {
  run_as_written()
  Stdin.after(1s, "\x03")
  expect main() == 130
}

test "the terminal is put back after SIGTERM" {
  run_as_written()  // If the signal were lost, the program would rightly keep running.
  Signals.after(1s, :term)
  _ = main()
  expect Terminal.mode is :normal and Signals.exit_signal == :term
}

test "it says so if there's no terminal" {
  Terminal.attached = false
  expect main() == 1 and Log.lines.any(line => line.contains("can't use the terminal"))
}

test "--day chooses the day to start on" {
  run_as_written()
  (args, title, knows_gaps): (List<Text>, Str, Bool) = each(
    ([], "Friday", false),
    (["--day", "friday"], "Friday", false),
    (["--day", "saturday"], "Saturday", true),
    (["--day", "sunday"], "Sunday", true),
  )
  Env.arguments = args
  Stdin.after(1s, " ")
  Stdin.after(2s, "q")
  expect main() == 0 and Stdout.out.contains(title)
  expect Stdout.out.contains("><") == knows_gaps
}

test "any other day is refused before a screen opens, with the three that there are" {
  Env.arguments = ["--day", each("monday", "sat", "Sunday", "")]
  expect main() == 2 and Stdout.out.is_empty()
  expect Log.lines.any(line => ["friday", "saturday", "sunday"].all(day => line.contains(day)))
}
