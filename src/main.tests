// These tests run the real main on a fake terminal. Time is simulated, so waiting takes no time.
import sockets { FakeSignals }
import system { FakeEnv, FakeLog, FakeStdin, FakeStdout }
import unix { FakeTerminal }

with Env = FakeEnv.new(),
  Log = FakeLog.new(),
  Signals = FakeSignals.new(),
  Stdin = FakeStdin { input: [], stays_open: true },
  Stdout, Console = FakeStdout.new(),
  Terminal = FakeTerminal.new()

test "q quits, and the terminal is put back" {
  // If the q were lost, the program would rightly keep running.
  run_as_written()
  Stdin.after(1s, "\r")
  Stdin.after(2s, "qyq")
  expect main() == 0 and Terminal.mode is :normal
  expect Stdout.out.contains("North")
}

test "on a terminal that's too small, the question ends with success by y, and not by Ctrl-C" {
  run_as_written()
  (key, status) = each(("y", 0), ("\x03", 130))
  Terminal.columns = 70
  Env.arguments = ["--case", "2"]
  Stdin.after(1s, "q")
  Stdin.after(2s, key)
  expect main() == status and Terminal.mode is :normal and Stdout.out.contains("Escape")
}

test "Ctrl-C isn't a success" {
  run_as_written()
  Stdin.after(1s, "\x03")
  expect main() == 130
}

test "the terminal is put back after SIGTERM" {
  run_as_written()  // If the signal were lost, the program would rightly keep running.
  Signals.after(1s, :term)
  _ = main()
  expect Terminal.mode is :normal and Signals.exit_signal == :term
}

test "it says so if there's no terminal" {
  Terminal.attached = false
  expect main() == 1 and Log.lines.any(line => line.contains("can't use the terminal"))
}

test "the options go straight to a case" {
  run_as_written()
  Env.arguments = ["--rank", "inspector", "--case", "12"]
  Stdin.after(1s, "qyq")
  expect main() == 0 and Stdout.out.contains("Inspector, case 12")
}

test "--rank assessor starts a case in a damp year" {
  run_as_written()
  Env.arguments = ["--rank", "assessor", "--case", "7"]
  Stdin.after(1s, "d")
  Stdin.after(2s, "dqyq")
  expect main() == 0 and Stdout.out.contains("Assessor, case 7") and Stdout.out.contains("damp")
}

test "a case or a rank that doesn't exist is refused" {
  run_as_written()
  Env.arguments = [each("--case", "--rank"), each("0", "-3", "x", "99999999999999999999")]
  expect main() == 2
}

test "a case is won from start to finish" {
  run_as_written()
  Env.arguments = ["--case", "1"]
  Stdin.after(1s, " wcj way")
  Stdin.after(2s, "\rqq")
  expect main() == 0 and Stdout.out.contains("You're right. It was the River shed.")
}
