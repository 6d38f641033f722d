// These tests run the real main on a fake terminal. Time is simulated, so waiting takes no time.
import sockets { FakeSignals }
import system { FakeEnv, FakeLog, FakeStdin, FakeStdout }
import unix { FakeTerminal }

with Env = FakeEnv.new(),
  Log = FakeLog.new(),
  Signals = FakeSignals.new(),
  Stdin = FakeStdin { input: [], stays_open: true },
  Stdout, Console = FakeStdout.new(),
  Terminal = FakeTerminal.new()

test "q quits, the terminal is put back, and the report is printed" {
  // If the q were lost, the program would rightly keep running.
  run_as_written()
  Stdin.after(1s, " ")
  Stdin.after(2s, "q")
  expect main() == 0 and Terminal.mode is :normal
  expect Stdout.out.contains("PAUSED") and Stdout.out.contains("+ in the pipes")
  expect not Stdout.out.contains("each trial")
}

test "q closes the help, and only a second q quits" {
  run_as_written()
  started = Clock.monotonic()
  Stdin.after(1s, "nb ?q")
  Stdin.after(2s, "q")
  expect main() == 0 and Clock.monotonic() - started >= 2s
  expect Stdout.out.utf8() is some(printed)
    and printed.lines().last_items(8) == [
      "Street  Homes      now  past week     ever  past week    in all",
      "",
      "Pumped in            135,000 L",
      "= used at taps             0 L",
      "+ flushed                  0 L",
      "+ drained for works        0 L",
      "+ in the tank        135,000 L",
      "+ in the pipes             0 L",
    ]
}

test "Ctrl-C isn't a success" {
  run_as_written()
  Stdin.after(1s, "\x03")
  expect main() == 130
}

test "the terminal is put back after SIGTERM" {
  run_as_written()  // If the signal were lost, the program would rightly keep running.
  Signals.after(1s, :term)
  _ = main()
  expect Terminal.mode is :normal and Signals.exit_signal == :term
}

test "it says so if there's no terminal" {
  Terminal.attached = false
  expect main() == 1 and Log.lines.any(line => line.contains("can't use the terminal"))
}

test "quitting prints the village's trials after the report" {
  run_as_written()
  Stdin.after(1s, "nbt")
  Stdin.after(2s, "cdt")
  Stdin.after(3s, "ctq")
  expect main() == 0
  expect Stdout.out.utf8() is some(printed)
    and printed.lines().last_items(7) == [
      "+ in the pipes         3,534 L",
      "",
      "The village, in the last four of each trial's eight weeks",
      "       Refill  Refill    Stale     Stale  Stale           Homes",
      "Trial    from   up to  streets     water  share  Flushed  short",
      "1         60%     90%        0       0 L      -      0 L    0 L",
      "2         60%     90%        1  44,800 L   100%      0 L    0 L",
    ]
}
