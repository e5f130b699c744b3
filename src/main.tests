// These tests run the real main on a fake terminal. Time is simulated, so waiting takes no time.
import sockets { FakeSignals }
import system { FakeDisk, FakeEnv, FakeLog, FakeStdin, FakeStdout }
import unix { FakeTerminal }

with Env = FakeEnv { vars: Map.of_pairs([("HOME", "/home/ann")]) },
  Fs, Disk, FileInfo, FileControl = FakeDisk.new(),
  Log = FakeLog.new(),
  Signals = FakeSignals.new(),
  Stdin = FakeStdin { input: [], stays_open: true },
  Stdout, Console = FakeStdout.new(),
  Terminal = FakeTerminal.new()

test "q quits, and the terminal is put back" {
  // If the q were lost, the program would rightly keep running.
  run_as_written()
  Stdin.after(2s, "q")
  expect main() == 0 and Terminal.mode is :normal
  expect Stdout.out.contains("The Great Flood")
}

test "a key that comes right after Esc isn't lost" {
  run_as_written()
  Stdin.after(1s, "\x1bq")
  Stdin.after(3s, "\x03")  // This ends the test if the q was lost.
  expect main() == 0
}

test "Ctrl-C isn't a success" {
  run_as_written()
  Stdin.after(1s, "\x03")
  expect main() == 130
}

test "with someone marked, q and y end the game well, and Ctrl-C ends it at once" {
  run_as_written()
  Env.arguments = ["--no-save"]
  (typed, status) = each(
    ("h\rhqy", 0),
    ("h\rhqY", 0),
    ("h\rh\x03", 130),
    ("h\rhqqy\x03", 130),
    ("h\rh\rh\r\r\r?q\x1bq\x03", 130),
  )
  Stdin.after(1s, "\r{typed}")
  expect main() == status and Terminal.mode is :normal
}

test "the keys for quitting work in a window that has become too small" {
  run_as_written()
  Env.arguments = ["--no-save"]
  (typed, status) = each(("qy", 0), ("\x03", 130), ("q\x03", 130), ("uqny\x03", 130))
  Stdin.after(1s, "\rh\r")
  Terminal.after(2s, 30, 10)
  Signals.after(2s, :winch)
  Stdin.after(3s, typed)
  expect main() == status and Stdout.out.contains("Enlarge")
}

test "in a window that starts too small, keys that were typed ahead mark nobody" {
  run_as_written()
  Env.arguments = ["--no-save"]
  Terminal.rows = 19
  Stdin.input = "\r\rq\x03".bytes
  expect main() == 0
}

test "the terminal is put back after SIGTERM" {
  run_as_written()  // If the signal were lost, the program would rightly keep running.
  Signals.after(1s, :term)
  _ = main()
  expect Terminal.mode is :normal and Signals.exit_signal == :term
}

test "it says so if there's no terminal" {
  Terminal.attached = false
  expect main() == 1 and Log.lines.any(line => line.contains("can't use the terminal"))
}

test "a cemetery's number has to be in range" {
  Env.arguments = [each("-1", "4294967296", "north")]
  expect main() == 2
}

test "a number on the command line picks that cemetery" {
  run_as_written()
  Env.arguments = ["644"]
  Stdin.after(2s, "q")
  expect main() == 0 and Stdout.out.contains("no. 644, where 3,824 are buried")
}

test "--no-save touches no file, and can't be given with --saves" {
  run_as_written()
  Env.arguments = ["--no-save"]
  Stdin.after(1s, "\r\rqy")
  expect main() == 0
  Env.arguments = ["--no-save", "--saves", "saves"]
  expect main() == 2 and Fs.changes_tried == 0
}
