// These tests run the real main on a fake terminal. Time is simulated, so waiting takes no time.
import sockets { FakeSignals }
import system { FakeDisk, FakeEnv, FakeLog, FakeStdin, FakeStdout }
import tasks
import unix { FakeTerminal }

fn disk_with_level() -> FakeDisk {
  var disk = FakeDisk.new()
  disk.files["level.txt"] = copy ".<@.*\n".bytes
  disk
}

with Env = FakeEnv { vars: Map(), arguments: ["level.txt"] },
  Fs, Disk, FileInfo, FileControl = disk_with_level(),
  Log = FakeLog.new(),
  Signals = FakeSignals.new(),
  Stdin = FakeStdin { input: [], stays_open: true },
  Stdout, Console = FakeStdout.new(),
  Terminal = FakeTerminal.new()

test "q quits, and the terminal is put back" {
  // If the q were lost, the program would rightly keep running.
  run_as_written()
  Stdin.after(1s, "h")
  Stdin.after(2s, "q")
  expect main() == 0 and Terminal.mode is :normal
  expect Stdout.out.contains("HOPELESS")
}

test "Ctrl-C isn't a success" {
  run_as_written()
  Stdin.after(1s, "\x03")
  expect main() == 130
}

test "the terminal is put back after SIGTERM" {
  run_as_written()  // If the signal were lost, the program would rightly keep running.
  Signals.after(1s, :term)
  _ = main()
  expect Terminal.mode is :normal and Signals.exit_signal == :term
}

test "it says so if there's no terminal" {
  Terminal.attached = false
  expect main() == 1 and Log.lines.any(line => line.contains("can't use the terminal"))
}

test "it says so if the level can't be read" {
  Env.arguments = ["missing.txt"]
  expect main() == 1 and Log.lines.any(line => line.contains("no such file"))
}

test "a budget has to be positive" {
  Env.arguments = ["level.txt", "--budget", "0"]
  expect main() == 2
}

test "an edit by another program is noticed" {
  run_as_written()
  Stdin.after(2s, "q")
  (edited, expected) = each((".<@#*\n", "HOPELESS"), (".<@..\n", "needs an exit"))
  (code, _) = tasks.all(
    () => main(),
    () => {
      _ = tasks.sleep(1s)
      expect Stdout.out.contains("ATTAINABLE") and not Stdout.out.contains(expected)
      Fs.files["level.txt"] = copy edited.bytes
    },
  )
  expect code == 0 and Stdout.out.contains(expected)
}
