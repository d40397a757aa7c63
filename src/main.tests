// These tests run the real main on a fake terminal. Time is simulated, so waiting takes no time.
import sockets { FakeSignals }
import system { FakeDisk, FakeEnv, FakeLog, FakeStdin, FakeStdout }
import tasks
import unix { FakeTerminal }
import extra/tui
import ./keyboard { ctrl_c, ctrl_k, ctrl_o, ctrl_r, ctrl_s, enter, pasted, right }

fn disk_with_level() -> FakeDisk {
  var disk = FakeDisk.new()
  disk.files["level.txt"] = copy ".<@.*\n".bytes
  disk
}

with Env = FakeEnv { vars: Map(), arguments: ["level.txt"] },
  Fs, Disk, FileInfo, FileControl = disk_with_level(),
  Log = FakeLog.new(),
  Signals = FakeSignals.new(),
  Stdin = FakeStdin { input: [], stays_open: true },
  Stdout, Console = FakeStdout.new(),
  Terminal = FakeTerminal.new()

// Only what has changed is sent for each frame, so the output is played on a terminal emulator.
fn last_screen() -> Text {
  (while_open, _) = Stdout.out.cut_bytes("\x1b[?1049l")
  var pane = tui.Pane.new(80, 24, 0)
  _ = pane.push(while_open)
  pane.frame(0).text()
}

test "q quits, and the terminal is put back" {
  // If the q were lost, the program would rightly keep running.
  run_as_written()
  Stdin.after(1s, "h")
  Stdin.after(2s, "q")
  expect main() == 0 and Terminal.mode is :normal
  expect last_screen().contains("HOPELESS")
}

test "Ctrl-C isn't a success" {
  run_as_written()
  Stdin.after(1s, ctrl_c)
  expect main() == 130
}

test "the terminal is put back after SIGTERM" {
  run_as_written()  // If the signal were lost, the program would rightly keep running.
  Signals.after(1s, :term)
  _ = main()
  expect Terminal.mode is :normal and Signals.exit_signal == :term
}

test "it says so if there's no terminal" {
  Terminal.attached = false
  expect main() == 1 and Log.lines.any(line => line.contains("can't use the terminal"))
}

test "it says so if the level can't be read" {
  Env.arguments = ["missing.txt"]
  expect main() == 1 and Log.lines.any(line => line.contains("no such file"))
}

test "it says so if the level is a folder" {
  io.make_folders("levels")
  Env.arguments = ["levels"]
  expect main() == 1 and Log.lines.any(line => line.contains("it's a folder"))
}

test "a budget has to be positive" {
  Env.arguments = ["level.txt", "--budget", "0"]
  expect main() == 2
}

test "-b sets the walking budget" {
  run_as_written()
  Env.arguments = ["level.txt", "-b", "8"]
  Stdin.after(1s, "q")
  expect main() == 0 and last_screen().contains("Budget    8 ")
}

test "--check needs no terminal" {
  Terminal.attached = false
  Env.arguments = ["level.txt", "--check"]
  expect main() == 3 and Log.lines.is_empty()
  expect Stdout.out == "Exit: attainable\nTrap: line 1, column 2, left: ←\nComplete.\n"
}

test "the check has a budget of its own, which has to be positive" {
  (option, budget, code) =
    each(("--budget", "1", 3), ("--check-budget", "1", 4), ("--check-budget", "0", 2))
  Env.arguments = ["level.txt", "--check", option, budget]
  expect main() == code
}

test "the check's budget applies on the screen too" {
  run_as_written()
  Env.arguments = ["level.txt", "--check-budget", "1"]
  Stdin.after(1s, "c")
  Stdin.after(2s, "q")
  expect main() == 0 and last_screen().contains(each("Check budget 1 ", "there may be more."))
}

test "an option can set a budget that + can't, and - still halves it" {
  run_as_written()
  Env.arguments = ["level.txt", "--budget", "20000000", "--check-budget", "20000000"]
  (keys, expected) = each(
    ("+", "Budget    20,000,000 "),
    ("+-", "Budget    10,000,000 "),
    ("c+", "Check budget 20,000,000 "),
    ("c+-", "Check budget 10,000,000 "),
  )
  Stdin.after(1s, keys)
  Stdin.after(2s, "q")
  expect main() == 0 and last_screen().contains(expected)
}

test "--check prints only a message if the level is unreadable or has a mistake" {
  Fs.files["wrong.txt"] = copy "; a comment\n@?*\n".bytes
  (name, message) =
    each(("missing.txt", "no such file"), ("wrong.txt", "walk: Line 2, column 2: ? isn't a tile."))
  Env.arguments = [name, "--check"]
  expect main() == 1 and Stdout.out.is_empty() and Log.lines.any(line => line.contains(message))
}

test "an edit by another program is noticed" {
  run_as_written()
  Stdin.after(2s, "q")
  (edited, expected) = each((".<@#*\n", "HOPELESS"), (".<@..\n", "needs an exit"))
  (code, _) = tasks.all(
    () => main(),
    () => {
      _ = tasks.sleep(1s)
      expect last_screen().contains("ATTAINABLE") and not last_screen().contains(expected)
      Fs.files["level.txt"] = copy edited.bytes
    },
  )
  expect code == 0 and last_screen().contains(expected)
}

test "an edit is noticed while a key is held down, or the help is open" {
  run_as_written()
  Stdin.after(500ms, each("x", "?"))
  for tenths in 6..15 { Stdin.after(100ms * tenths, "u") }
  Stdin.after(2s, "q")
  (code, _) = tasks.all(
    () => main(),
    () => {
      _ = tasks.sleep(1s)
      Fs.files["level.txt"] = copy ".<@#*\n".bytes
      _ = tasks.sleep(350ms)
      expect not last_screen().contains("ATTAINABLE") and last_screen().contains("HOPELESS")
    },
  )
  expect code == 0
}

test "an edit on the screen is saved, and the level is judged again" {
  run_as_written()
  Stdin.after(1s, "e{right}#{ctrl_s}")
  Stdin.after(2s, "q")
  expect main() == 0 and Fs.files["level.txt"] == ".<@#*\n"
  expect last_screen().contains(each("verdicts were discarded", "HOPELESS"))
}

test "lines that are inserted, deleted and pasted are saved" {
  run_as_written()
  Fs.files["level.txt"] = copy "@.*\n###\n".bytes
  Stdin.after(1s, "e{ctrl_o}; hi{enter}{enter}{ctrl_k}{pasted(".a\n.A")}{ctrl_s}")
  Stdin.after(2s, "q")
  expect main() == 0 and Fs.files["level.txt"] == "; hi\n@.*\n.a\n.A\n"
}

test "a save asks before it replaces another program's edit" {
  run_as_written()
  Stdin.after(1s, "e{right}#")
  Stdin.after(2100ms, ctrl_s)
  Stdin.after(4s, "{ctrl_r}q")
  (code, _) = tasks.all(
    () => main(),
    () => {
      // This comes too late for the regular reload to see it before the save.
      _ = tasks.sleep(2090ms)
      Fs.files["level.txt"] = copy "@*\n".bytes
      _ = tasks.sleep(1s)
      expect Fs.files["level.txt"] == "@*\n" and last_screen().contains("Press Ctrl-R")
    },
  )
  expect code == 0 and Fs.files["level.txt"] == ".<@#*\n"
}

test "a draft that can't be saved stays open, and is printed after Ctrl-C" {
  run_as_written()
  Fs.free_bytes = 0
  Stdin.after(1s, "e{right}#{ctrl_s}")
  Stdin.after(2s, ctrl_c)
  expect main() == 130 and Fs.files["level.txt"] == ".<@.*\n"
  expect last_screen().contains("Not saved") and Stdout.out.contains("your draft:\n.<@#*\n")
}

// Opens the editor on `@.*`, types over the dot, and closes the terminal.
fn type_and_hang_up(typed: Str) {
  Fs.files["level.txt"] = copy "@.*\n".bytes
  Stdin.after(1s, "e{right}{typed}")
  Signals.after(2s, :hup)
  _ = main()
}

test "closing the terminal keeps a changed draft beside the level" {
  run_as_written()
  type_and_hang_up("a")
  expect Fs.files.get("level.txt.draft") == copy "@a*\n".bytes and Signals.exit_signal == :hup
  expect Fs.files["level.txt"] == "@.*\n" and Fs.files.size == 2
}

test "a second draft takes the next name" {
  run_as_written()
  Fs.files["level.txt.draft"] = copy "@a*\n".bytes
  type_and_hang_up("b")
  expect Fs.files.get("level.txt.draft2") == copy "@b*\n".bytes
  expect Fs.files["level.txt.draft"] == "@a*\n" and Fs.files.size == 3
}

test "an unchanged draft leaves nothing" {
  run_as_written()
  type_and_hang_up(each("", "."))
  expect Fs.files.keys() == ["level.txt"]
}

test "a draft that can't be kept is still printed, with the reason" {
  run_as_written()
  Fs.free_bytes = 0
  type_and_hang_up("a")
  expect Fs.files.keys() == ["level.txt"] and Stdout.out.contains("your draft:\n@a*\n")
  expect Log.lines.any(line => line.contains("can't keep the draft"))
}
