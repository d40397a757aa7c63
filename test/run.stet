// Types into the built program, PROGRAM, on a terminal of its own, and checks what it draws.
import exec
import io
import net
import settings
import tasks
import extra/tui

// This is a program of its own, so it can't import the helpers in src/.
const keep: [u8] = embed "../levels/keep.txt"
const down = "\x1b[B"
const left = "\x1b[D"
const escape = "\x1b"
const enter = "\r"
const ctrl_s = "\x13"

// Plays the program's output on `screen`, which is a terminal emulator, until that shows `text`.
fn wait_for(terminal: net.Conn, edit screen: tui.Pane, text: Str) {
  while not screen.frame(0).text().contains(text) {
    output = tasks.limit_waits(30s, () => terminal.next()) catch _ { none }
    _ = screen.push(output else panic("it didn't show {text}, but {screen.frame(0).text()}"))
  }
}

fn expect_shown(screen: tui.Pane, text: Str, is_shown: Bool = true) {
  frame = screen.frame(0).text()
  if frame.contains(text) != is_shown { panic("it's wrong about {text} in {frame}") }
}

// Presses x, and returns the length of the route, which has to appear within a second.
fn ask_for_the_way_out(terminal: net.Conn, edit screen: tui.Pane) -> Int {
  asked_at = Clock.monotonic()
  terminal.add("x".bytes)
  wait_for(terminal, edit screen, "Space takes the next.")
  delay = Clock.monotonic() - asked_at
  if delay > 1s { panic("the route took {delay}") }
  number_after(screen, "route to the exit: ")
}

fn number_after(screen: tui.Pane, text: Str) -> Int {
  screen.frame(0).text().cut_text(text).1?.cut(' ').0.to_int() else panic("no number after {text}")
}

fn walk_rewind_and_mend(terminal: net.Conn, edit screen: tui.Pane) {
  wait_for(terminal, edit screen, "ATTAINABLE")
  terminal.add("h".bytes)
  wait_for(terminal, edit screen, "HOPELESS")
  terminal.add("r".bytes)
  wait_for(terminal, edit screen, "Rewound to just before step 1")

  // Pave over the drop in the editor, and save with Ctrl-S.
  terminal.add("e{left}.{ctrl_s}".bytes)
  wait_for(terminal, edit screen, "none from here")
  if io.read_text("level.txt") != "..@.*\n" { panic("the edit wasn't saved") }
}

// The Keep is too large for the walking budget, so every verdict on it comes from the check.
fn check_the_keep(terminal: net.Conn, edit screen: tui.Pane) {
  io.save("level.txt", keep)
  wait_for(terminal, edit screen, "UNKNOWN")
  terminal.add("c".bytes)
  wait_for(terminal, edit screen, "Complete.")
  expect_shown(screen, "ATTAINABLE")
}

fn follow_the_last_trap(terminal: net.Conn, edit screen: tui.Pane) {
  terminal.add(down.repeat(4).bytes)
  wait_for(terminal, edit screen, "▸ Trap: line 15, column 29, down")

  offer = "A route into the trap: "
  terminal.add(enter.bytes)
  wait_for(terminal, edit screen, "Space takes the next.")
  steps = number_after(screen, offer)
  for to_go in reverse 1..steps {
    terminal.add(" ".bytes)
    wait_for(terminal, edit screen, "{offer}{to_go} step")
    expect_shown(screen, "ATTAINABLE")
  }

  terminal.add(" ".bytes)
  wait_for(terminal, edit screen, "Spoiled by step {steps} (")
  expect_shown(screen, "HOPELESS")
  terminal.add("r".bytes)
  wait_for(terminal, edit screen, "which spoiled it.")
  expect_shown(screen, "Rewound to just before step {steps} (")
  expect_shown(screen, "!")
}

// She asks from deep inside the Keep, and then follows the route from its start.
fn follow_the_way_out(terminal: net.Conn, edit screen: tui.Pane) {
  _ = ask_for_the_way_out(terminal, edit screen)

  terminal.add("0".bytes)
  wait_for(terminal, edit screen, "@ · · · · · · ██")
  wait_for(terminal, edit screen, "Exit      within ")
  steps = ask_for_the_way_out(terminal, edit screen)
  expect_shown(screen, "Exit      within {steps} steps")
  terminal.add(" ".repeat(steps).bytes)
  wait_for(terminal, edit screen, "You reached the exit in {steps} steps.")
  terminal.add("0".bytes)
  wait_for(terminal, edit screen, "Exit      within {steps} steps")
}

fn discard_the_check_by_an_edit(terminal: net.Conn, edit screen: tui.Pane) {
  io.save("level.txt", keep.replace("twenty", "20"))
  wait_for(terminal, edit screen, "The budget ran out before an exit was found.")
  expect_shown(screen, "UNKNOWN")
  expect_shown(screen, "!", is_shown: false)
}

fn stop_a_check(terminal: net.Conn, edit screen: tui.Pane) {
  terminal.add("c".bytes)
  wait_for(terminal, edit screen, "Checking…")
  terminal.add(escape.bytes)
  wait_for(terminal, edit screen, "u undo")
}

fn judge_a_huge_room(terminal: net.Conn, edit screen: tui.Pane) {
  terminal.add("++".bytes)
  wait_for(terminal, edit screen, "Budget    800,000")

  // This room takes exactly the whole budget, and one more tile is too many.
  room = "@{".".repeat(999)}\n{"{".".repeat(1000)}\n".repeat(799)}"
  io.save("level.txt", "{room}#\n#\n*\n")
  wait_for(terminal, edit screen, "HOPELESS")
  io.save("level.txt", "{room}.\n#\n*\n")
  wait_for(terminal, edit screen, "UNKNOWN")
}

fn main() {
  program = settings.program("PROGRAM") else panic("PROGRAM isn't set")
  options = exec.Start {
    input: :terminal,
    output: :terminal,
    rows: 24,
    columns: 80,
    input_permit: exec.any_input(),
  }

  io.save("level.txt", ".<@.*\n")
  :started(child) = exec.start("{program} level.txt", options) else panic("it didn't start")
  terminal = Exec.stream(child, :input) else panic("it has no terminal")
  var screen = tui.Pane.new(80, 24, 0)

  // Each of these carries on from where the one before left her.
  walk_rewind_and_mend(terminal, edit screen)
  check_the_keep(terminal, edit screen)
  follow_the_last_trap(terminal, edit screen)
  follow_the_way_out(terminal, edit screen)
  discard_the_check_by_an_edit(terminal, edit screen)
  stop_a_check(terminal, edit screen)
  judge_a_huge_room(terminal, edit screen)

  io.remove("level.txt")
  wait_for(terminal, edit screen, "The lamp is off.")
  terminal.add("q".bytes)

  // Read to the end, since it can't end while the terminal's buffer is full.
  while tasks.limit_waits(10s, () => terminal.next()) is not none {}
  if not exec.wait_for_end(child) is :exited(0) { panic("it didn't end cleanly") }
}
