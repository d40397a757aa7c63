// Keeps a draft from being lost when the program ends with the editor open.
import io
import printf
import unix { SignalKind }
import ./app { App }

// Prints a changed draft, and keeps it in a file too if there may be no terminal to read it on.
pub fn rescue_draft(app: App, path: Path, received: SignalKind?) {
  draft = app.draft else return
  if not draft.editor.is_changed() { return }

  // A terminal can go without a signal, as it does if SIGHUP is ignored.
  if received == :hup or not Terminal.is_terminal(:output) {
    keep_draft(path, draft.editor.source()) catch e { Log.line("walk: can't keep the draft: {e}") }
  }

  Console.print("The level wasn't saved. Here's your draft:")
  for line in draft.editor.source().lines() { Console.print(printf.replace_control_chars(line)) }
}

// Keeps a draft beside the level, as the first of .draft, .draft2 and so on that's free.
pub fn keep_draft(path: Path, source: Str) {
  // It never changes a file that's already there.
  claim never uses files except [io.save_new]

  var number = 1
  loop {
    name: Path = if number == 1 { "{path}.draft" } else { "{path}.draft{number}" }
    io.save_new(name, source) catch io.Error { reason: :exists, .. } {
      number += 1
      continue
    }

    return
  }
}
