// Editing on the screen, with a disk that can fill and that another program also writes to.
import system { FakeDisk }
import extra/term_ui as ui
import ./view

with Fs, Disk, FileInfo, FileControl = FakeDisk.new()

const escape = "\x1b"
const ctrl_s = "\x13"

type Desk { app: App, session: ui.Session }

// She has opened the editor, and changed one tile.
fn Desk.new() -> Desk {
  source = "@...*\n"
  io.save("level.txt", source)
  var desk = Desk { app: App.new("level.txt", source, 100), session: ui.Session.new((90, 8)) }
  desk.press("e\x1b[C#")
  desk
}

// Returns the screen after these keys.
fn Desk.press(edit self, keys: Str) -> ignorable Text {
  @session.send_keys(keys, uses_alt: false)
  frame = @session.render((edit provider) => with ui.View = edit provider {
    view.show(edit @app, (edit current) => save(edit current, "level.txt"))
  })

  frame.text()
}

fn edit_elsewhere(source: Str) { Fs.files["level.txt"] = copy source.bytes }

test "Esc asks again after a save that failed" {
  var desk = Desk.new()
  Fs.free_bytes = 0
  desk.press(escape)
  expect desk.press(ctrl_s).contains("Not saved")
  expect desk.press(escape).contains("Press Esc again")
}

test "a save asks again if she went on without answering" {
  var desk = Desk.new()
  edit_elsewhere("@*\n")
  expect desk.press(ctrl_s).contains("Ctrl-S again")
  expect not desk.press(each("#", escape)).contains("Ctrl-S again")
  desk.press(ctrl_s)
  expect Fs.files["level.txt"] == "@*\n"
}
