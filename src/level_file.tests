// Editing on the screen, with a disk that can fill and that another program also writes to.
import random
import sim
import system { FakeDisk }
import extra/term_ui as ui
import ./view

with Fs, Disk, FileInfo, FileControl = FakeDisk.new()

const escape = "\x1b"
const ctrl_r = "\x12"
const ctrl_s = "\x13"
const question = "Press Ctrl-R to replace"

type Desk { app: App, session: ui.Session }

// She has opened the editor, and changed one tile.
fn Desk.new(source: Str = "@...*\n", typed: Str = "#") -> Desk {
  io.save("level.txt", source)
  var desk = Desk { app: App.new("level.txt", source, 100, 100), session: ui.Session.new((90, 8)) }
  desk.press("e\x1b[C{typed}")
  desk
}

// Returns the screen after these keys.
fn Desk.press(edit self, keys: Str) -> ignorable Text {
  @session.send_keys(keys, uses_alt: false)
  frame = @session.render((edit provider) => with ui.View = edit provider {
    view.show(edit @app, "level.txt")
  })

  frame.text()
}

fn edit_elsewhere(contents: [u8]) { Fs.files["level.txt"] = copy contents }

// This isn't valid UTF-8.
fn latin_1_level(map: Str) -> List<u8> { concat(["; caf", [0xe9], "\n{map}\n"]) }

test "Ctrl-S only asks about another program's edit, however often it's pressed" {
  var desk = Desk.new("@.*\n", typed: "a")
  edit_elsewhere("@..*\n")
  catch_up(edit desk.app, "level.txt")
  for keys in [ctrl_s.repeat(2), ctrl_s.repeat(1)] {
    screen = desk.press(keys)
    expect Fs.files["level.txt"] == "@..*\n" and screen.contains(question)
  }

  expect desk.press(ctrl_r).contains("u undo") and Fs.files["level.txt"] == "@a*\n"
}

test "Ctrl-R does nothing unless she's been asked, and an ordinary save asks nothing" {
  var desk = Desk.new("@.*\n", typed: "a")
  expect desk.press(ctrl_r).contains("Editing") and Fs.files["level.txt"] == "@.*\n"
  expect desk.press(ctrl_s).contains("u undo") and Fs.files["level.txt"] == "@a*\n"
}

test "Ctrl-R answers even if it arrives together with Ctrl-S" {
  var desk = Desk.new("@.*\n", typed: "a")
  edit_elsewhere("@..*\n")
  expect desk.press("{ctrl_s}{ctrl_r}").contains("u undo") and Fs.files["level.txt"] == "@a*\n"
}

test "a file that appears withdraws the question, even if it isn't valid text" {
  var desk = Desk.new("@.*\n", typed: "a")
  io.remove("level.txt")
  desk.press(ctrl_s)
  edit_elsewhere(latin_1_level("@...*"))
  desk.press(ctrl_r)
  screen = desk.press(ctrl_s)
  expect Fs.files["level.txt"] == latin_1_level("@...*") and screen.contains(question)
  desk.press(ctrl_r)
  expect Fs.files["level.txt"] == "@a*\n"
}

test "Esc asks again after a save that failed" {
  var desk = Desk.new()
  Fs.free_bytes = 0
  desk.press(escape)
  expect desk.press(ctrl_s).contains("Not saved")
  expect desk.press(escape).contains("Press Esc again")
}

test "a save asks again if she went on without answering" {
  var desk = Desk.new()
  edit_elsewhere("@*\n")
  expect desk.press(ctrl_s).contains(question)
  expect not desk.press(each("#", escape)).contains(question)
  desk.press(each(ctrl_s, ctrl_r))
  expect Fs.files["level.txt"] == "@*\n"
}

test "a file that can't be read withdraws the question, and is never replaced" {
  var desk = Desk.new()
  edit_elsewhere(latin_1_level("@.*"))
  desk.press(ctrl_s)
  Fs.denied.push("level.txt")
  expect not desk.press(ctrl_r).contains(question)
  expect desk.press("{ctrl_s}{ctrl_r}").contains("Not saved")
  expect Fs.files["level.txt"] == latin_1_level("@.*")
}

type Action =
  | change_tile
  | cancel
  | save
  | answer
  | save_to_full_disk
  | edit_elsewhere
  | remove_file

test "her draft, or another's edit, is lost only by answering a question that's on the screen" {
  var desk = Desk.new(), is_edited_elsewhere = false
  for turn in 0..4 {
    screen = desk.press("")
    draft = desk.app.draft?.editor.source() else return
    file = copy Fs.files.get("level.txt")
    var is_saved = false, is_discarded = false
    match each(Action.all) {
      :change_tile => desk.press(".")
      :cancel => {
        desk.press(escape)
        is_discarded = screen.contains("Press Esc again")
      }
      :save => {
        desk.press(ctrl_s)
        is_saved = not is_edited_elsewhere
        if is_saved {
          expect Fs.files["level.txt"] == draft.bytes
        } else {
          expect Fs.files.get("level.txt") == file and desk.press("").contains(question)
        }
      }
      :answer => {
        desk.press(ctrl_r)
        is_saved = screen.contains(question)
        if is_saved {
          expect Fs.files["level.txt"] == draft.bytes
        } else {
          expect Fs.files.get("level.txt") == file and desk.press("") == screen
        }
      }
      :save_to_full_disk => {
        Fs.free_bytes = 0
        desk.press("{ctrl_s}{ctrl_r}")
        Fs.free_bytes = 1_000_000
        expect Fs.files.get("level.txt") == file
      }
      :edit_elsewhere => {
        edit_elsewhere("; version {turn}\n@*\n")
        is_edited_elsewhere = true
      }
      :remove_file => {
        io.remove("level.txt")
        is_edited_elsewhere = true
      }
    }

    catch_up(edit desk.app, "level.txt")
    expect (desk.app.draft is none) == (is_saved or is_discarded)
  }
}

// What another program may leave in the level's place.
type Version = original | text | other_text | empty | latin_1 | other_latin_1 | missing

fn Version.contents(self) -> List<u8>? {
  match self {
    :original => copy "@...*\n".bytes
    :text => copy "@.a.*\n".bytes
    :other_text => copy "@.b.*\n".bytes
    :empty => List<u8>()
    :latin_1 => latin_1_level("@.*")
    :other_latin_1 => latin_1_level("*.@")
    :missing => none
  }
}

test "an edit is replaced just when Ctrl-R answers a question about those very bytes" (seed: u64) {
  var desk = Desk.new(), rng = random.new(seed), version = Version.original
  var asked_about: Version? = none
  for _ in 0..30 {
    if rng.below(2) == 0 {
      version = Version.all[rng.below(Version.all.size)]
      if version.contents() is some(bytes) { edit_elsewhere(bytes) } else { io.remove("level.txt") }
    }

    // The keys may come before the regular reload, and several may come at once.
    keys = ["", ctrl_r, ctrl_s, ctrl_s, ctrl_s][rng.below(5)].repeat(1 + rng.below(3))
    if keys.is_empty() or rng.below(2) == 0 { catch_up(edit desk.app, "level.txt") }
    screen = desk.press(keys)

    if asked_about != version { asked_about = none }
    if (keys.contains(ctrl_s) and version == :original)
        or (keys.contains(ctrl_r) and asked_about == version) {
      expect Fs.files["level.txt"] == "@#..*\n" and desk.app.draft is none
      (desk, version, asked_about) = (Desk.new(), :original, none)
    } else {
      if keys.contains(ctrl_s) { asked_about = version }
      expect Fs.files.get("level.txt") == version.contents() and desk.app.draft is not none
      expect screen.contains("The file has changed") == (asked_about is not none)
    }
  }
}

test "whatever fails during a save, the file is whole, and the draft closes only once it's safe" {
  app = Desk.new().app
  is_closed = simulate(() => sim.with_crashes(() => {
    var attempt = copy app
    save(edit attempt, "level.txt")
    attempt.draft is none
  }))

  Disk.restart(Sim.below(9))  // The power fails.
  text = io.read_text("level.txt")
  expect text == "@#..*\n" or (text == "@...*\n" and not is_closed)
}
