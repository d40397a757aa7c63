// Editing on the screen, with a disk that can fill and that another program also writes to.
import random
import sim
import system { FakeDisk }
import ./keyboard { ctrl_r, ctrl_s, escape, right }
import ./screen { Screen }

with Fs, Disk, FileInfo, FileControl = FakeDisk.new()

const question = "Press Ctrl-R to replace"

// She has opened the editor, and changed one tile. A short screen is quicker to draw.
fn editing(source: Str = "@...*\n", typed: Str = "#") -> Screen {
  io.save("level.txt", source)
  var screen = Screen.new(source, budget: 100)
  screen.session.resize((90, 8))
  screen.press("e{right}{typed}")
  screen
}

fn edit_elsewhere(contents: [u8]) { Fs.files["level.txt"] = copy contents }

// This isn't valid UTF-8.
fn latin_1_level(map: Str) -> List<u8> { concat(["; caf", [0xe9], "\n{map}\n"]) }

test "Ctrl-S only asks about another program's edit, however often it's pressed" {
  var screen = editing("@.*\n", typed: "a")
  edit_elsewhere("@..*\n")
  catch_up(edit screen.app, "level.txt")
  for keys in [ctrl_s.repeat(2), ctrl_s.repeat(1)] {
    frame = screen.press(keys)
    expect Fs.files["level.txt"] == "@..*\n" and frame.contains(question)
  }

  expect screen.press(ctrl_r).contains("u undo") and Fs.files["level.txt"] == "@a*\n"
}

test "Ctrl-R does nothing unless she's been asked, and an ordinary save asks nothing" {
  var screen = editing("@.*\n", typed: "a")
  expect screen.press(ctrl_r).contains("Editing") and Fs.files["level.txt"] == "@.*\n"
  expect screen.press(ctrl_s).contains("u undo") and Fs.files["level.txt"] == "@a*\n"
}

test "Ctrl-R answers even if it arrives together with Ctrl-S" {
  var screen = editing("@.*\n", typed: "a")
  edit_elsewhere("@..*\n")
  expect screen.press("{ctrl_s}{ctrl_r}").contains("u undo") and Fs.files["level.txt"] == "@a*\n"
}

test "a file that appears withdraws the question, even if it isn't valid text" {
  var screen = editing("@.*\n", typed: "a")
  io.remove("level.txt")
  screen.press(ctrl_s)
  edit_elsewhere(latin_1_level("@...*"))
  screen.press(ctrl_r)
  frame = screen.press(ctrl_s)
  expect Fs.files["level.txt"] == latin_1_level("@...*") and frame.contains(question)
  screen.press(ctrl_r)
  expect Fs.files["level.txt"] == "@a*\n"
}

test "Esc asks again after a save that failed" {
  var screen = editing()
  Fs.free_bytes = 0
  screen.press(escape)
  expect screen.press(ctrl_s).contains("Not saved")
  expect screen.press(escape).contains("Press Esc again")
}

test "a save asks again if she went on without answering" {
  var screen = editing()
  edit_elsewhere("@*\n")
  expect screen.press(ctrl_s).contains(question)
  expect not screen.press(each("#", escape)).contains(question)
  screen.press(each(ctrl_s, ctrl_r))
  expect Fs.files["level.txt"] == "@*\n"
}

test "a file that can't be read withdraws the question, and is never replaced" {
  var screen = editing()
  edit_elsewhere(latin_1_level("@.*"))
  screen.press(ctrl_s)
  Fs.denied.push("level.txt")
  expect not screen.press(ctrl_r).contains(question)
  expect screen.press("{ctrl_s}{ctrl_r}").contains("Not saved")
  expect Fs.files["level.txt"] == latin_1_level("@.*")
}

type Action =
  | change_tile
  | cancel
  | save
  | answer
  | save_to_full_disk
  | edit_elsewhere
  | remove_file

test "her draft, or another's edit, is lost only by answering a question that's on the screen" {
  var screen = editing(), is_edited_elsewhere = false
  for turn in 0..4 {
    frame = screen.render()
    draft = screen.app.draft?.editor.source() else return
    file = copy Fs.files.get("level.txt")
    var is_saved = false, is_discarded = false
    match each(Action.all) {
      :change_tile => screen.press(".")
      :cancel => {
        screen.press(escape)
        is_discarded = frame.contains("Press Esc again")
      }
      :save => {
        screen.press(ctrl_s)
        is_saved = not is_edited_elsewhere
        if is_saved {
          expect Fs.files["level.txt"] == draft.bytes
        } else {
          expect Fs.files.get("level.txt") == file and screen.render().contains(question)
        }
      }
      :answer => {
        screen.press(ctrl_r)
        is_saved = frame.contains(question)
        if is_saved {
          expect Fs.files["level.txt"] == draft.bytes
        } else {
          expect Fs.files.get("level.txt") == file and screen.render() == frame
        }
      }
      :save_to_full_disk => {
        Fs.free_bytes = 0
        screen.press("{ctrl_s}{ctrl_r}")
        Fs.free_bytes = 1_000_000
        expect Fs.files.get("level.txt") == file
      }
      :edit_elsewhere => {
        edit_elsewhere("; version {turn}\n@*\n")
        is_edited_elsewhere = true
      }
      :remove_file => {
        io.remove("level.txt")
        is_edited_elsewhere = true
      }
    }

    catch_up(edit screen.app, "level.txt")
    expect (screen.app.draft is none) == (is_saved or is_discarded)
  }
}

// What another program may leave in the level's place.
type Version = original | text | other_text | empty | latin_1 | other_latin_1 | missing

fn Version.contents(self) -> List<u8>? {
  match self {
    :original => copy "@...*\n".bytes
    :text => copy "@.a.*\n".bytes
    :other_text => copy "@.b.*\n".bytes
    :empty => List<u8>()
    :latin_1 => latin_1_level("@.*")
    :other_latin_1 => latin_1_level("*.@")
    :missing => none
  }
}

test "an edit is replaced just when Ctrl-R answers a question about those very bytes" (seed: u64) {
  var screen = editing(), rng = random.new(seed), version = Version.original
  var asked_about: Version? = none
  for _ in 0..30 {
    if rng.below(2) == 0 {
      version = Version.all[rng.below(Version.all.size)]
      if version.contents() is some(bytes) { edit_elsewhere(bytes) } else { io.remove("level.txt") }
    }

    // The keys may come before the regular reload, and several may come at once.
    keys = ["", ctrl_r, ctrl_s, ctrl_s, ctrl_s][rng.below(5)].repeat(1 + rng.below(3))
    if keys.is_empty() or rng.below(2) == 0 { catch_up(edit screen.app, "level.txt") }
    frame = screen.press(keys)

    if asked_about != version { asked_about = none }
    if (keys.contains(ctrl_s) and version == :original)
        or (keys.contains(ctrl_r) and asked_about == version) {
      expect Fs.files["level.txt"] == "@#..*\n" and screen.app.draft is none
      (screen, version, asked_about) = (editing(), :original, none)
    } else {
      if keys.contains(ctrl_s) { asked_about = version }
      expect Fs.files.get("level.txt") == version.contents() and screen.app.draft is not none
      expect frame.contains("The file has changed") == (asked_about is not none)
    }
  }
}

test "whatever fails during a save, the file is whole, and the draft closes only once it's safe" {
  app = editing().app
  is_closed = simulate(() => sim.with_crashes(() => {
    var attempt = copy app
    save(edit attempt, "level.txt")
    attempt.draft is none
  }))

  Disk.restart(Sim.below(9))  // The power fails.
  text = io.read_text("level.txt")
  expect text == "@#..*\n" or (text == "@...*\n" and not is_closed)
}
