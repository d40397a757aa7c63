// Keeps the app in step with the level's file.
import file_changes { Snapshot }
import io
import ./app { App }
import ./notice { Notice }

// The file's bytes, whether or not they're text, or none if it's missing.
fn read_contents(path: Path) -> List<u8>? {
  // The file is read again and again, so a pipe or a device won't do.
  if io.stat(path) is some(details) and details.kind is not :file {
    fail io.error(path, if details.kind is :folder { :is_folder } else { :not_file })
  }

  io.read(path) catch io.Error { reason: :missing, .. } { none }
}

fn text_in(contents: List<u8>?, path: Path) -> Str {
  from contents

  bytes = contents else fail io.error(path, :missing)
  bytes.utf8() else fail io.error(path, :not_utf8)
}

pub fn read_source(path: Path) -> Text { text_in(read_contents(path), path) }

pub type Reading = contents(List<u8>?) | unreadable(io.Error)

// Reads the file once, and brings two things up to date with it: the question about replacing it,
// and the level. All of it is compared, since an edit needn't change the file's size or its time.
pub fn catch_up(edit app: App, path: Path) -> ignorable Reading {
  claim (last read_contents(_) returned contents and app.source == contents?.utf8())
    or (read_contents failed _ and app.source is none)

  reading = Reading.contents(read_contents(path)) catch e { :unreadable(e) }
  withdraw_stale_question(edit app, reading)
  load_level(edit app, reading, path) catch e { app.lose_file("Can't read the level: {e}") }
  reading
}

// The question stands only while the file is known to have the very bytes that it was about.
fn withdraw_stale_question(edit app: App, reading: Reading) {
  some(:confirm_replace(asked_about)) = app.notice else return
  if not (reading is :contents(contents) and contents == asked_about) { app.notice = none }
}

fn load_level(edit app: App, reading: Reading, path: Path) {
  match reading {
    :contents(contents) => app.load(text_in(contents, path))
    :unreadable(error) => fail error
  }
}

// Saves the draft, or only asks if the file holds another program's edit.
pub fn save(edit app: App, path: Path) {
  // It replaces nothing but the text that she began with.
  claim before Snapshot.replace_if_unchanged(replaced, _, _, _) {
    old app.draft is some(draft) and replaced.bytes is some(bytes) and bytes == draft.based_on.bytes
  }

  reading = catch_up(edit app, path)
  draft = app.draft else return
  match take reading {
    :unreadable(error) => app.notice = not_saved(error)
    :contents(some(bytes)) if bytes == draft.based_on.bytes => save_over(edit app, path, bytes)
    :contents(contents) => app.notice = :confirm_replace(contents)
  }
}

// Answers the question that `save` asked, if it still stands.
pub fn replace_edit(edit app: App, path: Path) {
  // It replaces nothing but the very edit that she was asked about.
  claim before Snapshot.replace_if_unchanged(replaced, _, _, _) {
    old app.notice is some(:confirm_replace(contents)) and replaced.bytes == contents
  }

  catch_up(edit app, path)
  if app.notice is some(:confirm_replace(contents)) { save_over(edit app, path, contents) }
}

// Saves the draft if the file still has these contents, and goes back to walking. If it can't, the
// draft stays open.
fn save_over(edit app: App, path: Path, take contents: List<u8>?) {
  // The old verdicts go at once, and don't wait for the file to be read again.
  claim every Snapshot.replace_if_unchanged(_, _, saved, _) returned _ {
    app.source is some(text) and text.bytes == saved
  }

  source = app.draft?.editor.source() else return
  Snapshot { bytes: contents }.replace_if_unchanged(path, source) catch e {
    app.notice = not_saved(e)
    return
  }

  app.draft = none
  app.notice = none
  app.load(source)
}

fn not_saved(error: io.Error) -> Notice { :news("Not saved: {error}") }
