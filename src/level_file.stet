// Keeps the app in step with the level's file.
import file_changes { Snapshot }
import io
import ./app { App }

// The file is read again and again, so a pipe or a device won't do.
fn check_is_file(path: Path) {
  if io.stat(path) is some(details) and details.kind is not :file {
    fail io.error(path, if details.kind is :folder { :is_folder } else { :not_file })
  }
}

pub fn read_source(path: Path) -> Text {
  check_is_file(path)
  io.read_text(path)
}

// The file's bytes, whether or not they're text, or none if it's missing.
fn read_contents(path: Path) -> List<u8>? {
  check_is_file(path)
  file_changes.snapshot(path).bytes
}

// The whole text is compared, since an edit needn't change the file's size or its time.
pub fn reload(edit app: App, path: Path) {
  claim (last read_source(_) returned text and app.source == text)
    or (read_source failed _ and app.source is none)

  if app.notice is some(:confirm_replace(contents)) {
    is_unchanged = (read_contents(path) == contents) catch _ { false }
    if not is_unchanged { app.notice = none }
  }

  source = read_source(path) catch e { return app.lose_file("Can't read the level: {e}") }
  app.load(source)
}

// Saves the draft, or only asks if the file holds another program's edit.
pub fn save(edit app: App, path: Path) {
  // It replaces nothing but the text that she began with.
  claim before Snapshot.replace_if_unchanged(replaced, _, _, _) {
    old app.draft is some(draft) and replaced.bytes is some(bytes) and bytes == draft.based_on.bytes
  }

  reload(edit app, path)
  draft = app.draft else return
  contents = read_contents(path) catch e {
    app.notice = :news("Not saved: {e}")
    return
  }

  if contents is some(bytes) and bytes == draft.based_on.bytes {
    save_over(edit app, path, contents)
  } else {
    app.notice = :confirm_replace(contents)
  }
}

// Answers the question that `save` asked, if it still stands.
pub fn replace_edit(edit app: App, path: Path) {
  // It replaces nothing but the very edit that she was asked about.
  claim before Snapshot.replace_if_unchanged(replaced, _, _, _) {
    old app.notice is some(:confirm_replace(contents)) and replaced.bytes == contents
  }

  reload(edit app, path)
  if app.notice is some(:confirm_replace(contents)) { save_over(edit app, path, contents) }
}

// Saves the draft if the file still has these contents, and goes back to walking. If it can't, the
// draft stays open.
fn save_over(edit app: App, path: Path, take contents: List<u8>?) {
  // The old verdicts go at once, and don't wait for the next reload.
  claim every Snapshot.replace_if_unchanged(_, _, saved, _) returned _ {
    app.source is some(text) and text.bytes == saved
  }

  source = app.draft?.editor.source() else return
  Snapshot { bytes: contents }.replace_if_unchanged(path, source) catch e {
    app.notice = :news("Not saved: {e}")
    return
  }

  app.draft = none
  app.notice = none
  app.load(source)
}

// Keeps a draft beside the level, as the first of .draft, .draft2 and so on that's free.
pub fn keep_draft(path: Path, source: Str) {
  // It never changes a file that's already there.
  claim never uses files except [io.save_new]

  var number = 1
  loop {
    name: Path = if number == 1 { "{path}.draft" } else { "{path}.draft{number}" }
    io.save_new(name, source) catch io.Error { reason: :exists, .. } {
      number += 1
      continue
    }

    return
  }
}
