// Keeps the app in step with the level's file.
import io
import ./app { App }

// The file is read again and again, so a pipe or a device won't do.
pub fn read_source(path: Path) -> Text {
  if io.stat(path) is some(details) and details.kind is not :file {
    fail io.error(path, if details.kind is :folder { :is_folder } else { :not_file })
  }

  io.read_text(path)
}

// The whole text is compared, since an edit needn't change the file's size or its time.
pub fn reload(edit app: App, path: Path) {
  claim (last read_source(_) returned text and app.source == text)
    or (read_source failed _ and app.source is none)

  source = read_source(path) catch e { return app.lose_file("Can't read the level: {e}") }
  app.load(source)
}

// Saves the draft and goes back to walking. If it can't, the draft stays open.
pub fn save(edit app: App, path: Path) {
  // The old verdicts go at once, and don't wait for the next reload.
  claim every io.save(_, saved, _) returned _ { app.source is some(text) and text.bytes == saved }

  reload(edit app, path)
  draft = app.draft else return
  if app.source != draft.based_on and app.notice != :confirm_replace {
    app.notice = :confirm_replace
    return
  }

  source = draft.editor.source()
  io.save(path, source) catch e {
    app.notice = :news("Not saved: {e}")
    return
  }

  app.draft = none
  app.notice = none
  app.load(source)
}
