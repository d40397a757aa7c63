// Keeps the app in step with the level's file.
import io
import ./app { App }

// The file is read again and again, so a pipe or a device won't do.
pub fn read_source(path: Path) -> Text {
  if io.stat(path) is some(details) and details.kind is not :file { fail io.error(path, :not_file) }
  io.read_text(path)
}

// The whole text is compared, since an edit needn't change the file's size or its time.
pub fn reload(edit app: App, path: Path) {
  source = read_source(path) catch e { return app.lose_file("Can't read the level: {e}") }
  app.load(source)
}
