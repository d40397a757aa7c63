// The screen's reply to the last key or edit.

// A question is a notice, so it can be answered only until another takes its place on the screen.
pub type Notice =
  | news(Text)
  | confirm_cancel
  // It's about these very bytes, or a missing file. Any further change to the file withdraws it.
  | confirm_replace(contents: List<u8>?)

pub fn Notice.message(self) -> Str {
  match self {
    :news(text) => text
    :confirm_cancel => "Press Esc again to throw away your changes, or Ctrl-S to save them."
    :confirm_replace(_) =>
      "The file has changed since you began editing. Press Ctrl-R to replace it."
  }
}
