// Editing on the screen. level_file.tests goes on to saving.
import ./keyboard { backspace, delete, down, escape, left, up }
import ./screen { Screen }

test "e edits where she stands, and letters are then tiles and not commands" {
  var screen = Screen.new("; title\n@....*")
  expect screen.press("le").contains(each("Editing level.txt", "Line 2, column 2."))
  expect screen.press("qde").contains("@qde.*") and not screen.session.has_quit()
  expect not screen.render().contains("ATTAINABLE")
}

test "the editor's arrows, Delete and Backspace change the tiles that they point at" {
  var screen = Screen.new("abc\nd@e\nfg*")
  screen.press("e{up}#{down}{delete}{down}{left}{backspace}")
  expect screen.app.draft?.editor.source() == "a#c\nd@\n g*\n"
}

test "a level with a mistake can be edited, but not one whose file can't be read" {
  var screen = Screen.new("")
  screen.app.lose_file("It's gone.")
  expect screen.press("e").contains("can't be edited") and screen.app.draft is none
  screen.app.load("")
  screen.press("e@*")
  expect screen.app.draft?.editor.source() == "@*\n"
}

test "Esc asks before it throws away changes" {
  var screen = Screen.new("@....*")
  expect screen.press("le{escape}").contains("ATTAINABLE")
  expect screen.press("e#{escape}").contains("Press Esc again")
  expect screen.press("#{escape}").contains("Press Esc again")
  expect screen.press(escape).contains("ATTAINABLE")
}
