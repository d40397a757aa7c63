fn edited(source: Str, column: Size, row: Size, change: fn(edit Editor)) -> Text {
  var editor = Editor.new(source, Spot { column, row })
  change(edit editor)
  editor.source()
}

test "typing overwrites, and pads the text out to the cursor" {
  expect edited("@.*\n", 1, 0, (edit editor) => editor.overwrite('#')) == "@#*\n"
  expect edited("@*", 2, 2, (edit editor) => editor.overwrite('#')) == "@*\n\n  #\n"
}

test "comments and CR LF survive an edit" {
  expect edited("; Café\r\n@.*\r\n", 1, 1, (edit editor) => editor.overwrite('a'))
    == "; Café\r\n@a*\r\n"
}

test "a pasted room keeps its shape" {
  room = each("ab\ncd", "ab\rcd", "ab\r\ncd\r\n")
  expect edited("....\n....\n", 1, 0, (edit editor) => editor.paste(room)) == ".ab.\n.cd.\n"
}

test "rubbing out leaves a gap, and deleting closes it" {
  expect edited("abc\n", 2, 0, (edit editor) => editor.rub_out()) == "a c\n"
  expect edited("abc\n", 3, 0, (edit editor) => editor.rub_out()) == "ab\n"
  expect edited("abc\n", each(0, 4), 0, (edit editor) => editor.rub_out()) == "abc\n"
  expect edited("abc\n", 1, 0, (edit editor) => editor.delete()) == "ac\n"
}

test "a line can be inserted or deleted" {
  expect edited("a\nb\n", 0, 1, (edit editor) => editor.insert_line()) == "a\n\nb\n"
  expect edited("a\nb\n", 0, 0, (edit editor) => editor.delete_line()) == "b\n"
}

test "there's nothing to remove below the text" {
  var editor = Editor.new(each("", "a\n"), Spot { column: 1, row: 1 })
  editor.rub_out()
  editor.delete()
  editor.delete_line()
  expect not editor.is_changed()
}
