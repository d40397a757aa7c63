// A draft of a level's text. Typing overwrites, so that the map's columns stay lined up, and the
// cursor can go past the end of a line or of the text.
import ./level { Direction, Spot, source_lines }

pub type Editor {
  pub readonly lines: List<List<Char>>,
  pub readonly cursor: Spot,
  original: List<List<Char>>,
  line_end: Text,
}

pub fn Editor.new(source: Str, cursor: Spot) -> Editor {
  lines = source_lines(source).map(line => line.char_list())
  Editor {
    lines,
    cursor,
    original: lines,
    line_end: if source.contains("\r\n") { "\r\n" } else { "\n" },
  }
}

pub fn Editor.is_changed(self) -> Bool { @lines != @original }

pub fn Editor.source(self) -> Text {
  var source = ""
  for line in @lines {
    for symbol in line { source.push_char(symbol) }
    source.add(@line_end)
  }

  source
}

pub fn Editor.move(edit self, direction: Direction) {
  if @cursor.neighbor(direction) is some(spot) { @cursor = spot }
}

pub fn Editor.next_line(edit self) { @cursor = Spot { column: 0, row: @cursor.row + 1 } }

pub fn Editor.overwrite(edit self, symbol: Char) {
  @lines.grow_to(@cursor.row + 1, [])
  edit line = @lines[@cursor.row]
  line.grow_to(@cursor.column + 1, ' ')
  line[@cursor.column] = symbol
  @move(:right)
}

// Each pasted line starts in the cursor's column, so a room keeps its shape.
pub fn Editor.paste(edit self, text: Str) {
  corner = @cursor
  for index, line in text.replace("\r\n", "\n").replace("\r", "\n").lines() {
    @cursor = Spot { ..corner, row: corner.row + index }
    for symbol in line.chars { @overwrite(symbol) }
  }
}

// Blanks the symbol before the cursor, and leaves the rest of the line where it is.
pub fn Editor.rub_out(edit self) {
  @cursor = @cursor.neighbor(:left) else return
  edit line = @lines.get(@cursor.row) else return
  if @cursor.column + 1 < line.size {
    line[@cursor.column] = ' '
  } else {
    line.truncate(@cursor.column)
  }
}

// Removes the symbol under the cursor, and closes the gap.
pub fn Editor.delete(edit self) {
  edit line = @lines.get(@cursor.row) else return
  if @cursor.column < line.size { _ = line.remove(@cursor.column) }
}

pub fn Editor.insert_line(edit self) {
  if @cursor.row < @lines.size { @lines.insert(@cursor.row, []) }
}

pub fn Editor.delete_line(edit self) {
  if @cursor.row < @lines.size { _ = @lines.remove(@cursor.row) }
}
