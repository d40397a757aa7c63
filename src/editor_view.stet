// The screen for editing the level's text.
import extra/term_ui as ui
import extra/tui { Frame, Style }
import ./app { App, Draft }
import ./board
import ./editor { Editor }
import ./level { Tile, is_comment }
import ./widgets

pub fn show(app: App, draft: Draft) {
  ui.row(height: :fill, () => {
    ui.panel("Editing {app.file_name}", width: :fill, padding: (1, 0), () => {
      ui.canvas((edit frame) => draw(edit frame, draft.editor))
    })

    ui.panel("Tiles", width: :fixed(widgets.sidebar_width), padding: (1, 0), () => widgets.legend())
  })

  cursor = draft.editor.cursor
  widgets.status(
    app.notice,
    () => ui.text("Line {cursor.row + 1}, column {cursor.column + 1}. Typing overwrites."),
  )
  widgets.key_line("Ctrl-S save and walk  Esc cancel  Ctrl-O insert line  Ctrl-K delete line")
}

fn draw(edit frame: Frame, editor: Editor) {
  left = max(editor.cursor.column + 1 - frame.columns, 0)
  top = max(editor.cursor.row + 1 - frame.rows, 0)
  for row in top..min(top + frame.rows, editor.lines.size) {
    line = editor.lines[row]
    for column in left..min(left + frame.columns, line.size) {
      style = if is_comment("{line[0]}") { Style { dim: true } } else { symbol_style(line[column]) }
      frame.put(column - left, row - top, one_cell(line[column]), style)
    }
  }

  frame.cursor = (editor.cursor.column - left, editor.cursor.row - top)
}

fn symbol_style(symbol: Char) -> Style {
  if symbol == '@' { return Style { bold: true } }
  tile = Tile.from_symbol(symbol, id: 0) else return Style { color: :red, reverse: true }
  board.picture(tile).style
}

// A tab, a wide character or the like would put the columns out of line.
fn one_cell(symbol: Char) -> Text {
  if symbol.is_unsafe_to_print() or tui.display_width("{symbol}") != 1 { "�" } else { "{symbol}" }
}
