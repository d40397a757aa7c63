// Parts of the screen that both walking and editing use.
import extra/term_ui as ui
import extra/tui { Run, Style }
import ./notice { Notice }

pub const sidebar_width = 34

pub fn status(notice: Notice?, usual: fn()) {
  ui.column(height: :fixed(3), padding: (1, 0), () => {
    if notice is some(shown) { ui.text(shown.message(), style: Style { bold: true }) }
    usual()
  })
}

pub fn key_line(keys: Str) { ui.label(" {keys}", style: Style { dim: true }) }

pub fn glossary(entries: [(Str, Str)]) {
  for (term, meaning) in entries {
    ui.styled_text(
      [Run { text: term.pad_end(10), style: Style { bold: true } }, Run { text: meaning }],
      wraps: false,
    )
  }
}

pub fn legend() {
  glossary([
    ("@", "the start"),
    ("*", "an exit"),
    ("# .", "wall, floor"),
    ("a b c …", "keys, used once"),
    ("A B C …", "their doors"),
    ("^ v < >", "one-way drops"),
    ("1 2 3", "switches, which flip"),
    ("( [ \{", "their open gates"),
    (") ] }", "and closed gates"),
    (";", "a comment line"),
  ])
}
