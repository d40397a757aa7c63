// What each key does. Apart from typing in the editor, a key is bound to a command in one of these
// lists, and `obey` carries it out.
import extra/term_ui as ui
import extra/tui { Event, Key, Mods }
import ./app { App }
import ./budget { Adjustment, BudgetKind }
import ./editor { Editor }
import ./level_file
import ./walk_action { WalkAction }

type Command =
  | walk(WalkAction)
  | adjust(BudgetKind, Adjustment)
  | open_list
  | select_previous
  | select_next
  | lead_into_selected
  | close_list
  | start_editing
  | save
  | replace_edit
  | cancel_editing
  | open_help
  | close_help
  | quit

type Binding = (Key, Mods, Command)

const walking_keys: List<Binding> = [
  (:up, :plain, :walk(:go(:up))),
  (:char('k'), :plain, :walk(:go(:up))),
  (:down, :plain, :walk(:go(:down))),
  (:char('j'), :plain, :walk(:go(:down))),
  (:left, :plain, :walk(:go(:left))),
  (:char('h'), :plain, :walk(:go(:left))),
  (:right, :plain, :walk(:go(:right))),
  (:char('l'), :plain, :walk(:go(:right))),
  (:char('u'), :plain, :walk(:undo)),
  (:backspace, :plain, :walk(:undo)),
  (:char('r'), :plain, :walk(:rewind)),
  (:char('0'), :plain, :walk(:restart)),
  (:char('d'), :plain, :walk(:lead_to(:dead_end))),
  (:char('x'), :plain, :walk(:lead_to(:exit))),
  (:char(' '), :plain, :walk(:follow_guide)),
  (:escape, :plain, :walk(:dismiss_guide)),
  (:char('+'), :plain, :adjust(:walking, :double)),
  (:char('-'), :plain, :adjust(:walking, :halve)),
  (:char('c'), :plain, :open_list),
  (:char('e'), :plain, :start_editing),
  (:char('?'), :plain, :open_help),
  (:char('q'), :plain, :quit),
]

// The list's widget takes Home, End and paging. It takes up and down too, but they're bound here so
// that they never walk, even when there's nothing to select.
const list_keys: List<Binding> = [
  (:up, :plain, :select_previous),
  (:char('k'), :plain, :select_previous),
  (:down, :plain, :select_next),
  (:char('j'), :plain, :select_next),
  (:enter, :plain, :lead_into_selected),
  (:escape, :plain, :close_list),
  (:char('+'), :plain, :adjust(:check, :double)),
  (:char('-'), :plain, :adjust(:check, :halve)),
]

const help_keys: List<Binding> = [
  (:escape, :plain, :close_help),
  (:char('?'), :plain, :close_help),
  (:char('q'), :plain, :quit),
]

const editor_keys: List<Binding> = [
  (:char('s'), :ctrl, :save),
  (:char('r'), :ctrl, :replace_edit),
  (:escape, :plain, :cancel_editing),
]

// A key goes to the first binding that asks for it, so an open list's keys outrank the walk's.
pub fn on_walk(edit app: App, path: Path) {
  if app.shows_list() { listen(edit app, path, list_keys) }
  listen(edit app, path, walking_keys)
}

pub fn in_help(edit app: App, path: Path) { listen(edit app, path, help_keys) }

pub fn in_editor(edit app: App, path: Path) {
  listen(edit app, path, editor_keys)
  ui.on_event(event => {
    app.change_draft((edit editor) => type_into(edit editor, event))
  })
}

fn listen(edit app: App, path: Path, bindings: [Binding]) {
  for (key, mods, command) in bindings {
    if ui.is_pressed(key, mods: mods) { obey(edit app, path, command) }
  }
}

fn obey(edit app: App, path: Path, command: Command) {
  match command {
    :walk(action) => app.perform(action)
    :adjust(kind, adjustment) => app.adjust_budget(kind, adjustment)
    :open_list => app.open_list()
    :select_previous => app.select(max(app.selected - 1, 0))
    :select_next => app.select(app.selected + 1)
    :lead_into_selected => app.lead_into_selected()
    :close_list => app.close_list()
    :start_editing => app.start_editing()
    :save => level_file.save(edit app, path)
    :replace_edit => level_file.replace_edit(edit app, path)
    :cancel_editing => app.cancel_editing()
    :open_help => app.shows_help = true
    :close_help => app.shows_help = false
    :quit => ui.quit()
  }
}

// Returns false for an event that isn't the editor's, such as Ctrl-C.
fn type_into(edit editor: Editor, event: Event) -> Bool {
  match event {
    :key(:up, _) => editor.move(:up)
    :key(:down, _) => editor.move(:down)
    :key(:left, _) => editor.move(:left)
    :key(:right, _) => editor.move(:right)
    :key(:enter, _) => editor.next_line()
    :key(:backspace, _) => editor.rub_out()
    :key(:delete, _) => editor.delete()
    :key(:char('o'), :ctrl) => editor.insert_line()
    :key(:char('k'), :ctrl) => editor.delete_line()
    :key(:char(symbol), :plain) => editor.overwrite(symbol)
    :paste(text) => editor.paste(text)
    else => return false
  }

  true
}
