// What the screen shows.
import extra/term_ui as ui
import extra/tui { Color, Run, Style }
import ./app { App }
import ./board
import ./check { Finding }
import ./check_view
import ./editor_view
import ./keys
import ./survey { Verdict }
import ./walk { Walk }
import ./widgets { glossary, key_line, legend, sidebar_width, status }
import ./wording

data Light { name: Str, color: Color, mark: Str, bulb: [Str; 2] }

table light(verdict: Verdict?) -> Light {
  some(:attainable) => Light { name: "ATTAINABLE", color: :green, mark: "✓", bulb: ["▄██▄", "▀██▀"] }
  some(:hopeless)   => Light { name: "HOPELESS", color: :red, mark: "✗", bulb: ["▀▄▄▀", "▄▀▀▄"] }
  some(:unknown)    => Light { name: "UNKNOWN", color: :yellow, mark: "?", bulb: ["▄▀▀▄", "▀██▀"] }
  none              => Light { name: "EXPLORING", color: :usual, mark: "·", bulb: ["▄▀▀▄", "▀▄▄▀"] }
}

// This runs several times for each key or timer, so the state changes only inside a handler.
pub fn show(edit app: App, path: Path) {
  if app.draft is some(draft) {
    editor_view.show(app, draft)
    return keys.in_editor(edit app, path)
  }

  var selected = app.selected
  match app.stage {
    :walking(walk) => ui.with_size((_, rows) => { selected = walking_screen(app, walk, rows) })
    :no_level(problem, _) => problem_screen(app, problem)
  }

  app.select(selected)
  keys.on_walk(edit app, path)
  if app.shows_help { help_dialog(edit app, path) }
  if app.is_exploring() and ui.every("explore", 1ms) { app.explore() }
}

// Returns the number of the finding that's selected now.
fn walking_screen(app: App, walk: Walk, rows: Size) -> Size {
  var selected = app.selected
  ui.row(height: :fill, () => {
    ui.column(width: :fill, () => {
      map_panel(app, walk)
      if app.is_list_open { selected = check_view.panel(app, walk) }
    })

    ui.column(width: :fixed(sidebar_width), () => {
      lamp_panel(walk)
      keys_panel(walk)
      steps_panel(walk)
    })
  })

  shows_route = not app.shows_help or rows >= rows_for_help_and_route
  status(app.notice, () => walk_status(walk, app.is_list_open, shows_route))
  key_line(
    if app.is_list_open {
      "↑↓ select  Enter route  + - check budget  Esc close  ? help  q quit"
    } else {
      "←↑↓→ walk  u undo  r rewind  d dead end  x exit  e edit  ? help  q quit"
    }
  )

  selected
}

fn problem_screen(app: App, problem: Str) {
  ui.panel(app.file_name, height: :fill, gap: 1, padding: (2, 1), () => {
    ui.text(problem, style: Style { color: :red, bold: true })
    ui.text("The lamp is off. The walk will carry on when the level is mended.")
  })

  status(app.notice, () => {})
  key_line("e edit  ? help  q quit")
}

// With fewer, the help could cover part of a run's count.
const rows_for_help_and_route = 19

fn help_dialog(edit app: App, path: Path) {
  ui.dialog("help", "Help", width: :fixed(78), () => {
    ui.row(gap: 2, () => {
      ui.column(width: :fill, () => glossary([
        ("←↑↓→", "walk, as do h k j l"),
        ("u", "take back a step"),
        ("r", "rewind to before it was spoiled"),
        ("0", "go back to the start"),
        ("d x", "lead me to a dead end, an exit"),
        ("Space", "take the route's next step"),
        ("Esc", "dismiss the route, or this help"),
        ("+ -", "double or halve the budget"),
        ("c", "check the whole level for traps"),
        ("Enter", "lead me into the selected trap"),
        ("e", "edit the level"),
        ("q", "quit"),
      ]))
      ui.column(() => {
        legend()
        glossary([("!", "the check's traps"), ("?", "and what's unreached")])
      })
    })

    keys.in_help(edit app, path)
  })
}

fn walk_status(walk: Walk, is_list_open: Bool, shows_route: Bool) {
  // This would offer + for the walking budget, but the list has that key.
  if is_list_open and walk.lamp() == :unknown and wording.guidance(walk) is none { return }

  message = wording.guidance(walk) else wording.situation(walk)
  route = walk.guide.route()
  if route.is_empty() { return ui.text(message) }

  ui.label(message)
  if not shows_route { return }
  ui.with_size(height: :fixed(1), (columns, _) => {
    ui.label(wording.arrows_within(route, columns), style: board.route_style)
  })
}

fn map_panel(app: App, walk: Walk) {
  selected: Finding? = if app.is_list_open { app.findings().get(app.selected) } else { none }
  ui.panel(app.file_name, height: :fill, () => ui.canvas((edit frame) => {
    board.draw(
      edit frame,
      walk.level.value,
      walk.position(),
      light(walk.lamp()).color,
      walk.guide.route(),
      app.findings(),
      selected,
    )
  }))
}

fn lamp_panel(walk: Walk) {
  lamp = light(walk.lamp())
  style = Style { color: lamp.color, bold: true }
  ui.panel("Lamp", padding: (1, 0), border_style: Style { color: lamp.color }, () => {
    ui.label("{lamp.bulb[0]}      {lamp.name}", style: style)
    ui.label(lamp.bulb[1], style: style)
    ui.label("Exit      {wording.exit_distance(walk)}")
    ui.label("Dead end  {wording.dead_end_distance(walk)}")
    ui.label("Explored  {walk.outlook.survey.graph.explored.with_commas()}")
    ui.label("Budget    {walk.budget().with_commas()}")
  })
}

fn keys_panel(walk: Walk) {
  var runs = List<Run>()
  for letter in Set.of(walk.level.keys.map(key => key.letter)).keys().sorted() {
    held = walk.position().keys_held(walk.level.value, letter)
    if held > 0 {
      runs.push(Run { text: "{Char(letter)}×{held} ", style: board.key_style(letter) })
    }
  }

  if runs.is_empty() { runs.push(Run { text: "none", style: Style { dim: true } }) }
  ui.panel("Keys held", padding: (1, 0), () => ui.styled_text(runs))
}

// Lists the latest step, and before it those that did something or changed the lamp.
fn steps_panel(walk: Walk) {
  ui.panel("Steps", height: :fill, padding: (1, 0), () => ui.with_size((_, rows) => {
    var numbers = List<Size>()
    for number in reverse 0..walk.trail.size {
      if numbers.size == rows { break }
      if is_notable(walk, number) { numbers.push(number) }
    }

    for number in reverse numbers { step_row(walk, number) }
  }))
}

fn is_notable(walk: Walk, number: Size) -> Bool {
  number == 0
    or number == walk.moves.size
    or wording.deed(walk, number) is not none
    or (walk.trail[number].verdict is some(verdict) and walk.trail[number - 1].verdict != verdict)
}

fn step_row(walk: Walk, number: Size) {
  lamp = light(walk.trail[number].verdict)
  what: Text = if number == 0 {
    "start"
  } else {
    "{walk.moves[number - 1].arrow} {wording.deed(walk, number) else ""}"
  }

  ui.styled_text(
    [
      Run { text: lamp.mark, style: Style { color: lamp.color } },
      Run { text: " {"{number}".pad_start(3)} {what}" },
    ],
    wraps: false,
  )
}
