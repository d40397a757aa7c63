// The list of the check's findings.
import extra/term_ui as ui
import extra/tui { Style }
import ./app { App }
import ./check { Check }
import ./level { map_line_numbers }
import ./walk { Walk }
import ./wording

// Returns the number of the finding that's selected now. There's no check for a moment after an
// edit.
pub fn panel(app: App, walk: Walk) -> Size {
  var selected = app.selected
  ui.panel("Check", height: :percent(45), padding: (1, 0), () => {
    check = walk.check else return
    ui.row(() => {
      ui.label(wording.start_verdict(check), style: Style { bold: true })
      ui.spacer()
      ui.label("Check budget {app.check_budget.with_commas()}")
    })

    selected = findings_list(app, check)
    ui.label(wording.progress(check), style: Style { bold: true })
  })

  selected
}

fn findings_list(app: App, check: Check) -> Size {
  line_numbers = map_line_numbers(app.source else panic("a level has a source"))
  ui.list("findings", check.findings.size, app.selected, number => {
    finding = check.findings[number]
    pointer = if number == app.selected { "▸" } else { " " }
    ui.label("{pointer} {wording.finding(check.level(), line_numbers, finding)}")
  })
}
