// walk LEVEL [--budget N] [--check] [--check-budget N]
//
// Playtests a dungeon level on the terminal, or checks it for a script.
import cli
import file_changes { Snapshot }
import io
import screen_io { ScreenIo }
import sockets
import system
import terminal
import unix { SignalKind }
import extra/term_ui as ui
import ./app { App }
import ./budget { Budget, BudgetKind }
import ./level_file
import ./report
import ./rescue { rescue_draft }
import ./view

// Walk a dungeon level, and see the moment that it becomes impossible to finish.
data Options {
  level: cli.File,  // the level, as text
  budget: Budget = BudgetKind.walking.usual,  // explore at most N positions to judge each step
  check: Bool,  // print the level's traps and what's unreached, with no terminal
  check_budget: Budget = BudgetKind.check.usual,  // explore at most N regions to check the level
}

Options is cli.Cli { level as "LEVEL", budget as "-b --budget" }

// A file is only ever replaced by `save` and `replace_edit`, whose own claims say when.
claim never uses files except [files.read, Snapshot.replace_if_unchanged, io.save_new]
claim never uses Snapshot.replace_if_unchanged except [level_file.save, level_file.replace_edit]
claim never uses io.save_new except [rescue.keep_draft]

// How long the program has to finish after a signal such as SIGTERM.
const time_to_stop = 5s
const reload_period = 250ms

// Takes over the terminal, runs the view until it ends, and then puts the terminal back.
fn run_on_screen(edit app: App, path: Path) -> (ui.Ending, SignalKind?) {
  terminal.full_screen(time_to_stop, screen => with ScreenIo = screen.io() {
    // `ui.run` would copy every explored position twice for each event.
    ui.run_without_undo(
      ui.Options { uses_mouse: false, uses_alt: false },
      (edit provider) => with ui.View = edit provider {
        view.show(edit app, path)
        if ui.every("reload", reload_period) { level_file.catch_up(edit app, path) }
      },
    )
  })
}

// Returns the exit code.
fn playtest(edit app: App, path: Path) -> u8 {
  (ending, received) = run_on_screen(edit app, path) catch e {
    rescue_draft(app, path, received: none)
    return io.report(1, "walk: can't use the terminal: {e}")
  }

  rescue_draft(app, path, received)

  // If a signal stopped the program, it exits by that signal once main has returned.
  if received is some(signal) { Signals.exit_with_signal(signal) }
  match ending {
    :quit => 0
    :interrupted => 130  // as a shell reports Ctrl-C
  }
}

fn main() -> u8 {
  options = cli.read<Options>("walk") catch e { return cli.report(e) }
  path = options.level.path()
  source = level_file.read_source(path) catch e { return io.report(1, "walk: {e}") }
  if options.check {
    return report.run(source, options.check_budget) catch mistake {
      io.report(1, "walk: {system.unquoted_line(mistake.message())}")
    }
  }

  var app = App.new(options.level.text(), source, options.budget, options.check_budget)

  // A terminal that closes can send a second SIGHUP, which mustn't come before the draft is safe.
  sockets.ignore_signals([:hup], () => playtest(edit app, path))
}
