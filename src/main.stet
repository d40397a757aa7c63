// walk LEVEL [--budget N]
//
// Playtests a dungeon level on the terminal.
import cli
import io
import screen_io { ScreenIo }
import system
import terminal
import extra/term_ui as ui
import ./app { App }
import ./survey { Budget }
import ./view

// Walk a dungeon level, and see the moment that it becomes impossible to finish.
data Options {
  level: cli.File,           // the level, as text
  budget: Budget = 200_000,  // explore at most N positions to judge each step
}

Options is cli.Cli { level as "LEVEL", budget as "-b --budget" }

// How long the program has to finish after a signal such as SIGTERM.
const time_to_stop = 5s

// Takes over the terminal, runs the view until it ends, and then puts the terminal back.
fn run_on_screen(edit app: App) -> ui.Ending {
  (ending, received) = terminal.full_screen(time_to_stop, screen => with ScreenIo = screen.io() {
    // `ui.run` would copy every explored position twice for each event.
    ui.run_without_undo(
      ui.Options { uses_mouse: false, uses_alt: false },
      (edit provider) => with ui.View = edit provider { view.show(edit app) },
    )
  })

  // If a signal stopped the program, it exits by that signal once main has returned.
  if received is some(signal) { Signals.exit_with_signal(signal) }
  ending
}

fn main() -> u8 {
  options = cli.read<Options>("walk") catch e { return cli.report(e) }
  source = io.read_text(options.level.path()) catch e { return io.report(1, "walk: {e}") }
  var app = App.new(options.level.text(), source, options.budget) catch mistake {
    return io.report(1, "walk: {system.unquoted_line(mistake.message())}")
  }

  ending = run_on_screen(edit app) catch e {
    return io.report(1, "walk: can't use the terminal: {e}")
  }

  match ending {
    :quit => 0
    :interrupted => 130  // as a shell reports Ctrl-C
  }
}
