// Runs the view with no terminal, for the tests of several modules.
import extra/term_ui as ui
import ./app { App }
import ./budget { Budget }
import ./view

pub data Screen { app: App, session: ui.Session }

// It has 80 columns and 24 rows. It saves to level.txt, so a test that saves needs a fake disk.
pub fn Screen.new(source: Str, budget: Budget = 1000, check_budget: Budget = 1000) -> Screen {
  app = App.new("level.txt", source, budget, check_budget)
  Screen { app, session: ui.Session.new((80, 24)) }
}

pub fn Screen.render(edit self) -> Text {
  @session
    .render((edit provider) => with ui.View = edit provider { view.show(edit @app, "level.txt") })
    .text()
}

// Returns the first frame after these keys.
pub fn Screen.press(edit self, keys: Str) -> ignorable Text {
  @session.send_keys(keys, uses_alt: false)
  @render()
}

// Returns the frame once there's nothing left to explore.
pub fn Screen.wait(edit self) -> ignorable Text {
  loop {
    text = @render()
    @session.advance(@session.next_timeout() else return text)
  }
}

// The last four of the 24 rows are the status and the line of keys. With no notice on show, the
// status has the guide's message first, and then the route.
const route_row = 21

pub fn offered_route(frame: Str) -> Text { frame.lines()[route_row].trim() }
