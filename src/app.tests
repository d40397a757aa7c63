import ./helpers { moves }
import ./walk { Walk }

fn app_after(source: Str, arrows: Str) -> App {
  var app = App.new("level.txt", source, 1000, 1000)
  app.explore()
  for move in moves(arrows) { app.perform(:go(move)) }
  app
}

fn App.walk(self) -> Walk {
  :walking(walk) = @stage else panic("there's no level")
  walk
}

test "an edit discards every verdict and the route, and the walk is judged again" {
  var app = app_after("@...*", ">>")
  app.perform(:lead_to(:exit))
  app.load("@..#*")
  expect app.walk().moves == moves(">>")
  expect app.walk().trail.all(visit => visit.verdict is none)
  expect app.walk().guide == :off and app.walk().outlook.dead_end is none

  while app.is_exploring() { app.explore() }
  expect app.walk().blame() == :from_the_start
}

test "an edit can save a walk that was hopeless" {
  var app = app_after(".<@*", "<<")
  expect app.walk().lamp() == :hopeless
  app.load("..@*")
  app.explore()
  expect app.walk().lamp() == :attainable
}

test "the walk is retraced only as far as it's still legal" {
  var app = app_after("@..*\n....", ">>v")
  app.load("@.#*\n....")
  expect app.walk().moves == moves(">")
  expect app.notice is some(:news(news))
    and news.ends_with("Step 2 is no longer possible, so the walk stops before it.")
}

test "an edit keeps the budget, and the retraced steps take what's there now" {
  var app = app_after("@...*", ">>>")
  app.adjust_budget(:walking, :halve)
  (edited, retraced) = each(("@aA.*", ">>>"), ("@aAA*", ">>"), ("@*...", ">"), ("*..@", ""))
  app.load(edited)
  expect app.walk().moves == moves(retraced) and app.walk().budget() == 500
}

test "a rewind waits until the step to blame has been found" {
  var app = app_after("*@......", ">>>>>>")
  app.load("*@..>...")
  app.explore()
  app.perform(:rewind)
  expect app.notice is some(:news(news)) and news.starts_with("Still looking")
  expect app.walk().moves.size == 6

  while app.is_exploring() { app.explore() }
  app.perform(:rewind)
  expect app.walk().moves == moves(">>")
}

test "reading the same text again changes nothing" {
  var app = app_after("@..*", ">")
  app.load("@..*")
  expect app.walk().lamp() == :attainable and app.notice is none
}

test "the walk and the budget wait while the level is broken or missing" {
  var app = app_after("@..*", ">")
  app.adjust_budget(:walking, :double)
  if each(true, false) { app.load("@..") } else { app.lose_file("It's gone.") }
  app.perform(:go(:right))
  app.adjust_budget(:walking, :double)
  expect app.stage is :no_level(_, _)

  app.load("@..*")
  expect app.walk().moves == moves(">") and app.walk().budget() == 2000
  expect app.walk().lamp() is none
}
