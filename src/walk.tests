import random
import ./helpers { moves }
import ./model { Game, random_level }

fn Walk.settle(edit self) {
  while @is_exploring() { @explore(3) }
}

// Makes the moves too quickly for any but the last position to be judged as she passes.
fn hurried_walk(text: Str, arrows: Str, budget: Budget = 10_000) -> Walk {
  var walk = Walk.new(Level.parse(text), budget)
  for move in moves(arrows) { walk.go(move) }
  walk.settle()
  walk
}

test "the lamp goes out at the step that spoils the level" {
  expect hurried_walk("..A@aA*", "><").lamp() == :attainable
  expect hurried_walk("..A@aA*", "><<").lamp() == :hopeless
}

test "an illegal move isn't a step" { expect hurried_walk("@.*", "<^>").moves == moves(">") }

test "a rewind lands just before the step that's to blame" {
  var walk = hurried_walk("..A@aA*", "><<<<>>")
  expect walk.blame() == :step(3)
  walk.rewind()
  expect walk.moves == moves("><") and walk.lamp() == :attainable and walk.blame() is none
}

test "no step is blamed for a level that never had a solution" {
  var walk = hurried_walk("@..A*", ">>")
  walk.rewind()
  expect walk.blame() == :from_the_start and walk.moves.size == 2
}

test "a step isn't blamed for certain while the position before it is unknown" {
  var walk = hurried_walk("*@>...>..", ">>>>>>", budget: 3)
  expect walk.blame() == :step_or_earlier(5)
  walk.set_budget(100)
  walk.settle()
  expect walk.blame() == :step(1)
}

test "a rewind that's in doubt lands just before the first step that's known to be hopeless" {
  var walk = hurried_walk("*@>...>..", ">>>>>>", budget: 3)
  walk.rewind()
  walk.settle()
  expect walk.moves == moves(">>>>") and walk.lamp() == :unknown and walk.blame() is none
}

test "a larger budget settles an unknown, and a smaller one unsettles nothing" {
  var walk = hurried_walk("@....*", "", budget: 2)
  expect walk.lamp() == :unknown
  for budget in [6, 1] {
    walk.set_budget(budget)
    walk.settle()
    expect walk.lamp() == :attainable
  }
}

test "a hopeless position is still a dead end when the budget is lowered" {
  var walk = hurried_walk("@...#*", "")
  walk.set_budget(1)
  walk.settle()
  expect walk.lamp() == :hopeless and walk.outlook.dead_end == :nearest([])
}

test "the lamp and the blame agree with the plain model, however she hurries" (seed: u64) {
  text = random_level(seed)
  var walk = Walk.new(Level.parse(text), 10_000), rng = random.new(seed)
  for _ in 0..40 {
    match rng.below(10) {
      0 => walk.go_back_to(max(walk.moves.size - 1, 0))
      1 => walk.set_budget(1 + rng.below(20))
      2 | 3 => walk.explore(rng.below(30))
      else => walk.go(Direction.all[rng.below(4)])
    }
  }

  walk.set_budget(10_000)
  walk.settle()
  is_lost = List.filled_by(walk.trail.size, steps => {
    game = Game.new(text).after_route(walk.moves[..steps]) else panic("the walk isn't legal")
    game.distance_to_exit() is none
  })

  match is_lost.find(true) {
    none => expect walk.lamp() == :attainable and walk.blame() is none
    some(0) => expect walk.lamp() == :hopeless and walk.blame() == :from_the_start
    some(number) => expect walk.lamp() == :hopeless and walk.blame() == :step(number)
  }
}

fn Walk.finish_check(edit self, budget: Budget = 10_000) {
  while not @has_finished_check() { @advance_check(budget, 20) }
}

test "a complete check settles every step, and the blame, whatever the walking budget" {
  var walk = hurried_walk("*@>...>..", ">>>>>>", budget: 3)
  walk.finish_check()
  expect walk.blame() == :step(1) and not walk.is_exploring()
  walk.set_budget(1)
  walk.rewind()
  expect walk.moves.is_empty() and walk.lamp() == :attainable
  walk.go(:right)
  expect walk.lamp() == :hopeless and walk.blame() == :step(1)
}

test "the dead end still uses the walking budget, but the route to the exit doesn't" {
  var walk = hurried_walk("*....@....>.", "", budget: 3)
  walk.finish_check()
  walk.lead_to(:exit)
  expect walk.lamp() == :attainable and walk.outlook.survey.distance_to_exit() is none
  expect walk.outlook.dead_end == :unknown and walk.guide == :leading(:exit, moves("<<<<<"), false)
}

test "a position that the check finds hopeless is a dead end" {
  var walk = hurried_walk("@....#*", "", budget: 2)
  walk.lead_to(:dead_end)
  walk.finish_check()
  expect walk.outlook.dead_end == :nearest([]) and walk.guide == :leading(:dead_end, [], true)
}

test "an incomplete check settles nothing, and only such a check is discarded" {
  var walk = hurried_walk("*.@aaaa", "", budget: 1)
  walk.finish_check(budget: 4)
  expect walk.lamp() == :unknown
  walk.discard_incomplete_check()
  walk.finish_check()
  walk.discard_incomplete_check()
  expect walk.lamp() == :attainable and walk.has_finished_check()
}

test "every mark agrees with the plain model from the moment a check is complete" (seed: u64) {
  text = random_level(seed)
  winnable = Game.new(text).winnable_continuations()
  var walk = Walk.new(Level.parse(text), 2), rng = random.new(seed)
  for turn in 0..60 {
    if turn == 30 { walk.finish_check() }
    match rng.below(12) {
      0 => walk.go_back_to(max(walk.moves.size - 1, 0))
      1 => walk.set_budget(1 + rng.below(20))
      2 | 3 => walk.explore(rng.below(10))
      4 => walk.advance_check(10_000, rng.below(200))
      else => walk.go(Direction.all[rng.below(4)])
    }

    if not walk.has_finished_check() { continue }
    expect walk.blame() is none | some(:step(_) | :from_the_start)
    for steps, visit in walk.trail {
      game = Game.new(text).after_route(walk.moves[..steps]) else panic("the walk isn't legal")
      expect visit.verdict == if winnable.has(game) { :attainable } else { :hopeless }
    }
  }
}

test "a route that's asked for waits for the survey, even if the check completes first" {
  (budget, route, is_shortest) = each((3, "v>>^>", false), (100, ">>>", true))
  var walk = Walk.new(Level.parse("@a.*\n..."), budget)
  walk.lead_to(:exit)
  walk.finish_check()
  expect walk.guide == :planning(:exit)
  walk.settle()
  expect walk.guide == :leading(:exit, moves(route), is_shortest)
}
