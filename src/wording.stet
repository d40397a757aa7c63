// What the tool says about a walk, and about a check.
import ./budget { BudgetKind }
import ./check { Check, Finding, is_complete_check }
import ./dead_ends { DeadEnd }
import ./guide { Goal }
import ./level { Direction, Level, Tile }
import ./rules { Obstacle, is_at_exit, is_hopeless }
import ./walk { Walk }

pub fn steps(count: Size) -> Text { count.with_noun("step", "steps") }

pub fn budget_limit(kind: BudgetKind) -> Text {
  "+ can't go above {kind.limit.with_commas()}, but {kind.option} can."
}

pub fn obstacle(reason: Obstacle) -> Text {
  match reason {
    :finished => "You're out. Press u to step back in, or 0 to start again."
    :wall => "There's no way through there."
    :locked_door(letter) => "Door {Char(letter.upper_ascii())} needs key {Char(letter)}."
    :closed_gate => "That gate is closed."
    :one_way => "A drop only goes the way that it points."
  }
}

// What a step did, if it did more than move. Steps count from 1.
pub fn deed(walk: Walk, number: Size) -> Text? {
  require 1 <= number < walk.trail.size

  before = walk.trail[number - 1].position
  match before.tile(walk.level.value, walk.trail[number].position.spot) {
    :key(key) => "took key {Char(key.letter)}"
    :door(door) => "unlocked door {Char(door.letter.upper_ascii())}"
    :switch(circuit) => "flipped switch {circuit + 1}"
    :drop(_) => "took a drop"
    :exit => "reached the exit"
    _ if walk.level.tile(before.spot) is :switch(circuit) => "left switch {circuit + 1}"
    else => none
  }
}

fn step_name(walk: Walk, number: Size) -> Text {
  "step {number} ({walk.moves[number - 1].arrow} {deed(walk, number) else "walked on"})"
}

// Says what a rewind is about to do.
pub fn rewind(walk: Walk) -> Text {
  match walk.blame() else return "Nothing is known to be spoiled, so there's nothing to rewind." {
    :searching => "Still looking for the step that spoiled it. Try again in a moment."
    :from_the_start => "No step is to blame."
    :step(number) => "Rewound to just before {step_name(walk, number)}, which spoiled it."
    :step_or_earlier(number) =>
      "Rewound to just before {step_name(walk, number)}. It may have been spoiled earlier."
  }
}

pub fn reloaded(steps_retraced: Size, steps_before: Size) -> Text {
  news = "The level changed, so its verdicts were discarded."
  if steps_retraced == steps_before { return news }
  "{news} Step {steps_retraced + 1} is no longer possible, so the walk stops before it."
}

pub fn situation(walk: Walk) -> Text {
  claim if result.starts_with("The budget ran out") { walk.outlook.survey.has_run_out() }

  if is_at_exit(walk.level.value, walk.position()) {
    return "You reached the exit in {steps(walk.moves.size)}."
  }

  if walk.lamp() == :unknown {
    return "The budget ran out before an exit was found. Press + to double it."
  }

  match walk.blame() else return "" {
    :searching => "Looking for the step that spoiled it…"
    :from_the_start => "The level can't be finished even from its start."
    :step(number) => "Spoiled by {step_name(walk, number)}. Press r to rewind."
    :step_or_earlier(number) =>
      "Spoiled by {step_name(walk, number)} or an earlier one. Press r to rewind."
  }
}

// Returns none if the guide has nothing to say, as when she has arrived.
pub fn guidance(walk: Walk) -> Text? {
  claim if walk.guide is :no_route(_) { result is some(text) and gives_true_reason(text, walk) }
  claim if walk.guide is :leading(_, route, is_shortest) and not route.is_empty() {
    result is some(text)
      and text.starts_with(if is_shortest { "Shortest route" } else { "A route" })
  }

  match walk.guide {
    :off | :leading(_, [], _) | :into_trap([]) => none
    :into_trap(route) => "A route into the trap: {steps(route.size)}. Space takes the next."
    :planning(goal) => "Looking for a route to {goal_name(goal)}…"
    :leading(goal, route, true) =>
      "Shortest route to {goal_name(goal)}: {steps(route.size)}. Space takes the next."
    :leading(goal, route, false) => "A route to {goal_name(goal)}: {steps(route.size)}, maybe not the shortest. Space takes the next."
    :no_route(:exit) if walk.lamp() == :hopeless => "No route reaches the exit. {situation(walk)}"
    :no_route(:dead_end) if walk.outlook.dead_end == :nowhere =>
      "There's no dead end. Whatever you do from here, the exit stays attainable."
    :no_route(goal) => "The budget ran out before a route to {goal_name(goal)} was found."
  }
}

spec fn gives_true_reason(text: Str, walk: Walk) -> Bool {
  (text.starts_with("The budget ran out") and walk.outlook.survey.has_run_out())
    or (text.starts_with("No route reaches the exit.")
      and is_hopeless(walk.level.value, walk.position()))
    or (text.starts_with("There's no dead end.")
      and DeadEnd.nowhere.holds_from(walk.level.value, walk.position()))
}

// Writes a run of the same move once, as in "→×3 ↓".
pub fn arrows(route: [Direction]) -> Text {
  route
    .chunks_by(move => move)
    .map(run => "{run[0].arrow}{if run.size > 1 { "×{run.size}" } else { "" }}")
    .join(" ")
}

// As many whole runs as fit, and then "…" if there are more.
pub fn arrows_within(route: [Direction], columns: Size) -> Text {
  whole = arrows(route)
  if whole.char_count() <= columns { return whole }

  var shown = ""
  for run in whole.words() {
    if "{shown}{run} …".char_count() > columns { break }
    shown.add("{run} ")
  }

  "{shown}…"
}

table goal_name(goal: Goal) -> Str {
  :exit     => "the exit"
  :dead_end => "a dead end"
}

pub fn exit_distance(walk: Walk) -> Text {
  claim (walk.outlook.survey.distance_to_exit() is some(distance)
      and result == distance_away(distance))
    or (walk.outlook.checked_route is some(route) and result == "within {steps(route.size)}")
    or (result == "out of reach" and is_hopeless(walk.level.value, walk.position()))
    or (result == "not found in budget"
      and walk.outlook.survey.has_run_out()
      and not is_complete_check(walk.check))
    or (result == "…" and walk.is_exploring())

  if walk.outlook.survey.distance_to_exit() is some(distance) { return distance_away(distance) }
  if walk.lamp() == :hopeless { return "out of reach" }
  if not walk.outlook.survey.is_finished() { return "…" }
  route = walk.outlook.checked_route else return "not found in budget"
  "within {steps(route.size)}"
}

pub fn dead_end_distance(walk: Walk) -> Text {
  claim (walk.outlook.dead_end is some(:nearest(route)) and result == distance_away(route.size))
    or (walk.outlook.dead_end is some(:nearest_known(route))
      and result == "within {steps(route.size)}")
    or (result == "none from here"
      and DeadEnd.nowhere.holds_from(walk.level.value, walk.position()))
    or (result == "not found in budget" and walk.outlook.survey.has_run_out())
    or (result == "…" and walk.is_exploring())

  match walk.outlook.dead_end else return "…" {
    :nearest(route) => distance_away(route.size)
    :nearest_known(route) => "within {steps(route.size)}"
    :nowhere => "none from here"
    :unknown => "not found in budget"
  }
}

fn distance_away(distance: Size) -> Text {
  if distance == 0 { "here" } else { steps(distance) }
}

pub fn start_verdict(check: Check) -> Text {
  "Exit: {if check.is_finished() { check.start_verdict().name } else { "…" }}"
}

pub fn progress(check: Check) -> Text {
  claim (result == "Complete.") == check.is_complete()
  claim if result.starts_with("The budget ran out") { check.has_run_out() }

  if check.is_complete() { return "Complete." }
  if check.is_finished() { return "The budget ran out, so there may be more." }
  "Checking… {check.explored().with_commas()} explored"
}

// `line_numbers` has the line that each row of the map is on.
pub fn finding(level: Level, line_numbers: [Size], found: Finding) -> Text {
  place = "line {line_numbers[found.spot().row]}, column {found.spot().column + 1}"
  match found {
    :trap(_, move) => "Trap: {place}, {move.name}"
    :unreached(spot) => "Unreached: {place}: {symbol(level.tile(spot))}"
  }
}

fn symbol(thing: Tile) -> Text {
  match thing {
    :key(key) => "{Char(key.letter)}"
    :door(door) => "{Char(door.letter.upper_ascii())}"
    :switch(circuit) => "{circuit + 1}"
    :exit => "*"
    :outside | :wall | :floor | :gate(_, _) | :drop(_) => panic("it can't be called unreached")
  }
}
