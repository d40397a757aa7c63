// Checks a level for a publishing script, with no terminal.
import ./budget { Budget }
import ./check { Check, Finding }
import ./level { Direction, Level, map_line_numbers }
import ./rules {
  AnyRoute, Position, is_hopeless, is_reachable, leads_to_dead_end, spoils, start_is_reachable,
  step, step_is_a_walk,
}
import ./wording

// Prints what the check finds, and returns the exit code. It fails if the level has a mistake.
pub fn run(source: Str, budget: Budget) -> u8 {
  var check = Check.new(Frozen.of(Level.parse(source)), budget)
  while not check.is_finished() { check.advance(Size.largest()) }

  Console.print(wording.start_verdict(check))
  line_numbers = map_line_numbers(source)
  routes = check.trap_routes()
  for number, finding in check.findings {
    route = routes.get(number).map(moves => ": {wording.arrows(moves)}") else ""
    Console.print("{wording.finding(check.level(), line_numbers, finding)}{route}")
  }

  Console.print(wording.progress(check))
  exit_code(check)
}

fn exit_code(check: Check) -> u8 {
  require check.is_finished()

  // A script never publishes a level in which a player can get stuck.
  claim if result == 0 {
    every route: AnyRoute {
      not leads_to_dead_end(check.level(), Position.start(check.level()), route.moves)
    }
  }

  // Nor does it reject a level that has nothing wrong with it, unless the budget ran out.
  claim result == 0
    or (result == 4 and not check.is_complete())
    or (result == 3
      and (is_hopeless(check.level(), Position.start(check.level()))
        or any finding: Finding { finding.is_real(check.level()) }))

  if check.start_verdict() == :hopeless or not check.findings.is_empty() { return 3 }
  if not check.is_complete() { return 4 }

  proof start_is_reachable(check.level())
  prove every route: AnyRoute {
    not leads_to_dead_end(check.level(), Position.start(check.level()), route.moves)
  } by {
    only_a_trap_spoils(check.level(), Position.start(check.level()), route.moves)
  }

  0
}

proof fn only_a_trap_spoils(level: Level, from: Position, route: [Direction]) {
  require every finding: Finding { not finding.is_real(level) }
  require is_reachable(level, from) and not is_hopeless(level, from)
  claim not leads_to_dead_end(level, from, route)
  decreases route.size

  if route.size > 0 and step(level, from, route[0]) is some(next) {
    prove not Finding.trap(next.spot, route[0]).is_real(level)
    step_is_a_walk(level, from, route[0])
    only_a_trap_spoils(level, next, route[1..])
  }
}
