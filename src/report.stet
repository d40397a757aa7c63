// Checks a level for a publishing script, with no terminal.
import ./check { Check }
import ./level { Level, map_line_numbers }
import ./survey { Budget }
import ./wording

// Prints what the check finds, and returns the exit code. It fails if the level has a mistake.
pub fn run(source: Str, budget: Budget) -> u8 {
  var check = Check.new(Frozen.of(Level.parse(source)), budget)
  while not check.is_finished() { check.advance(Size.largest()) }

  Console.print(wording.start_verdict(check))
  line_numbers = map_line_numbers(source)
  for number, finding in check.findings {
    route = check.route_into(number).map(moves => ": {wording.arrows(moves)}") else ""
    Console.print("{wording.finding(check.level(), line_numbers, finding)}{route}")
  }

  Console.print(wording.progress(check))
  exit_code(check)
}

fn exit_code(check: Check) -> u8 {
  if check.start_verdict() == :hopeless or not check.findings.is_empty() { return 3 }
  if check.is_complete() { 0 } else { 4 }
}
