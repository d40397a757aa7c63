import system { FakeStdout }
import ./helpers { moves_in }
import ./model { Game }
import ./samples { cloister, crypt, keep }

with Stdout, Console = FakeStdout.new()

// The exit code and the output, with ROUTE in place of each route that meets the rules.
fn report_on(source: Str, budget: Budget = 2_000_000) -> (u8, Text) {
  code = run(source, budget)
  start = Game.new(source)
  var output = ""
  for line in Stdout.out.utf8_lossy().lines() {
    if line.starts_with("Trap") and line.cut_last(':') is (trap, some(arrows)) {
      route = moves_in(arrows)
      end = start.spoiled_by(route) else panic("the route breaks a rule")
      way = route[route.size - 1].name
      expect trap == "Trap: line {end.row + 1}, column {end.column + 1}, {way}"
      output.add("{trap}: ROUTE\n")
    } else {
      output.add("{line}\n")
    }
  }

  (code, output)
}

test "a trap is printed with its route" {
  expect run("*A.@aA.", 100) == 3
  expect Stdout.out == "Exit: attainable\nTrap: line 1, column 6, right: →×2\nComplete.\n"
}

test "of the equally short routes into a trap, it always prints the same one" {
  expect run("@..\n...\n..v\n*.#", 100) == 3
  expect Stdout.out == "Exit: attainable\nTrap: line 3, column 3, down: ↓ →×2 ↓\nComplete.\n"
}

test "a level that was never attainable has no traps" {
  expect run("; sealed\n@A*#a", 100) == 3
  expect Stdout.out == """
    Exit: hopeless
    Unreached: line 2, column 2: A
    Unreached: line 2, column 3: *
    Unreached: line 2, column 5: a
    Complete.

    """
}

test "what lies past an exit is unreached" {
  expect report_on("@.*.b") == (3, "Exit: attainable\nUnreached: line 1, column 5: b\nComplete.\n")
}

test "comments count as lines wherever they are, and a byte-order mark isn't a column" {
  expect run("\u{feff}2#@*\r\n;\r\n\r\n;\r\n 3\r\n", 100) == 3
  expect Stdout.out.contains("Unreached: line 1, column 1: 2\nUnreached: line 5, column 2: 3\n")
}

test "a tile is a trap once for each way into it" {
  expect report_on("*A@a..\n###.A.")
    == (
      3,
      """
        Exit: attainable
        Trap: line 2, column 5, down: ROUTE
        Trap: line 2, column 5, left: ROUTE
        Trap: line 2, column 5, right: ROUTE
        Complete.

        """,
    )
}

test "a route is never cut short" {
  level = "*#\n@.\n{"#.\n..\n.#\n..\n".repeat(30)}#v"
  expect report_on(level)
    == (3, "Exit: attainable\nTrap: line 123, column 2, down: ROUTE\nComplete.\n")
}

test "the Cloister is sound" {
  expect report_on(cloister) == (0, "Exit: attainable\nComplete.\n")
}

test "the Sunken Crypt has one trap" {
  expect report_on(crypt)
    == (3, "Exit: attainable\nTrap: line 6, column 8, down: ROUTE\nComplete.\n")
}

const ran_out = "The budget ran out, so there may be more.\n"

test "a check whose budget runs out says so" {
  expect report_on(keep, budget: 1) == (4, "Exit: unknown\n{ran_out}")
}

test "an attainable exit doesn't make an incomplete check a success" {
  expect report_on("*@aaaaaaaa", budget: 4) == (4, "Exit: attainable\n{ran_out}")
}

test "a finding outranks a budget that ran out" {
  expect report_on(".<@aaaaaaaa\n##*", budget: 8)
    == (3, "Exit: attainable\nTrap: line 1, column 2, left: ROUTE\n{ran_out}")
}
