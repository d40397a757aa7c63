import ./helpers { moves }
import ./model { Game, random_level }

fn finished_check(text: Str, budget: Budget = 10_000) -> Check {
  var check = Check.new(Frozen.of(Level.parse(text)), budget)
  while not check.is_finished() { check.advance(20) }
  check
}

fn at(column: Size, row: Size = 0) -> Spot { Spot { column, row } }

test "a trap is the step that spoils the level, and not those after it" {
  check = finished_check("*@>.>.")
  expect check.findings == [:trap(at(2), :right)] and check.route_into(0) == moves(">")
}

test "a drop that she can come back from isn't a trap" {
  expect finished_check("*@>.\n#.<.").findings == []
}

test "a switch is a trap if she can't flip it back" {
  expect finished_check("1(@*").findings == [:trap(at(0), :left)]
  expect finished_check(".1(@*").findings == []
}

test "what's unreached comes after the traps, and has no route" {
  check = finished_check("b#*@>.A3")
  expect check.findings
    == [:trap(at(4), :right), :unreached(at(0)), :unreached(at(6)), :unreached(at(7))]
  expect check.route_into(1) is none
}

test "a switch with no gates is reached like any other" {
  expect finished_check("1@*").findings == []
}

test "a check whose budget runs out lists the traps that are certain, and nothing unreached" {
  check = finished_check("b#.<@aaaaaaaa\n####*", budget: 8)
  expect not check.is_complete() and check.findings == [:trap(at(3), :left)]
}

fn spot_of(game: Game) -> Spot { at(game.column, game.row) }

// README.md's definitions of a trap and of what's unreached, tried on every game and every tile.
fn model_findings(text: Str) -> List<Finding> {
  games = Game.new(text).continuations().map(((game, _)) => game)
  winnable = Game.new(text).winnable_continuations()
  var traps = List<Finding>(), unreached = List<Finding>()
  for row, line in text.lines() {
    for column, symbol in line.bytes {
      spot = at(column, row)
      for move in [Direction.up, :down, :left, :right] {
        spoils = winnable.any(game => {
          game.after(move) is some(next) and spot_of(next) == spot and not winnable.has(next)
        })

        if spoils { traps.push(:trap(spot, move)) }
      }

      is_thing = "*123".has(symbol) or (symbol.is_letter() and symbol != 'v')
      if is_thing and not games.any(game => spot_of(game) == spot) {
        unreached.push(:unreached(spot))
      }
    }
  }

  traps + unreached
}

fn expect_true_findings(text: Str) {
  expected = model_findings(text)
  positions = Game.new(text).continuations().size
  for budget in [1, 2, 5, 10, 20, positions] {
    check = finished_check(text, budget)
    if check.is_complete() {
      expect check.findings == expected
    } else {
      expect check.explored() == budget and budget < positions
      expect check.findings
        == expected.filter(found => found is :trap(_, _) and check.findings.has(found))
    }

    for number, finding in check.findings {
      :trap(spot, move) = finding else continue
      route = check.route_into(number) else panic("a trap has a route")
      end = Game.new(text).spoiled_by(route) else panic("the route breaks a rule")
      expect spot_of(end) == spot and route.last() == move
      expect check.trap_routes().get(number) == route
    }
  }
}

test "the findings and their routes agree with the plain model" (seed: u64) {
  expect_true_findings(random_level(seed))
}

// Few of those can be both won and spoiled, so this looks for ones that can.
test "the same holds for levels that have traps" (seed: u64) {
  var next = seed
  while finished_check(random_level(next)).route_into(0) is none { next = next +% 1 }
  expect_true_findings(random_level(next))
}
