import ./helpers { moves }

test "a stroll goes around what would change the position" {
  level = Level.parse("@a.\n...\n*")
  expect stroll_to(level, Position.start(level), Spot { column: 2, row: 0 }) == moves("v>>^")
  expect stroll_to(level, Position.start(level), level.start) == []
}

test "a stroll takes a drop only the way that it points" {
  level = Level.parse("@<.\n.>.\n*")
  expect stroll_to(level, Position.start(level), Spot { column: 2, row: 0 }) == moves("v>>^")
}

test "one search gives strolls to near and far tiles, in any order" {
  level = Level.parse("@<.\n.>.\n*")
  goals = [(0, 1), (1, 0), (2, 1), (0, 0)].map(((column, row)) => Spot { column, row })
  expect strolls_from(level, Position.start(level), goals)
    == [moves("v"), moves("v>>^<"), moves("v>>"), []]
}

test "the two ends pick different strolls, of those that are equally short" {
  level = Level.parse("@.\n..\n*")
  goal = Spot { column: 1, row: 1 }
  expect stroll_to(level, Position.start(level), goal) == moves(">v")
  expect strolls_from(level, Position.start(level), [goal]) == [moves("v>")]
}
