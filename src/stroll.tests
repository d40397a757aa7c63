import ./helpers { moves }

test "a stroll goes around what would change the position" {
  level = Level.parse("@a.\n...\n*")
  expect stroll_to(level, Position.start(level), Spot { column: 2, row: 0 }) == moves("v>>^")
  expect stroll_to(level, Position.start(level), level.start) == []
}

test "a stroll takes a drop only the way that it points" {
  level = Level.parse("@<.\n.>.\n*")
  expect stroll_to(level, Position.start(level), Spot { column: 2, row: 0 }) == moves("v>>^")
}

test "one search gives strolls to near and far tiles, in any order" {
  level = Level.parse("@<.\n.>.\n*")
  var search = Search.new(level, Position.start(level))
  expect search.route(Spot { column: 0, row: 1 }) == moves("v")
  expect search.route(Spot { column: 1, row: 0 }) == moves("v>>^<")
  expect search.route(Spot { column: 2, row: 1 }) == moves("v>>")
  expect search.route(level.start) == []
}
