import random
import ./helpers { moves, position_after }
import ./level { Direction, Level, Spot }
import ./model { Game, random_level }
import ./rules { step }
import ./stroll_search { stroll_to }

fn columns_around(text: Str, arrows: Str) -> List<Size> {
  plan = FloorPlan.new(Frozen.of(Level.parse(text)))
  region = Region.around(plan, position_after(plan.level.value, moves(arrows)))
  region.rooms().map(room => plan.anchors[room].column).sorted()
}

test "a region grows as keys are taken and doors are opened" {
  expect columns_around("@aA.*", "") == [0]
  expect columns_around("@aA.*", ">") == [0, 1]
  expect columns_around("@aA.*", ">>") == [0, 1, 2, 3]
}

test "it takes in open gates, and switches that have no gates" {
  expect columns_around("@(2.)*", "") == [0, 1, 2, 3]
}

test "it takes in drops that she can come back from, and what lies between them" {
  expect columns_around("@>.>*\n.<.", "") == [0, 1, 1, 2]
}

test "any other drop, an exit or a working switch is a region by itself" {
  expect columns_around(each("@>.*", "@*.", "@1.(*"), ">") == [1]
}

test "regions, their ways out and strolls agree with the plain model" (seed: u64) {
  text = random_level(seed)
  plan = FloorPlan.new(Frozen.of(Level.parse(text)))
  level = plan.level.value
  var game = Game.new(text), position = Position.start(level), rng = random.new(seed)
  for _ in 0..rng.below(20) {
    move = Direction.all[rng.below(4)]
    game = game.after(move) else continue
    position = step(level, position, move) else panic("the model's move is legal")
  }

  region = Region.around(plan, position)
  ways_out = region.ways_out(plan).map(number => plan.doorways[number])
  games = game.region()
  expect games.size == plan.room_numbers.count((_, room) => region.rooms().has(room))
  for other in games {
    spot = Spot { column: other.column, row: other.row }
    expect game.after_route(stroll_to(level, position, spot)) == other
    expect Region.around(plan, position.at(spot)).home == region.home
    for move in Direction.all {
      next = other.after(move) else continue
      expect ways_out.any(way => way.from == spot and way.move == move) == not games.has(next)
    }
  }
}
