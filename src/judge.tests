import random
import ./helpers { moves }
import ./level { Direction }
import ./model { Game, random_level }
import ./rules { step }

fn finished_judge(text: Str, budget: Budget = 10_000) -> Judge {
  var judge = Judge.new(Frozen.of(Level.parse(text)), budget)
  while not judge.is_finished() { judge.advance(3) }
  judge
}

test "the start is hopeless only if the budget covers every region" {
  expect finished_judge("@aa#*", budget: 2).verdicts[0] == :unknown
  expect finished_judge("@aa#*", budget: 3).verdicts[0] == :hopeless
}

test "it's attainable as soon as the budget covers an exit" {
  expect finished_judge("*a@aaa", budget: 3).verdicts[0] == :unknown
  expect finished_judge("*a@aaa", budget: 6).verdicts[0] == :attainable
}

fn route_from_start(text: Str) -> List<Direction>? {
  judge = finished_judge(text)
  judge.route_to_exit(Position.start(judge.atlas.level()))
}

test "the route to the exit fetches the keys that it needs, and no others" {
  expect route_from_start("*A@aaa") == moves("><<<")
  expect route_from_start("bb@..*") == moves(">>>")
}

test "the route doesn't go around in circles where a switch can be flipped back" {
  expect route_from_start("@1.(*") == moves(">>" + "<>>>")
}

test "a hopeless position has no route to the exit" { expect route_from_start("@aAA*") is none }

test "the verdicts and the routes along a walk agree with the plain model" (seed: u64) {
  text = random_level(seed)
  judge = finished_judge(text, each(1, 5, 20, 10_000))
  level = judge.atlas.level()
  var game = Game.new(text), position = Position.start(level), rng = random.new(seed)
  for _ in 0..12 {
    match judge.verdict_on(position) {
      :attainable => expect game.distance_to_exit() is not none
      :hopeless => expect game.distance_to_exit() is none
      :unknown => expect not judge.atlas.is_complete()
    }

    route = judge.route_to_exit(position)
    expect (route is not none) == (judge.verdict_on(position) == :attainable)
    if route is some(found) { expect game.after_route(found)?.is_won() == true }

    move = rng.choice(Direction.all.filter(way => game.after(way) is not none)) else break
    game = game.after(move) else panic("the move is legal")
    position = step(level, position, move) else panic("the model's move is legal")
  }
}
