import ./helpers { finished_survey, moves }
import ./model { Game, random_level }
import ./survey { Budget }

fn dead_end_in(text: Str, budget: Budget = 10_000) -> DeadEnd {
  find_dead_end(finished_survey(text, budget).graph)
}

test "the route ends with the step that spoils the level" {
  expect dead_end_in("..<.@*") == :nearest(moves("<<"))
  expect dead_end_in(".A@aA*") == :nearest(moves("><<"))
  expect dead_end_in("1(@*") == :nearest(moves("<<"))
}

test "a position that's already hopeless is its own nearest dead end" {
  expect dead_end_in("@.#*") == :nearest([])
}

test "a level is called free of dead ends only once it's all explored" {
  expect dead_end_in("*@...", budget: 5) == :nowhere
  expect dead_end_in("*@...", budget: 4) == :unknown
}

test "a loop with no way out is a dead end" {
  expect dead_end_in("*@>.>.\n###^#v\n###.<.") == :nearest(moves(">"))
}

test "a dead end isn't called the nearest while a nearer position is unknown" {
  text = "####*\n##<.@>.........."
  expect dead_end_in(text, budget: 8) == :nearest_known(moves("<<"))
  expect dead_end_in(text) == :nearest(moves(">"))
}

test "a dead end is the nearest even if another position that's just as near is unknown" {
  expect dead_end_in("###########*\n..........<@>", budget: 6) == :nearest(moves(">"))
}

test "dead ends agree with the plain model" (seed: u64) {
  text = random_level(seed)
  game = Game.new(text)
  distance = game.continuations().first_where(((later, _)) => later.distance_to_exit() is none)?.1

  for budget in [1, 5, 20, 10_000] {
    match dead_end_in(text, budget) {
      :nearest(route) => {
        expect game.after_route(route) is some(end) and end.distance_to_exit() is none
        expect distance == route.size
      }
      :nearest_known(route) => {
        expect game.after_route(route) is some(end) and end.distance_to_exit() is none
        expect game.continuations().size > budget
      }
      :nowhere => expect distance is none
      :unknown => expect game.continuations().size > budget
    }
  }
}
