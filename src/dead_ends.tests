import ./budget { Budget }
import ./helpers { finished_survey, moves }
import ./model { Game, random_level }

fn dead_end_in(text: Str, budget: Budget = 10_000) -> DeadEnd {
  find_dead_end(finished_survey(text, budget).graph)
}

test "the route ends with the step that spoils the level" {
  expect dead_end_in("..<.@*") == :nearest(moves("<<"))
  expect dead_end_in(".A@aA*") == :nearest(moves("><<"))
  expect dead_end_in("1(@*") == :nearest(moves("<<"))
}

test "a position that's already hopeless is its own nearest dead end" {
  expect dead_end_in("@.#*") == :nearest([])
}

test "a level is called free of dead ends only once it's all explored" {
  expect dead_end_in("*@...", budget: 5) == :nowhere
  expect dead_end_in("*@...", budget: 4) == :unknown
}

test "a loop with no way out is a dead end" {
  expect dead_end_in("*@>.>.\n###^#v\n###.<.") == :nearest(moves(">"))
}

test "a dead end isn't called the nearest while a nearer position is unknown" {
  text = "####*\n##<.@>.........."
  expect dead_end_in(text, budget: 8) == :nearest_known(moves("<<"))
  expect dead_end_in(text) == :nearest(moves(">"))
}

test "a dead end is the nearest even if another position that's just as near is unknown" {
  expect dead_end_in("###########*\n..........<@>", budget: 6) == :nearest(moves(">"))
}

test "dead ends agree with the plain model" (seed: u64) {
  text = random_level(seed)
  game = Game.new(text)
  distance = game.continuations().first_where(((later, _)) => later.distance_to_exit() is none)?.1

  for budget in [1, 5, 20, 10_000] {
    match dead_end_in(text, budget) {
      :nearest(route) => {
        expect game.after_route(route) is some(end) and end.distance_to_exit() is none
        expect distance == route.size
      }
      :nearest_known(route) => {
        expect game.after_route(route) is some(end) and end.distance_to_exit() is none
        expect game.continuations().size > budget
      }
      :nowhere => expect distance is none
      :unknown => expect game.continuations().size > budget
    }
  }
}

// All that can be known of a game, if only the moves from the `explored` ones have been tried.
fn verdict_within(explored: [Game], game: Game) -> Verdict {
  var reached: List<Game> = [game], at = 0, verdict = Verdict.hopeless
  while at < reached.size {
    later = reached[at]
    if not explored.has(later) {
      verdict = :unknown
    } else if later.is_won() {
      return :attainable
    } else {
      for next in Direction.all.filter_map(move => later.after(move)) { reached.push_unique(next) }
    }

    at += 1
  }

  verdict
}

fn expect_all_that_is_known(text: Str) {
  games = Game.new(text).continuations()
  for budget in 1..=16 {
    explored = games.first_items(budget).map(((game, _)) => game)
    lost = games.first_where(((game, _)) => verdict_within(explored, game) == :hopeless)?.1
    in_doubt = games.first_where(((game, _)) => verdict_within(explored, game) == :unknown)?.1

    match dead_end_in(text, budget) {
      :nearest(route) => expect lost == route.size and (in_doubt else route.size) >= route.size
      :nearest_known(route) =>
        expect lost == route.size and in_doubt is some(nearer) and nearer < route.size
      :nowhere => expect lost is none and in_doubt is none
      :unknown => expect lost is none and in_doubt is not none
    }
  }
}

test "a search that's cut short reports all that it has shown, and no more" (seed: u64) {
  expect_all_that_is_known(random_level(seed))
}

// Crowded levels seldom have two drops that are equally near, with only one explored to its end.
test "the same holds where two corridors lead away, each with a drop" {
  left = "{".".repeat(each(0, 2, 9))}<{".".repeat(each(0..3))}"
  right = "{".".repeat(each(0..3))}>{".".repeat(each(0, 2, 9))}"
  expect_all_that_is_known("{"#".repeat(left.size)}*\n{left}@{right}")
}
