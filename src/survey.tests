import ./helpers { finished_survey, moves }
import ./model { Game, random_level }

test "the exit is attainable by its shortest route" {
  survey = finished_survey("a.@A*")
  expect survey.verdict() == :attainable and survey.distance_to_exit() == 6
  expect survey.route_to_exit() == moves("<<>>>>")
}

test "a position is hopeless only if the budget covers every continuation" {
  expect finished_survey("@..A*", budget: 2).verdict() == :unknown
  expect finished_survey("@..A*", budget: 3).verdict() == :hopeless
  expect finished_survey("@#*", budget: 1).verdict() == :hopeless
}

test "a switch with no gates costs no extra budget" {
  expect finished_survey("@1.#*", budget: 3).verdict() == :hopeless
}

test "an exit that lies past the budget is unknown, and has no route" {
  survey = finished_survey("@..*", budget: 3)
  expect survey.verdict() == :unknown and survey.route_to_exit() is none
  expect finished_survey("@..*", budget: 4).verdict() == :attainable
}

test "there's no verdict until an exit is found, and then the survey carries on" {
  level = Level.parse("*@....")
  var survey = Survey.new(Frozen.of(level), Position.start(level), 100)
  survey.advance(1)
  expect survey.verdict() is none
  survey.advance(1)
  expect survey.verdict() == :attainable and not survey.is_finished()
}

test "verdicts and routes agree with the plain model" (seed: u64) {
  text = random_level(seed)
  game = Game.new(text)
  budget = each(1, 5, 20, 10_000)
  survey = finished_survey(text, budget)
  expect survey.graph.explored == min(budget, game.continuations().size)

  match survey.verdict() else panic("a finished survey has a verdict") {
    :hopeless => expect game.distance_to_exit() is none
    :unknown => expect game.continuations().size > budget
    :attainable => {
      route = survey.route_to_exit() else panic("an attainable exit has a route")
      expect game.after_route(route) is some(end) and end.is_won()
      expect game.distance_to_exit() == route.size and survey.distance_to_exit() == route.size
    }
  }
}
