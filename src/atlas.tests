import ./helpers { finished_atlas, position_after }
import ./model { Game, random_level }
import ./routes { Routes }

test "a room counts once, however large it is" {
  expect finished_atlas("@.......\n........\n.......*").homes.size == 2
}

test "it's complete only if the budget covers every region" {
  expect finished_atlas("@.a.*", budget: 3).is_complete()
  expect not finished_atlas("@.a.*", budget: 2).is_complete()
}

test "it keeps no more regions than its budget, however many ways lead on" {
  atlas = finished_atlas("@{".".repeat(99)}*\n{"a".repeat(100)}", budget: 10)
  expect atlas.homes.size == 10 and atlas.explored == 10 and not atlas.is_complete()
}

test "it can stop partway through a region" {
  var atlas = Atlas.new(Frozen.of(Level.parse("@...*\naaaa")), 100)
  for _ in 0..3 { atlas.advance(1) }
  expect atlas.explored == 1 and atlas.homes.size == 3
}

test "its regions are the plain model's, and each passage has a route" (seed: u64) {
  text = random_level(seed)
  start = Game.new(text)
  atlas = finished_atlas(text)
  var games = start.region()
  for to, passages in atlas.entrances {
    for index, passage in passages {
      route = Routes.new(atlas, [passage]).get(0) else panic("a goal has a route")
      game = start.after_route(route) else panic("the route has an illegal move")
      expect atlas.locate(position_after(atlas.level(), route)) == to
      if to > 0 and index == 0 { games.append(game.region()) }
    }
  }

  expect games.size == start.continuations().size and Set.of(games).size == games.size
}
