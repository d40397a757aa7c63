import ./helpers { moves }

fn whole_graph(text: Str) -> Graph {
  level = Level.parse(text)
  var graph = Graph.new(Frozen.of(level), Position.start(level))
  while not graph.is_exhausted() { graph.explore_next() }
  graph
}

test "a tile counts once for each state of the keys" {
  // The start is found twice: without the key, and then with it.
  graph = whole_graph("a@A*")
  expect graph.distances == [0, 1, 2, 3, 4, 4, 5]
  expect graph.route_to(0) == []
  expect graph.route_to(5) == moves("<>>>")
}

test "a position that two routes reach is found once, and keeps both entrances" {
  graph = whole_graph("@.\n.*")
  expect graph.positions.size == 4
  expect graph.entrances[3].map(link => link.move) == moves(">v")
}
