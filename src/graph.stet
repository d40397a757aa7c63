// A breadth-first search of the positions that follow from one position.
import ./level { Direction, Level }
import ./rules { Position, hopeless_stays_hopeless, is_at_exit, is_hopeless, replay, step }

// A move from the position that's numbered `from`.
pub data Link { from: Size, move: Direction }

// Positions are numbered in the order that they're found, so the origin is 0 and nearer ones come
// first. Every move has been tried from the first `explored` of them.
pub type Graph {
  pub readonly level: Frozen<Level>,
  pub readonly positions: Set<Position>,
  // The known ways into each position. The first is the one that it was found by.
  pub readonly entrances: List<List<Link>>,
  // How many moves each position is from the origin.
  pub readonly distances: List<Size>,
  pub readonly explored: Size,
}
  claim @positions.size == @entrances.size == @distances.size and @explored <= @positions.size
  claim links_are_legal(@level.value, @positions, @entrances)
  claim every from in 0..@explored {
    every move: Direction {
      is_recorded(@level.value, @positions, @entrances, Link { from, move })
    }
  }
  claim every links in @entrances {
    every link in links { link.from < @explored }
  }
  claim is_breadth_first(@entrances, @distances, @explored)

spec fn links_are_legal(level: Level, positions: Set<Position>, entrances: [List<Link>]) -> Bool {
  entrances.size == positions.size and every to in 0..entrances.size {
    every link in entrances[to] {
      link.from < positions.size
        and step(level, positions.key_at(link.from), link.move) == positions.key_at(to)
    }
  }
}

// If this move is legal, where it leads has been found, and lists it as an entrance.
spec fn is_recorded(
  level: Level,
  positions: Set<Position>,
  entrances: [List<Link>],
  link: Link,
) -> Bool {
  link.from < positions.size
    and if step(level, positions.key_at(link.from), link.move) is some(next) {
      positions.position(next) is some(to) and to < entrances.size and entrances[to].has(link)
    }
}

// Each position is one move farther than its first entrance, and no other entrance is a shortcut.
// Distances never go down, and those that are still to explore differ by one at most.
spec fn is_breadth_first(entrances: [List<Link>], distances: [Size], explored: Int) -> Bool {
  1 <= entrances.size == distances.size
    and distances[0] == 0
    and (every to in 1..entrances.size {
      entrances[to].size > 0
        and entrances[to][0].from < to
        and distances[to] == distances[entrances[to][0].from] + 1
    })
    and (every to in 0..entrances.size {
      every link in entrances[to] {
        link.from < distances.size and distances[to] <= distances[link.from] + 1
      }
    })
    and (every later in 0..distances.size {
      every earlier in 0..later { distances[earlier] <= distances[later] }
    })
    and if 0 <= explored < distances.size {
      distances[distances.size - 1] <= distances[explored] + 1
    }
}

pub fn Graph.new(take level: Frozen<Level>, take origin: Position) -> Graph {
  claim result.level == level and result.origin() == origin and result.explored == 0

  var positions = Set<Position>()
  positions.put(origin)
  Graph { level, positions, entrances: [[]], distances: [0], explored: 0 }
}

pub spec fn Graph.origin(self) -> Position { @positions.key_at(0) }

pub fn Graph.is_exhausted(self) -> Bool { @explored == @positions.size }

pub fn Graph.is_exit(self, at: Size) -> Bool {
  require at < @positions.size

  is_at_exit(@level.value, @positions.key_at(at))
}

// Tries every move from the nearest position that hasn't been explored.
pub fn Graph.explore_next(edit self) {
  require not @is_exhausted()
  claim @explored == old @explored + 1 and @level == old @level
  claim @positions.size >= old @positions.size
  claim every at in 0..old @positions.size { @positions.key_at(at) == (old @positions).key_at(at) }

  from = @explored
  for tried, move in Direction.all {
    invariant old @positions.size <= @positions.size
      and @positions.size == @entrances.size == @distances.size
    invariant every at in 0..old @positions.size {
      @positions.key_at(at) == (old @positions).key_at(at)
    }

    invariant links_are_legal(@level.value, @positions, @entrances)
    invariant every earlier in 0..from {
      every way: Direction {
        is_recorded(@level.value, @positions, @entrances, Link { from: earlier, move: way })
      }
    }

    invariant every way: Direction {
      if Int(way) < tried {
        is_recorded(@level.value, @positions, @entrances, Link { from, move: way })
      }
    }

    invariant every links in @entrances {
      every link in links { link.from <= from }
    }

    invariant is_breadth_first(@entrances, @distances, from)

    next = step(@level.value, @positions.key_at(from), move) else continue
    if @positions.position(next) is some(to) {
      @entrances[to].push(Link { from, move })
    } else {
      @positions.put(next)
      @entrances.push([Link { from, move }])
      @distances.push(@distances[from] + 1)
    }
  }

  @explored += 1
}

// Returns a shortest route from the origin to the position that's numbered `target`.
pub fn Graph.route_to(self, target: Size) -> List<Direction> {
  require target < @positions.size
  claim replay(@level.value, @origin(), result) == @positions.key_at(target)
  claim result.size == @distances[target]

  var route = List.filled(@distances[target], Direction.up), at = target
  while at > 0 {
    invariant replay(@level.value, @positions.key_at(at), route[@distances[at]..])
      == @positions.key_at(target)

    link = @entrances[at][0]
    at = link.from
    route[@distances[at]] = link.move
  }

  route
}

// A route that stays within the explored distance ends at a position that has been found, and is no
// shortcut to it.
pub proof fn route_is_covered(graph: Graph, from: Size, route: [Direction]) {
  require from < graph.positions.size
  require graph.is_exhausted()
    or graph.distances[from] + route.size <= graph.distances[graph.explored]
  claim if replay(graph.level.value, graph.positions.key_at(from), route) is some(end) {
    graph.positions.position(end) is some(to)
      and graph.distances[to] <= graph.distances[from] + route.size
  }

  decreases route.size

  if route.size > 0
      and step(graph.level.value, graph.positions.key_at(from), route[0]) is some(next) {
    prove is_recorded(graph.level.value, graph.positions, graph.entrances, Link {
      from,
      move: route[0],
    })

    if graph.positions.position(next) is some(to) { route_is_covered(graph, to, route[1..]) }
  }
}

// A route that's shorter than the one to `target` ends at a nearer position, found before it.
pub proof fn shorter_routes_end_earlier(graph: Graph, target: Size, route: [Direction]) {
  require target < graph.positions.size
  claim if route.size < graph.distances[target]
      and replay(graph.level.value, graph.origin(), route) is some(end) {
    graph.positions.position(end) is some(to)
      and to < target
      and graph.distances[to] < graph.distances[target]
  }

  if route.size < graph.distances[target] { route_is_covered(graph, 0, route) }
}

pub proof fn hope_reaches_origin(graph: Graph, at: Size) {
  require at < graph.positions.size
  require not is_hopeless(graph.level.value, graph.positions.key_at(at))
  claim not is_hopeless(graph.level.value, graph.origin())
  decreases at

  if at > 0 {
    link = graph.entrances[at][0]
    hopeless_stays_hopeless(graph.level.value, graph.positions.key_at(link.from), link.move)
    hope_reaches_origin(graph, link.from)
  }
}
