// Finds shortest strolls, by a breadth-first search of the tiles.
//
// A search can spread from either end of a stroll. Where several strolls are equally short, the two
// ends pick different ones, so to swap `stroll_to` and `strolls_from` would change the routes.
import ./level { Direction, Level, Spot }
import ./rules { AnyRoute, Position, replay }
import ./stroll { can_stroll, is_open, stroll, stroll_step }

// A shortest stroll to `goal`. It spreads backward from the goal, so from any tile along the way it
// gives the rest of the same stroll.
pub fn stroll_to(level: Level, from: Position, goal: Spot) -> List<Direction> {
  proved require can_stroll(level, from, from.at(goal))
  claim never panics
  claim terminates
  claim replay(level, from, result) == from.at(goal)

  var search = StrollSearch.new(Ground { level, position: from, is_backward: true }, goal)
  proof stroll_gives_paths(level, from, goal)
  path = search.path_to(from.spot)
  proof path_can_be_retraced(search.ground, goal, path)
  proof forward_path_is_a_stroll(level, from, from.spot, retraced(path))
  path.reversed().map(side => side.opposite())
}

// A shortest stroll to each of the goals. It spreads forward from where she is, so that one search
// does for all of them.
pub fn strolls_from(level: Level, from: Position, goals: [Spot]) -> List<List<Direction>> {
  proved require every goal in goals { can_stroll(level, from, from.at(goal)) }
  claim never panics
  claim terminates
  claim result.size == goals.size
    and every number, route in result { replay(level, from, route) == from.at(goals[number]) }

  var search = StrollSearch.new(Ground { level, position: from, is_backward: false }, from.spot)
  var strolls = List<List<Direction>>()
  for done, goal in goals {
    invariant search.ground == Ground { level, position: from, is_backward: false }
      and search.origin() == from.spot
    invariant strolls.size == done
      and every number, route in strolls { replay(level, from, route) == from.at(goals[number]) }

    proof stroll_gives_paths(level, from, goal)
    path = search.path_to(goal)
    proof forward_path_is_a_stroll(level, from, from.spot, path)
    strolls.push(path)
  }

  strolls
}

// What a search spreads over: the map, with its keys, doors and switches as they are at `position`.
// If `is_backward`, it takes every drop against its arrow.
data Ground { level: read Level, position: Position, is_backward: Bool }

// The neighbor on this side of `spot`, if a search can spread to it.
fn Ground.beyond(self, spot: Spot, side: Direction) -> Spot? {
  next = try spot.neighbor(side)
  move = if @is_backward { side.opposite() } else { side }
  if is_open(@level, @position, next, move) and is_open(@level, @position, spot, move) {
    next
  } else {
    none
  }
}

// A path is the side by which a search leaves each tile. This is where it ends, if it's open.
spec fn Ground.follow(self, from: Spot, path: [Direction]) -> Spot? {
  decreases path.size

  if path.size == 0 { return from }
  @follow(try @beyond(from, path[0]), path[1..])
}

spec fn Ground.has_path(self, from: Spot, to: Spot) -> Bool {
  any path: AnyRoute { @follow(from, path.moves) == to }
}

// It spreads only as far as it has to, and carries on from there for the next path, so it visits no
// tile twice.
type StrollSearch {
  ground: Ground,
  // The tiles, in the order that they were found, so the origin is 0.
  spots: Set<Spot>,
  // For each, the number of the tile that it was found from, and which side of that tile it's on.
  // The origin has neither, so its entries are fillers that are never read. One list of pairs would
  // be nearly twice the size, and slower.
  nearer: List<Size> = [0],
  sides: List<Direction> = [:up],
  // All the neighbors of this many tiles have been tried.
  explored: Size = 0,
}
  claim @spots.size == @nearer.size == @sides.size and 1 <= @spots.size and @explored <= @spots.size
  claim every at in 1..@spots.size {
    @nearer[at] < at and @ground.beyond(@spots.key_at(@nearer[at]), @sides[at]) == @spots.key_at(at)
  }
  claim every at in 0..@explored {
    every side: Direction { has_neighbor(@ground, @spots, @spots.key_at(at), side) }
  }

// If a search can spread from `spot` on this side, the tile there is one of `spots`.
spec fn has_neighbor(ground: Ground, spots: Set<Spot>, spot: Spot, side: Direction) -> Bool {
  if ground.beyond(spot, side) is some(next) { spots.has(next) }
}

fn StrollSearch.new(take ground: Ground, origin: Spot) -> StrollSearch {
  claim result.ground == old ground and result.origin() == origin

  StrollSearch { ground, spots: Set.of([origin]) }
}

spec fn StrollSearch.origin(self) -> Spot { @spots.key_at(0) }

// A shortest path from the origin to `end`.
fn StrollSearch.path_to(edit self, end: Spot) -> List<Direction> {
  proved require @ground.has_path(@origin(), end)
  claim never panics
  claim terminates
  claim @ground == old @ground and @origin() == (old self).origin()
  claim @ground.follow(@origin(), result) == end

  // Each tile knows only the way into it, so the path is built backward.
  var path = List<Direction>(), at = @spread_to(end)
  while at > 0 {
    invariant at < @spots.size and @ground.follow(@spots.key_at(at), path.reversed()) == end
    decreases at

    proof reversed_join(path, [@sides[at]])
    path.push(@sides[at])
    at = @nearer[at]
  }

  path.reverse()
  path
}

// Returns the number of that tile.
fn StrollSearch.spread_to(edit self, end: Spot) -> Size {
  proved require @ground.has_path(@origin(), end)
  claim never panics
  claim terminates
  claim @ground == old @ground and @origin() == (old self).origin()
  claim result < @spots.size and @spots.key_at(result) == end

  loop {
    decreases Size.largest() - @explored

    if @spots.position(end) is some(number) { return number }
    proof search_goes_on(self, end)
    @explore_next()
  }
}

fn StrollSearch.explore_next(edit self) {
  proved require @explored < @spots.size
  claim never panics
  claim @ground == old @ground and @origin() == (old self).origin()
  claim @explored == old @explored + 1

  spot = @spots.key_at(@explored)
  for tried, side in Direction.all {
    invariant every earlier: Direction {
      if Int(earlier) < tried { has_neighbor(@ground, @spots, spot, earlier) }
    }

    if @ground.beyond(spot, side) is some(next) and @spots.add(next) {
      @nearer.push(@explored)
      @sides.push(side)
    }
  }

  @explored += 1
}

// A search can't run out of tiles before it reaches `end`.
proof fn search_goes_on(search: StrollSearch, end: Spot) {
  require search.ground.has_path(search.origin(), end)
  claim search.explored < search.spots.size or search.spots.has(end)

  if search.explored == search.spots.size {
    prove every path: AnyRoute {
      if search.ground.follow(search.origin(), path.moves) == end { search.spots.has(end) }
    } by {
      path_is_covered(search, search.origin(), path.moves)
    }
  }
}

proof fn path_is_covered(search: StrollSearch, from: Spot, path: [Direction]) {
  require search.explored == search.spots.size and search.spots.has(from)
  claim if search.ground.follow(from, path) is some(end) { search.spots.has(end) }
  decreases path.size

  if path.size > 0 and search.ground.beyond(from, path[0]) is some(next) {
    path_is_covered(search, next, path[1..])
  }
}

proof fn forward_path_is_a_stroll(level: Level, position: Position, from: Spot, path: [Direction]) {
  claim Ground { level, position, is_backward: false }.follow(from, path)
    == stroll(level, position.at(from), path)?.spot
  decreases path.size

  if path.size > 0 and stroll_step(level, position.at(from), path[0]) is some(next) {
    forward_path_is_a_stroll(level, position, next.spot, path[1..])
  }
}

spec fn retraced(path: [Direction]) -> [Direction] { path.reversed().map(side => side.opposite()) }

// A path that's open one way can be retraced from its end by a search that goes the other way.
proof fn path_can_be_retraced(ground: Ground, from: Spot, path: [Direction]) {
  spec other_way = Ground { ..ground, is_backward: not ground.is_backward }
  claim if ground.follow(from, path) is some(end) { other_way.follow(end, retraced(path)) == from }

  decreases path.size

  if path.size > 0
      and ground.beyond(from, path[0]) is some(next)
      and ground.follow(from, path) is some(end) {
    path_can_be_retraced(ground, next, path[1..])
    prove retraced(path) == retraced(path[1..]) + [path[0].opposite()]
    paths_join(other_way, end, retraced(path[1..]), [path[0].opposite()])
  }
}

proof fn paths_join(ground: Ground, from: Spot, first: [Direction], second: [Direction]) {
  claim if ground.follow(from, first) is some(middle) {
    ground.follow(from, first + second) == ground.follow(middle, second)
  }

  decreases first.size

  if first.size > 0 and ground.beyond(from, first[0]) is some(next) {
    paths_join(ground, next, first[1..], second)
  }
}

// Where she can stroll, a search from either end has a path to the other.
proof fn stroll_gives_paths(level: Level, from: Position, goal: Spot) {
  require can_stroll(level, from, from.at(goal))

  spec forward = Ground { level, position: from, is_backward: false }
  spec backward = Ground { level, position: from, is_backward: true }
  claim forward.has_path(from.spot, goal) and backward.has_path(goal, from.spot)

  prove every route: AnyRoute {
    if stroll(level, from, route.moves) == from.at(goal) {
      forward.has_path(from.spot, goal) and backward.has_path(goal, from.spot)
    }
  } by {
    forward_path_is_a_stroll(level, from, from.spot, route.moves)
    path_can_be_retraced(forward, from.spot, route.moves)
  }
}
