// A stroll is a walk that changes no key, door or switch.
import ./level { Direction, Level, Spot }
import ./rules {
  AnyRoute, Position, can_reach, hope_flows_back, is_hopeless, replay, replay_of_two, step,
}

// Whether she can both enter and leave this tile by `move`, without changing anything.
pub fn is_open(level: Level, position: Position, spot: Spot, move: Direction) -> Bool {
  match position.tile(level, spot) {
    :floor | :gate(_, true) => true
    :drop(way) => way == move
    :switch(circuit) => not level.has_gates[circuit]
    :outside | :wall | :exit | :key(_) | :door(_) | :gate(_, false) => false
  }
}

pub spec fn stroll_step(level: Level, from: Position, move: Direction) -> Position? {
  claim if result is not none { step(level, from, move) == result }

  spot = try from.spot.neighbor(move)
  if is_open(level, from, from.spot, move) and is_open(level, from, spot, move) {
    from.at(spot)
  } else {
    none
  }
}

pub spec fn stroll(level: Level, from: Position, route: [Direction]) -> Position? {
  claim if result is some(end) {
    replay(level, from, route) == end and end == from.at(end.spot)
  }

  decreases route.size

  if route.size == 0 { return from }
  stroll(level, try stroll_step(level, from, route[0]), route[1..])
}

pub spec fn can_stroll(level: Level, from: Position, to: Position) -> Bool {
  opaque

  any route: AnyRoute { stroll(level, from, route.moves) == to }
}

pub spec fn share_region(level: Level, one: Position, other: Position) -> Bool {
  can_stroll(level, one, other) and can_stroll(level, other, one)
}

// She can stroll to `spot`, or if `is_backward`, from there to where she is.
pub spec fn is_linked(level: Level, position: Position, spot: Spot, is_backward: Bool) -> Bool {
  if is_backward {
    can_stroll(level, position.at(spot), position)
  } else {
    can_stroll(level, position, position.at(spot))
  }
}

// A shortest stroll to `goal`, which has to be in her region.
pub fn stroll_to(level: Level, from: Position, goal: Spot) -> List<Direction> {
  proved require can_stroll(level, from, from.at(goal))
  claim never panics
  claim terminates
  claim replay(level, from, result) == from.at(goal)

  var search = Search.new(level, from.at(goal), is_backward: true)
  search.route(from.spot)
}

// Finds shortest strolls from one position, or if `is_backward`, to it. It spreads only as far as
// it has to, and carries on from there for the next stroll, so it visits no tile twice.
pub type Search {
  pub readonly level: read Level,
  pub readonly origin: Position,
  pub readonly is_backward: Bool,
  // The tiles, in the order that they were found.
  spots: Set<Spot>,
  // For each but the origin, the number of the tile that it was found from, and the move between
  // them. One list of pairs would be nearly twice the size, and slower.
  nearer: List<Size> = [0],
  moves: List<Direction> = [:up],
  done: Size = 0,
}
  claim are_links(@level, @origin, @is_backward, @spots, @nearer, @moves)
  claim have_spread(@level, @origin, @is_backward, @spots, @done)

pub fn Search.new(level: Level, take origin: Position, is_backward: Bool = false) -> Search {
  claim result.level == level and result.origin == old origin and result.is_backward == is_backward

  spots = Set.of([origin.spot])
  Search { level, origin, is_backward, spots }
}

// A shortest stroll between the origin and `end`.
pub fn Search.route(edit self, end: Spot) -> List<Direction> {
  proved require is_linked(@level, @origin, end, @is_backward)
  claim never panics
  claim terminates
  claim @level == old @level and @origin == old @origin and @is_backward == old @is_backward
  claim if @is_backward {
    replay(@level, @origin.at(end), result) == @origin
  } else {
    replay(@level, @origin, result) == @origin.at(end)
  }

  var route = List<Direction>(), at = @spread_to(end)
  while at > 0 {
    invariant at < @spots.size
      and if @is_backward {
        replay(@level, @origin.at(end), route) == @origin.at(@spots.key_at(at))
      } else {
        replay(@level, @origin.at(@spots.key_at(at)), route.reversed()) == @origin.at(end)
      }

    decreases at

    (move, next) = (@moves[at], @nearer[at])
    proof replay_of_two(@level, @origin.at(end), route, [move])
    proof replay_of_two(@level, @origin.at(@spots.key_at(next)), [move], route.reversed())
    proof reversed_join(route, [move])
    route.push(move)
    at = next
  }

  if not @is_backward { route.reverse() }
  route
}

// Returns the number of that tile.
fn Search.spread_to(edit self, end: Spot) -> Size {
  proved require is_linked(@level, @origin, end, @is_backward)
  claim never panics
  claim terminates
  claim @level == old @level and @origin == old @origin and @is_backward == old @is_backward
  claim result < @spots.size and @spots.key_at(result) == end

  loop {
    invariant are_links(@level, @origin, @is_backward, @spots, @nearer, @moves)
    invariant have_spread(@level, @origin, @is_backward, @spots, @done)
    decreases Size.largest() - @done

    if @spots.position(end) is some(number) { return number }
    proof search_goes_on(@level, @origin, @is_backward, @spots, end)
    spot = @spots.key_at(@done)
    for tried, side in Direction.all {
      invariant are_links(@level, @origin, @is_backward, @spots, @nearer, @moves)
      invariant @done < @spots.size
        and @spots.key_at(@done) == spot
        and have_spread(@level, @origin, @is_backward, @spots, @done)
      invariant every way: Direction {
        if Int(way) < tried { has_spread(@level, @origin, @is_backward, @spots, spot, way) }
      }

      next = spot.neighbor(side) else continue
      move = if @is_backward { side.opposite() } else { side }
      if is_open(@level, @origin, next, move)
          and is_open(@level, @origin, spot, move)
          and @spots.add(next) {
        @nearer.push(@done)
        @moves.push(move)
      }
    }

    @done += 1
  }
}

spec fn are_links(
  level: Level,
  origin: Position,
  is_backward: Bool,
  spots: Set<Spot>,
  nearer: [Size],
  moves: [Direction],
) -> Bool {
  1 <= spots.size == nearer.size
    and moves.size == spots.size
    and spots.key_at(0) == origin.spot
    and every at in 1..spots.size {
      nearer[at] < at
        and if is_backward {
          stroll_step(level, origin.at(spots.key_at(at)), moves[at])
            == origin.at(spots.key_at(nearer[at]))
        } else {
          stroll_step(level, origin.at(spots.key_at(nearer[at])), moves[at])
            == origin.at(spots.key_at(at))
        }
    }
}

// If the search can pass from `spot` to its neighbor on this side, that has been found too.
spec fn has_spread(
  level: Level,
  origin: Position,
  is_backward: Bool,
  spots: Set<Spot>,
  spot: Spot,
  side: Direction,
) -> Bool {
  move = if is_backward { side.opposite() } else { side }
  if spot.neighbor(side) is some(next)
      and is_open(level, origin, next, move)
      and is_open(level, origin, spot, move) {
    spots.has(next)
  }
}

spec fn have_spread(
  level: Level,
  origin: Position,
  is_backward: Bool,
  spots: Set<Spot>,
  done: Int,
) -> Bool {
  done <= spots.size and every at in 0..done {
    every side: Direction {
      has_spread(level, origin, is_backward, spots, spots.key_at(at), side)
    }
  }
}

proof fn search_follows_a_stroll(
  level: Level,
  origin: Position,
  is_backward: Bool,
  spots: Set<Spot>,
  spot: Spot,
  route: [Direction],
) {
  require have_spread(level, origin, is_backward, spots, spots.size)
  claim if stroll(level, origin.at(spot), route) is some(end) {
    if is_backward {
      spots.has(spot) or not spots.has(end.spot)
    } else {
      spots.has(end.spot) or not spots.has(spot)
    }
  }

  decreases route.size

  if route.size > 0 and stroll_step(level, origin.at(spot), route[0]) is some(next) {
    search_follows_a_stroll(level, origin, is_backward, spots, next.spot, route[1..])
    side = if is_backward { route[0].opposite() } else { route[0] }
    if spots.position(if is_backward { next.spot } else { spot }) is some(at) {
      prove has_spread(level, origin, is_backward, spots, spots.key_at(at), side)
    }
  }
}

// The search can't run out of tiles before it reaches `end`.
proof fn search_goes_on(
  level: Level,
  origin: Position,
  is_backward: Bool,
  spots: Set<Spot>,
  end: Spot,
) {
  require is_linked(level, origin, end, is_backward) and spots.has(origin.spot)
  claim if have_spread(level, origin, is_backward, spots, spots.size) { spots.has(end) }

  (first, last) = if is_backward { (end, origin.spot) } else { (origin.spot, end) }
  prove can_stroll(level, origin.at(first), origin.at(last))
  prove every route: AnyRoute {
    if have_spread(level, origin, is_backward, spots, spots.size)
        and stroll(level, origin.at(first), route.moves) == origin.at(last) {
      spots.has(end)
    }
  } by {
    search_follows_a_stroll(level, origin, is_backward, spots, first, route.moves)
  }
}

pub proof fn can_stay(level: Level, position: Position) {
  claim can_stroll(level, position, position)
}

pub proof fn can_take_a_step(level: Level, from: Position, move: Direction) {
  claim if stroll_step(level, from, move) is some(to) { can_stroll(level, from, to) }

  prove stroll(level, from, AnyRoute { moves: [move] }.moves) == stroll_step(level, from, move)
}

proof fn stroll_of_two(level: Level, from: Position, first: [Direction], second: [Direction]) {
  claim if stroll(level, from, first) is some(middle) {
    stroll(level, from, first + second) == stroll(level, middle, second)
  }

  decreases first.size

  if first.size > 0 and stroll_step(level, from, first[0]) is some(next) {
    stroll_of_two(level, next, first[1..], second)
  }
}

pub proof fn strolls_join(level: Level, from: Position, middle: Position, to: Position) {
  claim if can_stroll(level, from, middle) and can_stroll(level, middle, to) {
    can_stroll(level, from, to)
  }

  prove every first: AnyRoute {
    every second: AnyRoute {
      if stroll(level, from, first.moves) == middle and stroll(level, middle, second.moves) == to {
        can_stroll(level, from, to)
      }
    }
  } by {
    stroll_of_two(level, from, first.moves, second.moves)
  }
}

pub proof fn regions_join(level: Level, one: Position, middle: Position, other: Position) {
  claim if share_region(level, one, middle) and share_region(level, middle, other) {
    share_region(level, one, other)
  }

  strolls_join(level, one, middle, other)  // there
  strolls_join(level, other, middle, one)  // and back
}

// A stroll that goes anywhere ends on a tile that's open.
proof fn ends_in_the_open(level: Level, from: Position, route: [Direction]) {
  claim if stroll(level, from, route) is some(end) and route.size > 0 {
    is_open(level, from, end.spot, route[route.size - 1])
  }

  decreases route.size

  if route.size > 0 and stroll_step(level, from, route[0]) is some(next) {
    ends_in_the_open(level, next, route[1..])
  }
}

pub proof fn stroll_is_a_walk(level: Level, from: Position, to: Position) {
  claim if can_stroll(level, from, to) { can_reach(level, from, to) and to == from.at(to.spot) }
  claim if can_stroll(level, from, to) and to != from {
    any move: Direction { is_open(level, from, to.spot, move) }
  }

  prove every route: AnyRoute {
    if stroll(level, from, route.moves) == to and to != from {
      any move: Direction { is_open(level, from, to.spot, move) }
    }
  } by {
    ends_in_the_open(level, from, route.moves)
  }
}

pub proof fn region_shares_a_fate(level: Level, one: Position, other: Position) {
  claim if share_region(level, one, other) { is_hopeless(level, one) == is_hopeless(level, other) }

  // Each can be reached from the other, so a way out of either will do for both.
  stroll_is_a_walk(level, one, other)
  stroll_is_a_walk(level, other, one)
  hope_flows_back(level, one, other)
  hope_flows_back(level, other, one)
}
