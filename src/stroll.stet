// A stroll is a walk that changes no key, door or switch.
import ./level { Direction, Level, Spot }
import ./rules { AnyRoute, Position, can_reach, hope_flows_back, is_hopeless, replay, step }

// Whether she can both enter and leave this tile by `move`, without changing anything.
pub fn is_open(level: Level, position: Position, spot: Spot, move: Direction) -> Bool {
  match position.tile(level, spot) {
    :floor | :gate(_, true) => true
    :drop(way) => way == move
    :switch(circuit) => not level.has_gates[circuit]
    :outside | :wall | :exit | :key(_) | :door(_) | :gate(_, false) => false
  }
}

pub spec fn stroll_step(level: Level, from: Position, move: Direction) -> Position? {
  claim if result is not none { step(level, from, move) == result }

  spot = try from.spot.neighbor(move)
  if is_open(level, from, from.spot, move) and is_open(level, from, spot, move) {
    from.at(spot)
  } else {
    none
  }
}

pub spec fn stroll(level: Level, from: Position, route: [Direction]) -> Position? {
  claim if result is some(end) {
    replay(level, from, route) == end and end == from.at(end.spot)
  }

  decreases route.size

  if route.size == 0 { return from }
  stroll(level, try stroll_step(level, from, route[0]), route[1..])
}

pub spec fn can_stroll(level: Level, from: Position, to: Position) -> Bool {
  opaque

  any route: AnyRoute { stroll(level, from, route.moves) == to }
}

pub spec fn share_region(level: Level, one: Position, other: Position) -> Bool {
  can_stroll(level, one, other) and can_stroll(level, other, one)
}

pub proof fn can_stay(level: Level, position: Position) {
  claim can_stroll(level, position, position)
}

pub proof fn can_take_a_step(level: Level, from: Position, move: Direction) {
  claim if stroll_step(level, from, move) is some(to) { can_stroll(level, from, to) }

  prove stroll(level, from, AnyRoute { moves: [move] }.moves) == stroll_step(level, from, move)
}

proof fn stroll_of_two(level: Level, from: Position, first: [Direction], second: [Direction]) {
  claim if stroll(level, from, first) is some(middle) {
    stroll(level, from, first + second) == stroll(level, middle, second)
  }

  decreases first.size

  if first.size > 0 and stroll_step(level, from, first[0]) is some(next) {
    stroll_of_two(level, next, first[1..], second)
  }
}

pub proof fn strolls_join(level: Level, from: Position, middle: Position, to: Position) {
  claim if can_stroll(level, from, middle) and can_stroll(level, middle, to) {
    can_stroll(level, from, to)
  }

  prove every first: AnyRoute {
    every second: AnyRoute {
      if stroll(level, from, first.moves) == middle and stroll(level, middle, second.moves) == to {
        can_stroll(level, from, to)
      }
    }
  } by {
    stroll_of_two(level, from, first.moves, second.moves)
  }
}

pub proof fn regions_join(level: Level, one: Position, middle: Position, other: Position) {
  claim if share_region(level, one, middle) and share_region(level, middle, other) {
    share_region(level, one, other)
  }

  strolls_join(level, one, middle, other)  // there
  strolls_join(level, other, middle, one)  // and back
}

// A stroll that goes anywhere ends on a tile that's open.
proof fn ends_in_the_open(level: Level, from: Position, route: [Direction]) {
  claim if stroll(level, from, route) is some(end) and route.size > 0 {
    is_open(level, from, end.spot, route[route.size - 1])
  }

  decreases route.size

  if route.size > 0 and stroll_step(level, from, route[0]) is some(next) {
    ends_in_the_open(level, next, route[1..])
  }
}

pub proof fn stroll_is_a_walk(level: Level, from: Position, to: Position) {
  claim if can_stroll(level, from, to) { can_reach(level, from, to) and to == from.at(to.spot) }
  claim if can_stroll(level, from, to) and to != from {
    any move: Direction { is_open(level, from, to.spot, move) }
  }

  prove every route: AnyRoute {
    if stroll(level, from, route.moves) == to and to != from {
      any move: Direction { is_open(level, from, to.spot, move) }
    }
  } by {
    ends_in_the_open(level, from, route.moves)
  }
}

pub proof fn region_shares_a_fate(level: Level, one: Position, other: Position) {
  claim if share_region(level, one, other) { is_hopeless(level, one) == is_hopeless(level, other) }

  // Each can be reached from the other, so a way out of either will do for both.
  stroll_is_a_walk(level, one, other)
  stroll_is_a_walk(level, other, one)
  hope_flows_back(level, one, other)
  hope_flows_back(level, other, one)
}
