// How a player moves through a level, and what it means for the exit to be out of reach.
import ./level { Direction, Item, Level, Spot, Tile, is_on_map }

// All that decides what the player can do next. A search holds many of these, so the keys that have
// been picked up and the doors that have been unlocked are one bit each, in `cleared`.
pub type Position { pub readonly spot: Spot, cleared: List<u64>, is_flipped: [Bool; 3] }

pub fn Position.start(level: Level) -> Position {
  // She begins with no keys, and with the map as it's written.
  claim result.spot == level.start
  claim every letter: u8 { result.keys_held(level, letter) == 0 }
  claim every spot: Spot { result.tile(level, spot) == level.tile(spot) }

  Position { spot: level.start, cleared: [], is_flipped: [false; 3] }
}

// The same keys, doors and switches, with the player standing somewhere else.
pub fn Position.at(take self, spot: Spot) -> Position { Position { ..self, spot } }

// Whether this key has been picked up, or this door unlocked.
pub fn Position.has_cleared(self, item: Item) -> Bool {
  @cleared.get(item.id / 64) is some(word) and (word >> (item.id % 64)) & 1 == 1
}

fn Position.clear(edit self, item: Item) {
  claim every other: Item {
    @has_cleared(other) == (other.id == item.id or (old self).has_cleared(other))
  }

  @cleared.grow_to(item.id / 64 + 1, 0)
  @cleared[item.id / 64] |= 1 << (item.id % 64)
}

pub fn Position.keys_held(self, level: Level, letter: u8) -> Int {
  level.keys.count(key => key.letter == letter and @has_cleared(key))
    - level.doors.count(door => door.letter == letter and @has_cleared(door))
}

// What's at `spot` now, as the player's moves have left it.
pub fn Position.tile(self, level: Level, spot: Spot) -> Tile {
  match level.tile(spot) {
    :key(item) | :door(item) if @has_cleared(item) => :floor
    :gate(circuit, is_open) => :gate(circuit, is_open != @is_flipped[circuit])
    unchanged => unchanged
  }
}

pub fn is_at_exit(level: Level, position: Position) -> Bool { level.tile(position.spot) is :exit }

pub type Obstacle = finished | wall | locked_door(letter: u8) | closed_gate | one_way

pub spec fn Obstacle.prevents(self, level: Level, from: Position, move: Direction) -> Bool {
  here = level.tile(from.spot)
  ahead: Tile = if from.spot.neighbor(move) is some(spot) {
    from.tile(level, spot)
  } else {
    :outside
  }

  match self {
    :finished => here is :exit
    :wall => ahead is :wall | :outside
    :locked_door(letter) =>
      ahead is :door(door) and door.letter == letter and from.keys_held(level, letter) <= 0
    :closed_gate => ahead is :gate(_, false)
    :one_way => (here is :drop(way) and way != move) or (ahead is :drop(way) and way != move)
  }
}

// Returns what prevents a move, or none if it's legal.
pub fn obstacle(level: Level, from: Position, move: Direction) -> Obstacle? {
  // Refusing a fair move would make a good level look hopeless.
  claim if result is some(reason) { reason.prevents(level, from, move) }
  claim every reason: Obstacle {
    if reason.prevents(level, from, move) { result is not none }
  }

  if is_at_exit(level, from) { return :finished }
  if level.tile(from.spot) is :drop(way) and way != move { return :one_way }

  spot = from.spot.neighbor(move) else return :wall
  match from.tile(level, spot) {
    :outside | :wall => :wall
    :door(door) if from.keys_held(level, door.letter) < 1 => :locked_door(door.letter)
    :gate(_, false) => :closed_gate
    :drop(way) if way != move => :one_way
    :floor | :exit | :key(_) | :door(_) | :switch(_) | :gate(_, true) | :drop(_) => none
  }
}

// Returns the position after a move, or none if the move isn't legal.
pub fn step(level: Level, from: Position, move: Direction) -> Position? {
  claim never panics
  claim (result is none) == (obstacle(level, from, move) is not none)

  // Nobody jumps, walks through a wall, or crosses a drop except along its arrow.
  claim if result is some(to) {
    from.spot.neighbor(move) == to.spot
      and level.tile(to.spot) is not :wall | :outside
      and (if level.tile(from.spot) is :drop(way) { way == move })
      and (if level.tile(to.spot) is :drop(way) { way == move })
  }

  // Nobody passes a closed gate, or a locked door without its key.
  claim if result is some(to) {
    from.tile(level, to.spot) is not :gate(_, false)
      and if from.tile(level, to.spot) is :door(door) { from.keys_held(level, door.letter) >= 1 }
  }

  // The tile that she enters decides all that changes, on the map and in her pocket.
  claim if result is some(to) {
    every spot: Spot {
      to.tile(level, spot) == tile_after_entering(level, from, to.spot, spot)
    }
  }

  claim if result is some(to) {
    every letter: u8 {
      to.keys_held(level, letter)
        == from.keys_held(level, letter) + keys_gained(from.tile(level, to.spot), letter)
    }
  }

  if obstacle(level, from, move) is not none { return none }
  var to = Position { ..from, spot: try from.spot.neighbor(move) }
  match from.tile(level, to.spot) {
    :key(item) | :door(item) => to.clear(item)
    // A switch with no gates changes nothing, so it mustn't double the positions to explore.
    :switch(circuit) => if level.has_gates[circuit] {
      to.is_flipped[circuit] = not to.is_flipped[circuit]
    }
    :outside | :wall | :floor | :exit | :gate(_, _) | :drop(_) => {}
  }

  proof keys_follow_bits(level, from, to)
  to
}

// What's at `spot` once she has stepped onto `entered`. A key or a door there becomes floor, and a
// switch there flips each gate of its own circuit.
pub spec fn tile_after_entering(level: Level, from: Position, entered: Spot, spot: Spot) -> Tile {
  match from.tile(level, spot) {
    :key(_) | :door(_) if spot == entered => :floor
    :gate(circuit, is_open) if from.tile(level, entered) == :switch(circuit) =>
      :gate(circuit, not is_open)
    unchanged => unchanged
  }
}

pub spec fn keys_gained(entered: Tile, letter: u8) -> Int {
  match entered {
    :key(key) if key.letter == letter => 1
    :door(door) if door.letter == letter => -1
    else => 0
  }
}

// Where a route ends, or none if any of its moves isn't legal.
pub spec fn replay(level: Level, from: Position, route: [Direction]) -> Position? {
  decreases route.size

  if route.size == 0 { return from }
  replay(level, try step(level, from, route[0]), route[1..])
}

pub spec fn leads_to_exit(level: Level, from: Position, route: [Direction]) -> Bool {
  replay(level, from, route) is some(end) and is_at_exit(level, end)
}

// A route of any length, even one that's too long to hold in memory.
pub spec data AnyRoute { moves: List<Direction> }

pub spec fn is_hopeless(level: Level, from: Position) -> Bool {
  every route: AnyRoute { not leads_to_exit(level, from, route.moves) }
}

pub spec fn can_reach(level: Level, from: Position, to: Position) -> Bool {
  any route: AnyRoute { replay(level, from, route.moves) == to }
}

pub spec fn is_reachable(level: Level, position: Position) -> Bool {
  can_reach(level, Position.start(level), position)
}

pub spec fn leads_to_dead_end(level: Level, from: Position, route: [Direction]) -> Bool {
  replay(level, from, route) is some(end) and is_hopeless(level, end)
}

// This move turns an attainable position into a hopeless one.
pub spec fn spoils(level: Level, from: Position, move: Direction) -> Bool {
  not is_hopeless(level, from) and step(level, from, move) is some(to) and is_hopeless(level, to)
}

// The route is legal, and its last step is the one that spoils the level.
pub spec fn ends_by_spoiling(level: Level, from: Position, route: [Direction]) -> Bool {
  route.last() is some(last)
    and replay(level, from, route[..route.size - 1]) is some(before)
    and spoils(level, before, last)
}

pub spec fn is_shortest_to_exit(level: Level, from: Position, route: [Direction]) -> Bool {
  leads_to_exit(level, from, route) and every other: AnyRoute {
    if other.moves.size < route.size { not leads_to_exit(level, from, other.moves) }
  }
}

// Ids are distinct, so setting an item's bit changes the count of keys by that item alone.
proof fn keys_follow_bits(level: Level, from: Position, to: Position) {
  spec entered = from.tile(level, to.spot)

  require every item: Item {
    to.has_cleared(item) == (entered.id() == item.id or from.has_cleared(item))
  }

  claim every letter: u8 {
    to.keys_held(level, letter) == from.keys_held(level, letter) + keys_gained(entered, letter)
  }

  if entered is :key(item) | :door(item) {
    prove is_on_map(level.rows, entered)
    prove every other in level.keys {
      if other.id == item.id { entered == :key(other) }
    }

    prove every other in level.doors {
      if other.id == item.id { entered == :door(other) }
    }

    // The item is listed once, as a key or as a door.
    prove level.keys.count_of(item) == Int(entered is :key(_))
      and level.doors.count_of(item) == Int(entered is :door(_))
    prove every letter: u8 {
      to.keys_held(level, letter) == from.keys_held(level, letter) + keys_gained(entered, letter)
    } by {
      // The keys held are those taken, less the doors opened.
      one_more_cleared(level.keys, from, to, item, letter)
      one_more_cleared(level.doors, from, to, item, letter)
    }
  }
}

proof fn one_more_cleared(items: [Item], from: Position, to: Position, item: Item, letter: u8) {
  require not from.has_cleared(item)
  require every other in items {
    to.has_cleared(other) == (other == item or from.has_cleared(other))
  }

  claim items.count(other => other.letter == letter and to.has_cleared(other))
    == items.count(other => other.letter == letter and from.has_cleared(other))
      + if item.letter == letter { items.count_of(item) } else { 0 }
  decreases items.size

  if items.size > 0 {
    one_more_cleared(items[..items.size - 1], from, to, item, letter)
  }
}

// No walk opens more doors of a letter than it has found keys for.
pub proof fn keys_are_never_owed(level: Level, from: Position, route: [Direction], letter: u8) {
  require from.keys_held(level, letter) >= 0
  claim if replay(level, from, route) is some(end) { end.keys_held(level, letter) >= 0 }
  decreases route.size

  if route.size > 0 and step(level, from, route[0]) is some(next) {
    keys_are_never_owed(level, next, route[1..], letter)
  }
}

// No walk brings back a key that was taken, or locks a door that was opened.
pub proof fn floor_stays_floor(level: Level, from: Position, route: [Direction], spot: Spot) {
  require from.tile(level, spot) == :floor
  claim if replay(level, from, route) is some(end) { end.tile(level, spot) == :floor }
  decreases route.size

  if route.size > 0 and step(level, from, route[0]) is some(next) {
    floor_stays_floor(level, next, route[1..], spot)
  }
}

pub proof fn hopeless_stays_hopeless(level: Level, from: Position, move: Direction) {
  claim if is_hopeless(level, from) and step(level, from, move) is some(to) {
    is_hopeless(level, to)
  }

  if is_hopeless(level, from) and step(level, from, move) is some(to) {
    prove every route: AnyRoute { not leads_to_exit(level, to, route.moves) } by {
      longer = AnyRoute { moves: [move] + route.moves }
      prove not leads_to_exit(level, from, longer.moves)
    }
  }
}

pub proof fn replay_of_two(level: Level, from: Position, first: [Direction], second: [Direction]) {
  claim if replay(level, from, first) is some(middle) {
    replay(level, from, first + second) == replay(level, middle, second)
  }

  decreases first.size

  if first.size > 0 and step(level, from, first[0]) is some(next) {
    replay_of_two(level, next, first[1..], second)
  }
}

pub proof fn walks_join(level: Level, from: Position, middle: Position, to: Position) {
  claim if can_reach(level, from, middle) and can_reach(level, middle, to) {
    can_reach(level, from, to)
  }

  prove every first: AnyRoute {
    every second: AnyRoute {
      if replay(level, from, first.moves) == middle and replay(level, middle, second.moves) == to {
        can_reach(level, from, to)
      }
    }
  } by {
    replay_of_two(level, from, first.moves, second.moves)
  }
}

pub proof fn start_is_reachable(level: Level) { claim is_reachable(level, Position.start(level)) }

pub proof fn step_is_a_walk(level: Level, from: Position, move: Direction) {
  claim if step(level, from, move) is some(to) {
    can_reach(level, from, to) and if is_reachable(level, from) { is_reachable(level, to) }
  }

  if step(level, from, move) is some(to) {
    prove replay(level, from, AnyRoute { moves: [move] }.moves) == to
    walks_join(level, Position.start(level), from, to)
  }
}

pub proof fn hope_flows_back(level: Level, from: Position, to: Position) {
  claim if can_reach(level, from, to) and is_hopeless(level, from) { is_hopeless(level, to) }

  prove every route: AnyRoute {
    if can_reach(level, from, to) and is_hopeless(level, from) {
      not leads_to_exit(level, to, route.moves)
    }
  } by {
    if replay(level, to, route.moves) is some(end) { walks_join(level, from, to, end) }
  }
}
