// How a player moves through a level, and what it means for the exit to be out of reach.
import ./level { Direction, Item, Level, Spot, Tile }

// All that decides what the player can do next. A search holds many of these, so the keys that have
// been picked up and the doors that have been unlocked are one bit each, in `cleared`.
pub type Position { pub readonly spot: Spot, cleared: List<u64>, is_flipped: [Bool; 3] }

pub fn Position.start(level: Level) -> Position {
  Position { spot: level.start, cleared: [], is_flipped: [false; 3] }
}

// Whether this key has been picked up, or this door unlocked.
pub fn Position.has_cleared(self, item: Item) -> Bool {
  @cleared.get(item.id / 64) is some(word) and (word >> (item.id % 64)) & 1 == 1
}

fn Position.clear(edit self, item: Item) {
  @cleared.grow_to(item.id / 64 + 1, 0)
  @cleared[item.id / 64] |= 1 << (item.id % 64)
}

pub fn Position.keys_held(self, level: Level, letter: u8) -> Int {
  level.keys.count(key => key.letter == letter and @has_cleared(key))
    - level.doors.count(door => door.letter == letter and @has_cleared(door))
}

// What's at `spot` now, as the player's moves have left it.
pub fn Position.tile(self, level: Level, spot: Spot) -> Tile {
  match level.tile(spot) {
    :key(item) | :door(item) if @has_cleared(item) => :floor
    :gate(circuit, is_open) => :gate(circuit, is_open != @is_flipped[circuit])
    unchanged => unchanged
  }
}

pub fn is_at_exit(level: Level, position: Position) -> Bool { level.tile(position.spot) is :exit }

pub type Obstacle = finished | wall | locked_door(letter: u8) | closed_gate | one_way

// Returns what prevents a move, or none if it's legal.
pub fn obstacle(level: Level, from: Position, move: Direction) -> Obstacle? {
  if is_at_exit(level, from) { return :finished }
  if level.tile(from.spot) is :drop(way) and way != move { return :one_way }

  spot = from.spot.neighbor(move) else return :wall
  match from.tile(level, spot) {
    :outside | :wall => :wall
    :door(door) if from.keys_held(level, door.letter) < 1 => :locked_door(door.letter)
    :gate(_, false) => :closed_gate
    :drop(way) if way != move => :one_way
    :floor | :exit | :key(_) | :door(_) | :switch(_) | :gate(_, true) | :drop(_) => none
  }
}

// Returns the position after a move, or none if the move isn't legal.
pub fn step(level: Level, from: Position, move: Direction) -> Position? {
  claim never panics
  claim (result is none) == (obstacle(level, from, move) is not none)

  // Nobody jumps, walks through a wall, or crosses a drop except along its arrow.
  claim if result is some(to) {
    from.spot.neighbor(move) == to.spot
      and level.tile(to.spot) is not :wall | :outside
      and (if level.tile(from.spot) is :drop(way) { way == move })
      and (if level.tile(to.spot) is :drop(way) { way == move })
  }

  // Nobody passes a closed gate, or a locked door without its key.
  claim if result is some(to) {
    from.tile(level, to.spot) is not :gate(_, false)
      and if from.tile(level, to.spot) is :door(door) { from.keys_held(level, door.letter) >= 1 }
  }

  if obstacle(level, from, move) is not none { return none }
  var to = Position { ..from, spot: try from.spot.neighbor(move) }
  match from.tile(level, to.spot) {
    :key(item) | :door(item) => to.clear(item)
    // A switch with no gates changes nothing, so it mustn't double the positions to explore.
    :switch(circuit) => if level.has_gates[circuit] {
      to.is_flipped[circuit] = not to.is_flipped[circuit]
    }
    :outside | :wall | :floor | :exit | :gate(_, _) | :drop(_) => {}
  }

  to
}

// Where a route ends, or none if any of its moves isn't legal.
pub spec fn replay(level: Level, from: Position, route: [Direction]) -> Position? {
  decreases route.size

  if route.size == 0 { return from }
  replay(level, try step(level, from, route[0]), route[1..])
}

pub spec fn leads_to_exit(level: Level, from: Position, route: [Direction]) -> Bool {
  replay(level, from, route) is some(end) and is_at_exit(level, end)
}

// A route of any length, even one that's too long to hold in memory.
pub spec data AnyRoute { moves: List<Direction> }

pub spec fn is_hopeless(level: Level, from: Position) -> Bool {
  every route: AnyRoute { not leads_to_exit(level, from, route.moves) }
}

pub spec fn leads_to_dead_end(level: Level, from: Position, route: [Direction]) -> Bool {
  replay(level, from, route) is some(end) and is_hopeless(level, end)
}

pub spec fn is_shortest_to_exit(level: Level, from: Position, route: [Direction]) -> Bool {
  leads_to_exit(level, from, route) and every other: AnyRoute {
    if other.moves.size < route.size { not leads_to_exit(level, from, other.moves) }
  }
}

pub proof fn hopeless_stays_hopeless(level: Level, from: Position, move: Direction) {
  claim if is_hopeless(level, from) and step(level, from, move) is some(to) {
    is_hopeless(level, to)
  }

  if is_hopeless(level, from) and step(level, from, move) is some(to) {
    prove every route: AnyRoute { not leads_to_exit(level, to, route.moves) } by {
      longer = AnyRoute { moves: [move] + route.moves }
      prove not leads_to_exit(level, from, longer.moves)
    }
  }
}
