// Divides a map into rooms, so that a search can cross a stretch of floor in one go. A room is
// either floor that's all joined together, or a single tile of any other kind but a wall.
import ./level { Direction, Level, Spot }
import ./rules { Position }
import ./stroll { can_stay, can_take_a_step, regions_join, share_region }

// A move between neighboring tiles of different rooms, which may or may not be legal.
pub data Doorway { from: Spot, move: Direction, to: Spot, to_room: Size }

pub type FloorPlan {
  pub readonly level: Frozen<Level>,
  pub readonly room_numbers: Map<Spot, Size>,
  // One tile of each room, which stands for all of it.
  pub readonly anchors: List<Spot>,
  // These are in the order of the tiles that they enter, by row and column, and then by direction.
  pub readonly doorways: List<Doorway>,
  // The numbers of the doorways that lead out of each room.
  pub readonly doorways_from: List<List<Size>>,
}
  claim every spot: Spot {
    @room_numbers.has(spot) == (@level.value.tile(spot) is not :wall | :outside)
  }
  claim are_rooms(@level.value, @room_numbers, @anchors)
  claim every doorway: Doorway { @doorways.has(doorway) == is_doorway(@room_numbers, doorway) }
  claim @doorways_from.size == @anchors.size
    and is_index_of(@doorways_from, @doorways, @room_numbers)

spec fn are_rooms(level: Level, room_numbers: Map<Spot, Size>, anchors: [Spot]) -> Bool {
  (every room, anchor in anchors { room_numbers.get(anchor) == room }) and every spot: Spot {
    if room_numbers.get(spot) is some(room) {
      room < anchors.size and (spot == anchors[room] or is_same_floor(level, spot, anchors[room]))
    }
  }
}

// She can stroll between these, whatever has become of the keys, doors and switches.
spec fn is_same_floor(level: Level, one: Spot, other: Spot) -> Bool {
  level.tile(one) == :floor
    and level.tile(other) == :floor
    and every position: Position { share_region(level, position.at(one), position.at(other)) }
}

pub spec fn is_doorway(room_numbers: Map<Spot, Size>, doorway: Doorway) -> Bool {
  doorway.from.neighbor(doorway.move) == doorway.to
    and room_numbers.get(doorway.to) == doorway.to_room
    and room_numbers.get(doorway.from) is some(room)
    and room != doorway.to_room
}

spec fn is_index_of(
  index: [List<Size>],
  doorways: [Doorway],
  room_numbers: Map<Spot, Size>,
) -> Bool {
  every room in 0..index.size {
    every number: Size {
      index[room].has(number)
        == (number < doorways.size and room_numbers.get(doorways[number].from) == room)
    }
  }
}

pub fn FloorPlan.new(take level: Frozen<Level>) -> FloorPlan {
  claim result.level == level

  spots = level.value.spots()
  var room_numbers = Map<Spot, Size>(), anchors = List<Spot>()
  for done, spot in spots {
    invariant are_rooms(level.value, room_numbers, anchors)
    invariant every earlier in spots[..done] { room_numbers.has(earlier) }
    invariant every other: Spot {
      if room_numbers.has(other) { spots.has(other) }
    }

    if room_numbers.has(spot) { continue }
    fill_room(level.value, edit room_numbers, spot, anchors.size)
    anchors.push(spot)
  }

  doorways = find_doorways(spots, room_numbers)
  var doorways_from = List.filled(anchors.size, List<Size>())
  for number, doorway in doorways {
    invariant is_index_of(doorways_from, doorways[..number], room_numbers)

    doorways_from[room_numbers[doorway.from]].push(number)
  }

  FloorPlan { level, room_numbers, anchors, doorways, doorways_from }
}

fn fill_room(level: Level, edit room_numbers: Map<Spot, Size>, anchor: Spot, room: Size) {
  proved require not room_numbers.has(anchor)
  claim room_numbers.get(anchor) == room
  claim only_adds_to_room(level, old room_numbers, room_numbers, anchor, room)

  room_numbers[anchor] = room
  if level.tile(anchor) != :floor { return }

  var pending: List<Spot> = [anchor]
  while not pending.is_empty() {
    invariant room_numbers.get(anchor) == room
    invariant every waiting in pending { is_same_floor(level, waiting, anchor) }

    spot = pending.remove(pending.size - 1)
    for move in Direction.all {
      invariant room_numbers.get(anchor) == room
      invariant only_adds_to_room(level, old room_numbers, room_numbers, anchor, room)

      next = spot.neighbor(move) else continue
      if level.tile(next) == :floor and not room_numbers.has(next) {
        proof floor_goes_on(level, anchor, spot, move)
        room_numbers[next] = room
        pending.push(next)
      }
    }
  }
}

fn find_doorways(spots: [Spot], room_numbers: Map<Spot, Size>) -> List<Doorway> {
  claim every doorway: Doorway {
    result.has(doorway) == (is_doorway(room_numbers, doorway) and spots.has(doorway.to))
  }

  var doorways = List<Doorway>()
  for done, to in spots {
    invariant every doorway: Doorway {
      doorways.has(doorway) == (is_doorway(room_numbers, doorway) and spots[..done].has(doorway.to))
    }

    to_room = room_numbers[to]
    for tried, move in Direction.all {
      invariant every doorway: Doorway {
        doorways.has(doorway)
          == (is_doorway(room_numbers, doorway)
            and (spots[..done].has(doorway.to) or (doorway.to == to and Int(doorway.move) < tried)))
      }

      from = to.neighbor(move.opposite()) else continue
      if room_numbers.get(from) is some(room) and room != to_room {
        doorways.push(Doorway { from, move, to, to_room })
      }
    }
  }

  doorways
}

spec fn only_adds_to_room(
  level: Level,
  before: Map<Spot, Size>,
  after: Map<Spot, Size>,
  anchor: Spot,
  room: Size,
) -> Bool {
  every spot: Spot {
    after.get(spot) == before.get(spot)
      or (not before.has(spot)
        and after.get(spot) == room
        and (spot == anchor or is_same_floor(level, spot, anchor)))
  }
}

proof fn floor_goes_on(level: Level, anchor: Spot, spot: Spot, move: Direction) {
  require is_same_floor(level, spot, anchor)
  claim if spot.neighbor(move) is some(next) and level.tile(next) == :floor {
    is_same_floor(level, next, anchor)
  }

  if spot.neighbor(move) is some(next) and level.tile(next) == :floor {
    prove every position: Position {
      share_region(level, position.at(next), position.at(anchor))
    } by {
      can_take_a_step(level, position.at(spot), move)
      can_take_a_step(level, position.at(next), move.opposite())
      regions_join(level, position.at(next), position.at(spot), position.at(anchor))
    }
  }
}

pub proof fn room_is_in_one_region(plan: FloorPlan, position: Position, one: Spot, other: Spot) {
  claim if plan.room_numbers.get(one) is some(room) and plan.room_numbers.get(other) == room {
    share_region(plan.level.value, position.at(one), position.at(other))
      and (one == other
        or (plan.level.value.tile(one) == :floor and plan.level.value.tile(other) == :floor))
  }

  if plan.room_numbers.get(one) is some(room) {
    can_stay(plan.level.value, position.at(plan.anchors[room]))
    regions_join(
      plan.level.value,
      position.at(one),
      position.at(plan.anchors[room]),
      position.at(other),
    )
  }
}

pub proof fn rooms_have_a_doorway(plan: FloorPlan, from: Spot, move: Direction, to: Spot) {
  claim if from.neighbor(move) == to
      and plan.room_numbers.get(from) is some(room)
      and plan.room_numbers.get(to) is some(to_room)
      and room != to_room {
    any number in plan.doorways_from[room] {
      number < plan.doorways.size and plan.doorways[number] == Doorway { from, move, to, to_room }
    }
  }

  if plan.room_numbers.get(from) is some(room) and plan.room_numbers.get(to) is some(to_room) {
    if plan.doorways.find(Doorway { from, move, to, to_room }) is some(found) {
      prove plan.doorways_from[room].has(found)
    }
  }
}
