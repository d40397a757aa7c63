// A region is the positions that she can stroll between both ways, so they all have the same
// verdict.
import ./floor_plan { Doorway, FloorPlan, is_doorway, room_is_in_one_region, rooms_have_a_doorway }
import ./level { Direction, Level, Spot }
import ./rules { AnyRoute, Position, step }
import ./stroll {
  can_stay, can_stroll, can_take_a_step, is_open, regions_join, share_region, stroll,
  stroll_is_a_walk, stroll_step, strolls_join,
}

// Some of a plan's rooms, as a list and as a flag for each room.
data Rooms { numbers: List<Size>, has: List<Bool> }

spec fn is_listed(numbers: [Size], has: [Bool], room_count: Int) -> Bool {
  has.size == room_count
    and every room: Size { numbers.has(room) == (room < has.size and has[room]) }
}

// She can stroll to `spot`, or if `is_backward`, from there to where she is.
spec fn is_linked(level: Level, position: Position, spot: Spot, is_backward: Bool) -> Bool {
  if is_backward {
    can_stroll(level, position.at(spot), position)
  } else {
    can_stroll(level, position, position.at(spot))
  }
}

// The rooms that she can stroll to, or if `is_backward`, those from which she could stroll here.
fn flood(plan: FloorPlan, position: Position, is_backward: Bool) -> Rooms {
  claim is_listed(result.numbers, result.has, plan.anchors.size)
  claim plan.room_numbers.get(position.spot) is some(room) and result.numbers.first() == room
  claim every spot: Spot {
    if plan.room_numbers.get(spot) is some(room) {
      result.has[room] == is_linked(plan.level.value, position, spot, is_backward)
    }
  }

  level = plan.level.value
  start = plan.room_numbers[position.spot]
  var numbers: List<Size> = [start], has = List.filled(plan.anchors.size, false), done = 0
  has[start] = true
  proof whole_room_is_linked(plan, position, position.spot, is_backward)
  proof can_stay(level, position)
  while done < numbers.size {
    invariant is_listed(numbers, has, plan.anchors.size) and numbers.first() == start
    invariant are_linked(plan, position, has, is_backward)
    decreases Size.largest() - done

    from = numbers[done]
    for tried, number in plan.doorways_from[from] {
      invariant every room in numbers[..done] {
        every other in plan.doorways_from[room] {
          is_flooded(plan, position, has, other, is_backward)
        }
      }

      invariant every other in plan.doorways_from[from][..tried] {
        is_flooded(plan, position, has, other, is_backward)
      }

      doorway = plan.doorways[number]
      if has[doorway.to_room] { continue }

      move = if is_backward { doorway.move.opposite() } else { doorway.move }
      if is_open(level, position, doorway.to, move)
          and is_open(level, position, doorway.from, move) {
        proof link_goes_on(plan, position, doorway, is_backward)
        has[doorway.to_room] = true
        numbers.push(doorway.to_room)
      }
    }

    done += 1
  }

  proof flood_misses_nothing(plan, position, has, is_backward)
  Rooms { numbers, has }
}

pub type Region {
  // The one position that stands for the region, wherever in it she is.
  pub readonly home: Position,
  ahead: Rooms,
  behind: Rooms,
}

// It's at the anchor of its region's first room.
pub spec fn is_home(plan: FloorPlan, position: Position) -> Bool {
  plan.room_numbers.get(position.spot) is some(first)
    and position.spot == plan.anchors[first]
    and every spot: Spot {
      if plan.room_numbers.get(spot) is some(room)
          and share_region(plan.level.value, position, position.at(spot)) {
        first <= room
      }
    }
}

pub spec fn Region.is_part_of(self, plan: FloorPlan) -> Bool {
  is_listed(@ahead.numbers, @ahead.has, plan.anchors.size)
    and @behind.has.size == plan.anchors.size
    and every spot: Spot {
      if plan.room_numbers.get(spot) is some(room) {
        @has_room(room) == share_region(plan.level.value, @home, @home.at(spot))
      }
    }
}

pub fn Region.has_room(self, room: Size) -> Bool { @ahead.has[room] and @behind.has[room] }

pub fn Region.around(plan: FloorPlan, take position: Position) -> Region {
  claim result.is_part_of(plan) and is_home(plan, result.home)
  claim share_region(plan.level.value, old position, result.home)

  ahead = flood(plan, position, is_backward: false)
  behind = flood(plan, position, is_backward: true)
  var first = ahead.numbers[0]
  for done, room in ahead.numbers {
    invariant every earlier in ahead.numbers[..done] {
      if behind.has[earlier] { first <= earlier }
    }

    if room < first and behind.has[room] { first = room }
  }

  spec home = position.at(plan.anchors[first])
  prove share_region(plan.level.value, position, home)
  prove every spot: Spot {
    share_region(plan.level.value, home, home.at(spot))
      == share_region(plan.level.value, position, position.at(spot))
  } by {
    // Each of the two regions is inside the other.
    regions_join(plan.level.value, position, home, position.at(spot))
    regions_join(plan.level.value, home, position, position.at(spot))
  }

  Region { home: position.at(plan.anchors[first]), ahead, behind }
}

pub fn Region.rooms(self) -> List<Size> { @ahead.numbers.filter(room => @behind.has[room]) }

pub spec fn is_way_out(plan: FloorPlan, home: Position, number: Size) -> Bool {
  number < plan.doorways.size
    and share_region(plan.level.value, home, home.at(plan.doorways[number].from))
    and not share_region(plan.level.value, home, home.at(plan.doorways[number].to))
}

// The numbers of the doorways that lead out of the region, including any that she can't pass.
pub fn Region.ways_out(self, plan: FloorPlan) -> List<Size> {
  proved require @is_part_of(plan)
  claim every number: Size { result.has(number) == is_way_out(plan, @home, number) }

  rooms = @rooms()
  var ways = List<Size>()
  for done, room in rooms {
    invariant every number in ways { is_way_out(plan, @home, number) }
    invariant every earlier in rooms[..done] {
      every number in plan.doorways_from[earlier] {
        ways.has(number) or @has_room(plan.doorways[number].to_room)
      }
    }

    for tried, number in plan.doorways_from[room] {
      invariant every other in ways { is_way_out(plan, @home, other) }
      invariant every earlier in rooms[..done] {
        every other in plan.doorways_from[earlier] {
          ways.has(other) or @has_room(plan.doorways[other].to_room)
        }
      }

      invariant every other in plan.doorways_from[room][..tried] {
        ways.has(other) or @has_room(plan.doorways[other].to_room)
      }

      if not @has_room(plan.doorways[number].to_room) { ways.push(number) }
    }
  }

  ways
}

// About how much work it took to find the region, in doorways looked at. Each flood also clears a
// flag for every room, which counts on a large map.
pub fn Region.effort(self, plan: FloorPlan) -> Int {
  @ahead.doorway_count(plan) + @behind.doorway_count(plan) + plan.anchors.size.ceil_div(64)
}

fn Rooms.doorway_count(self, plan: FloorPlan) -> Int {
  @numbers.sum(room => plan.doorways_from[room].size)
}

spec fn are_linked(plan: FloorPlan, position: Position, has: [Bool], is_backward: Bool) -> Bool {
  every spot: Spot {
    if plan.room_numbers.get(spot) is some(room) and room < has.size and has[room] {
      is_linked(plan.level.value, position, spot, is_backward)
    }
  }
}

spec fn lets_through(
  plan: FloorPlan,
  position: Position,
  doorway: Doorway,
  is_backward: Bool,
) -> Bool {
  move = if is_backward { doorway.move.opposite() } else { doorway.move }
  is_open(plan.level.value, position, doorway.to, move)
    and is_open(plan.level.value, position, doorway.from, move)
}

// If the flood can pass this doorway, it has reached the room beyond.
spec fn is_flooded(
  plan: FloorPlan,
  position: Position,
  has: [Bool],
  number: Size,
  is_backward: Bool,
) -> Bool {
  number < plan.doorways.size
    and plan.doorways[number].to_room < has.size
    and (has[plan.doorways[number].to_room]
      or not lets_through(plan, position, plan.doorways[number], is_backward))
}

proof fn whole_room_is_linked(plan: FloorPlan, position: Position, spot: Spot, is_backward: Bool) {
  claim every other: Spot {
    if is_linked(plan.level.value, position, spot, is_backward)
        and plan.room_numbers.get(spot) is some(room)
        and plan.room_numbers.get(other) == room {
      is_linked(plan.level.value, position, other, is_backward)
    }
  } by {
    // A stroll to or from one tile of the room can be carried on across it.
    room_is_in_one_region(plan, position, spot, other)
    strolls_join(plan.level.value, position, position.at(spot), position.at(other))
    strolls_join(plan.level.value, position.at(other), position.at(spot), position)
  }
}

proof fn link_goes_on(plan: FloorPlan, position: Position, doorway: Doorway, is_backward: Bool) {
  require is_doorway(plan.room_numbers, doorway)
    and lets_through(plan, position, doorway, is_backward)
  require is_linked(plan.level.value, position, doorway.from, is_backward)
  claim every spot: Spot {
    if plan.room_numbers.get(spot) == doorway.to_room {
      is_linked(plan.level.value, position, spot, is_backward)
    }
  }

  level = plan.level.value
  can_take_a_step(level, position.at(doorway.from), doorway.move)
  can_take_a_step(level, position.at(doorway.to), doorway.move.opposite())
  strolls_join(level, position, position.at(doorway.from), position.at(doorway.to))
  strolls_join(level, position.at(doorway.to), position.at(doorway.from), position)
  whole_room_is_linked(plan, position, doorway.to, is_backward)
}

spec fn is_wet(plan: FloorPlan, has: [Bool], spot: Spot) -> Bool {
  plan.room_numbers.get(spot) is some(room) and room < has.size and has[room]
}

spec fn has_settled(plan: FloorPlan, position: Position, has: [Bool], is_backward: Bool) -> Bool {
  has.size == plan.anchors.size and every room in 0..has.size {
    every number in plan.doorways_from[room] {
      if has[room] { is_flooded(plan, position, has, number, is_backward) }
    }
  }
}

proof fn flood_follows_a_stroll(
  plan: FloorPlan,
  position: Position,
  has: [Bool],
  is_backward: Bool,
  from: Spot,
  route: [Direction],
) {
  require has_settled(plan, position, has, is_backward)
  claim if stroll(plan.level.value, position.at(from), route) is some(end) {
    if is_backward {
      is_wet(plan, has, from) or not is_wet(plan, has, end.spot)
    } else {
      is_wet(plan, has, end.spot) or not is_wet(plan, has, from)
    }
  }

  decreases route.size

  if route.size > 0 and stroll_step(plan.level.value, position.at(from), route[0]) is some(next) {
    flood_follows_a_stroll(plan, position, has, is_backward, next.spot, route[1..])
    if is_backward {
      rooms_have_a_doorway(plan, next.spot, route[0].opposite(), from)
    } else {
      rooms_have_a_doorway(plan, from, route[0], next.spot)
    }
  }
}

proof fn flood_misses_nothing(plan: FloorPlan, position: Position, has: [Bool], is_backward: Bool) {
  require has_settled(plan, position, has, is_backward) and is_wet(plan, has, position.spot)
  claim every spot: Spot {
    if is_linked(plan.level.value, position, spot, is_backward) { is_wet(plan, has, spot) }
  } by {
    prove every route: AnyRoute {
      if is_backward and stroll(plan.level.value, position.at(spot), route.moves) == position {
        is_wet(plan, has, spot)
      }
    } by {
      flood_follows_a_stroll(plan, position, has, is_backward, spot, route.moves)
    }

    prove every route: AnyRoute {
      if not is_backward and stroll(plan.level.value, position, route.moves) == position.at(spot) {
        is_wet(plan, has, spot)
      }
    } by {
      flood_follows_a_stroll(plan, position, has, is_backward, position.spot, route.moves)
    }
  }
}

pub proof fn home_is_unique(plan: FloorPlan, one: Position, other: Position) {
  claim if is_home(plan, one)
      and is_home(plan, other)
      and share_region(plan.level.value, one, other) {
    one == other
  }
}

// A move from inside a region either stays in it, or takes one of its ways out.
pub proof fn move_stays_or_leaves(
  plan: FloorPlan,
  home: Position,
  from: Position,
  move: Direction,
) {
  require share_region(plan.level.value, home, from) and plan.room_numbers.has(home.spot)
  claim if step(plan.level.value, from, move) is some(to) {
    share_region(plan.level.value, home, to) or any number: Size {
      is_way_out(plan, home, number)
        and plan.doorways[number].from == from.spot
        and plan.doorways[number].move == move
    }
  }

  level = plan.level.value
  stroll_is_a_walk(level, home, from)
  if step(level, from, move) is some(to) {
    room_is_in_one_region(plan, home, from.spot, to.spot)
    rooms_have_a_doorway(plan, from.spot, move, to.spot)
    regions_join(level, from, home, home.at(to.spot))
    stroll_is_a_walk(level, from, home.at(to.spot))
    prove if share_region(level, home, home.at(to.spot)) { to == home.at(to.spot) }
  }
}
