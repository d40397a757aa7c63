// A region is the positions that she can stroll between. A stroll changes no key, door or switch
// and can be walked both ways, so all of a region's positions have the same verdict.
import ./floor_plan { FloorPlan }
import ./level { Direction, Level, Spot }
import ./rules { Position }

// Whether she can enter and leave this tile in any direction, without changing anything.
fn is_open(level: Level, position: Position, spot: Spot) -> Bool {
  match position.tile(level, spot) {
    :floor | :gate(_, true) => true
    :switch(circuit) => not level.has_gates[circuit]
    :outside | :wall | :exit | :key(_) | :door(_) | :gate(_, false) | :drop(_) => false
  }
}

pub type Region {
  // The one position that stands for the region, wherever in it she is.
  pub readonly home: Position,
  pub readonly rooms: List<Size>,
}

pub fn Region.around(plan: FloorPlan, take position: Position) -> Region {
  rooms = rooms_around(plan, position)
  first = rooms.min() else panic("she's in a room")
  Region { home: position.at(plan.anchors[first]), rooms }
}

fn rooms_around(plan: FloorPlan, position: Position) -> List<Size> {
  start = plan.room_numbers[position.spot]
  var rooms: List<Size> = [start], done = 0
  if not is_open(plan.level.value, position, position.spot) { return rooms }

  var is_found = List.filled(plan.anchors.size, false)
  is_found[start] = true
  while done < rooms.size {
    for number in plan.doorways_from[rooms[done]] {
      doorway = plan.doorways[number]
      if not is_found[doorway.to_room] and is_open(plan.level.value, position, doorway.to) {
        is_found[doorway.to_room] = true
        rooms.push(doorway.to_room)
      }
    }

    done += 1
  }

  rooms
}

// The numbers of the doorways that lead out of the region, including any that she can't pass.
pub fn Region.ways_out(self, plan: FloorPlan) -> List<Size> {
  level = plan.level.value
  var ways = List<Size>()
  for room in @rooms {
    for number in plan.doorways_from[room] {
      doorway = plan.doorways[number]
      if not (is_open(level, @home, doorway.from) and is_open(level, @home, doorway.to)) {
        ways.push(number)
      }
    }
  }

  ways
}

// About how much work it took to find the region, in doorways looked at. Each search also clears a
// flag for every room, which counts on a large map.
pub fn Region.effort(self, plan: FloorPlan) -> Int {
  1 + @rooms.sum(room => plan.doorways_from[room].size) + plan.anchors.size / 64
}

// A shortest stroll to `goal`, which has to be in her region.
pub fn stroll_to(level: Level, from: Position, goal: Spot) -> List<Direction> {
  // The search spreads from the goal, and notes the way back to it from each tile.
  var spots = Set.of([goal]), ways_back: List<Direction> = [:up], done = 0
  while not spots.has(from.spot) {
    spot = spots.key_at(done)
    for move in Direction.all {
      next = spot.neighbor(move) else continue
      if is_open(level, from, next) and spots.add(next) { ways_back.push(move.opposite()) }
    }

    done += 1
  }

  var route = List<Direction>(), spot = from.spot
  while spot != goal {
    move = ways_back[spots.position(spot) else panic("the way back has been searched")]
    route.push(move)
    spot = spot.neighbor(move) else panic("the way back stays on the map")
  }

  route
}
