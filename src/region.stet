// A stroll is a walk that changes no key, door or switch. A region is the positions that she can
// stroll between both ways, so they all have the same verdict.
import ./floor_plan { FloorPlan }
import ./level { Direction, Level, Spot }
import ./rules { Position }

// Whether she can both enter and leave this tile by `move`, without changing anything.
fn is_open(level: Level, position: Position, spot: Spot, move: Direction) -> Bool {
  match position.tile(level, spot) {
    :floor | :gate(_, true) => true
    :drop(way) => way == move
    :switch(circuit) => not level.has_gates[circuit]
    :outside | :wall | :exit | :key(_) | :door(_) | :gate(_, false) => false
  }
}

// Some of a plan's rooms, as a list and as a flag for each room.
data Rooms { numbers: List<Size>, has: List<Bool> }

// The rooms that she can stroll to, or if `is_backward`, those from which she could stroll here.
fn flood(plan: FloorPlan, position: Position, is_backward: Bool) -> Rooms {
  level = plan.level.value
  start = plan.room_numbers[position.spot]
  var numbers: List<Size> = [start], has = List.filled(plan.anchors.size, false), done = 0
  has[start] = true
  while done < numbers.size {
    for number in plan.doorways_from[numbers[done]] {
      doorway = plan.doorways[number]
      if has[doorway.to_room] { continue }

      move = if is_backward { doorway.move.opposite() } else { doorway.move }
      if is_open(level, position, doorway.to, move)
          and is_open(level, position, doorway.from, move) {
        has[doorway.to_room] = true
        numbers.push(doorway.to_room)
      }
    }

    done += 1
  }

  Rooms { numbers, has }
}

pub type Region {
  // The one position that stands for the region, wherever in it she is.
  pub readonly home: Position,
  ahead: Rooms,
  behind: Rooms,
}

pub fn Region.around(plan: FloorPlan, take position: Position) -> Region {
  ahead = flood(plan, position, is_backward: false)
  behind = flood(plan, position, is_backward: true)
  var first = ahead.numbers[0]
  for room in ahead.numbers {
    if room < first and behind.has[room] { first = room }
  }

  Region { home: position.at(plan.anchors[first]), ahead, behind }
}

pub fn Region.rooms(self) -> List<Size> { @ahead.numbers.filter(room => @behind.has[room]) }

// The numbers of the doorways that lead out of the region, including any that she can't pass.
pub fn Region.ways_out(self, plan: FloorPlan) -> List<Size> {
  var ways = List<Size>()
  for room in @rooms() {
    for number in plan.doorways_from[room] {
      beyond = plan.doorways[number].to_room
      if not (@ahead.has[beyond] and @behind.has[beyond]) { ways.push(number) }
    }
  }

  ways
}

// About how much work it took to find the region, in doorways looked at. Each flood also clears a
// flag for every room, which counts on a large map.
pub fn Region.effort(self, plan: FloorPlan) -> Int {
  @ahead.doorway_count(plan) + @behind.doorway_count(plan) + plan.anchors.size.ceil_div(64)
}

fn Rooms.doorway_count(self, plan: FloorPlan) -> Int {
  @numbers.sum(room => plan.doorways_from[room].size)
}

// A shortest stroll to `goal`, which has to be in her region.
pub fn stroll_to(level: Level, from: Position, goal: Spot) -> List<Direction> {
  // The search spreads from the goal, and notes the way back to it from each tile.
  var spots = Set.of([goal]), ways_back: List<Direction> = [:up], done = 0
  while not spots.has(from.spot) {
    spot = spots.key_at(done)
    for move in Direction.all {
      next = spot.neighbor(move) else continue
      back = move.opposite()
      if is_open(level, from, next, back) and is_open(level, from, spot, back) and spots.add(next) {
        ways_back.push(back)
      }
    }

    done += 1
  }

  var route = List<Direction>(), spot = from.spot
  while spot != goal {
    move = ways_back[spots.position(spot) else panic("the way back has been searched")]
    route.push(move)
    spot = spot.neighbor(move) else panic("the way back stays on the map")
  }

  route
}
