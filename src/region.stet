// A region is the positions that she can stroll between both ways, so they all have the same
// verdict.
import ./floor_plan { FloorPlan }
import ./rules { Position }
import ./stroll { is_open }

// Some of a plan's rooms, as a list and as a flag for each room.
data Rooms { numbers: List<Size>, has: List<Bool> }

// The rooms that she can stroll to, or if `is_backward`, those from which she could stroll here.
fn flood(plan: FloorPlan, position: Position, is_backward: Bool) -> Rooms {
  level = plan.level.value
  start = plan.room_numbers[position.spot]
  var numbers: List<Size> = [start], has = List.filled(plan.anchors.size, false), done = 0
  has[start] = true
  while done < numbers.size {
    for number in plan.doorways_from[numbers[done]] {
      doorway = plan.doorways[number]
      if has[doorway.to_room] { continue }

      move = if is_backward { doorway.move.opposite() } else { doorway.move }
      if is_open(level, position, doorway.to, move)
          and is_open(level, position, doorway.from, move) {
        has[doorway.to_room] = true
        numbers.push(doorway.to_room)
      }
    }

    done += 1
  }

  Rooms { numbers, has }
}

pub type Region {
  // The one position that stands for the region, wherever in it she is.
  pub readonly home: Position,
  ahead: Rooms,
  behind: Rooms,
}

pub fn Region.around(plan: FloorPlan, take position: Position) -> Region {
  ahead = flood(plan, position, is_backward: false)
  behind = flood(plan, position, is_backward: true)
  var first = ahead.numbers[0]
  for room in ahead.numbers {
    if room < first and behind.has[room] { first = room }
  }

  Region { home: position.at(plan.anchors[first]), ahead, behind }
}

pub fn Region.rooms(self) -> List<Size> { @ahead.numbers.filter(room => @behind.has[room]) }

// The numbers of the doorways that lead out of the region, including any that she can't pass.
pub fn Region.ways_out(self, plan: FloorPlan) -> List<Size> {
  var ways = List<Size>()
  for room in @rooms() {
    for number in plan.doorways_from[room] {
      beyond = plan.doorways[number].to_room
      if not (@ahead.has[beyond] and @behind.has[beyond]) { ways.push(number) }
    }
  }

  ways
}

// About how much work it took to find the region, in doorways looked at. Each flood also clears a
// flag for every room, which counts on a large map.
pub fn Region.effort(self, plan: FloorPlan) -> Int {
  @ahead.doorway_count(plan) + @behind.doorway_count(plan) + plan.anchors.size.ceil_div(64)
}

fn Rooms.doorway_count(self, plan: FloorPlan) -> Int {
  @numbers.sum(room => plan.doorways_from[room].size)
}
