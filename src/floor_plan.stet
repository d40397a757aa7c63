// Divides a map into rooms, so that a search can cross a stretch of floor in one go. A room is
// either floor that's all joined together, or a single tile of any other kind but a wall.
import ./level { Direction, Level, Spot }

// A move between neighboring tiles of different rooms, which may or may not be legal.
pub data Doorway { from: Spot, move: Direction, to: Spot, to_room: Size }

pub type FloorPlan {
  pub readonly level: Frozen<Level>,
  pub readonly room_numbers: Map<Spot, Size>,
  // One tile of each room, which stands for all of it.
  pub readonly anchors: List<Spot>,
  // These are in the order of the tiles that they enter, by row and column, and then by direction.
  pub readonly doorways: List<Doorway>,
  // The numbers of the doorways that lead out of each room.
  pub readonly doorways_from: List<List<Size>>,
}

pub fn FloorPlan.new(take level: Frozen<Level>) -> FloorPlan {
  spots = level.value.spots()
  var room_numbers = Map<Spot, Size>(), anchors = List<Spot>()
  for spot in spots {
    if room_numbers.has(spot) { continue }
    fill_room(level.value, edit room_numbers, spot, anchors.size)
    anchors.push(spot)
  }

  doorways = find_doorways(spots, room_numbers)
  var doorways_from = List.filled(anchors.size, List<Size>())
  for number, doorway in doorways { doorways_from[room_numbers[doorway.from]].push(number) }
  FloorPlan { level, room_numbers, anchors, doorways, doorways_from }
}

fn fill_room(level: Level, edit room_numbers: Map<Spot, Size>, anchor: Spot, room: Size) {
  room_numbers[anchor] = room
  if level.tile(anchor) != :floor { return }

  var pending: List<Spot> = [anchor]
  while pending.pop() is some(spot) {
    for move in Direction.all {
      next = spot.neighbor(move) else continue
      if level.tile(next) == :floor and not room_numbers.has(next) {
        room_numbers[next] = room
        pending.push(next)
      }
    }
  }
}

fn find_doorways(spots: [Spot], room_numbers: Map<Spot, Size>) -> List<Doorway> {
  var doorways = List<Doorway>()
  for to in spots {
    to_room = room_numbers[to]
    for move in Direction.all {
      from = to.neighbor(move.opposite()) else continue
      if room_numbers.get(from) is some(room) and room != to_room {
        doorways.push(Doorway { from, move, to, to_room })
      }
    }
  }

  doorways
}
