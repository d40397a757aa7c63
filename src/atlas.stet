// A breadth-first search of a level's regions, from its start and within a budget.
import ./floor_plan { FloorPlan }
import ./level { Direction, Level }
import ./region { Region }
import ./rules { Position, step }
import ./stroll { stroll_to }
import ./survey { Budget }

// A move out of the region that's numbered `from`. There are millions, so they're kept small.
pub data Passage { from: u32, doorway: u32 }

data Arrival { room: Size, region: Size }

// Regions are numbered in the order that they're found, so the start's is 0.
pub type Atlas {
  pub readonly plan: FloorPlan,
  pub readonly budget: Budget,
  pub readonly homes: Set<Position>,
  // The known ways into each region. The first is the one that it was found by.
  pub readonly entrances: List<List<Passage>>,
  // Whether each room is part of a region that has been explored.
  pub readonly is_reached: List<Bool>,
  pub readonly explored: Size = 0,
  // The doorways that are still to try, out of the last region to be explored.
  untried: List<Size> = [],
  // Where the last one that was tried led. A key has four doorways, and one search does for all.
  latest: Arrival? = none,
  // The regions that lead to one that the budget had no room for. Not all their ways out are known.
  pub readonly cut_short: Set<Size> = Set(),
}

pub fn Atlas.new(take level: Frozen<Level>, budget: Budget) -> Atlas {
  plan = FloorPlan.new(level)
  start = Region.around(plan, Position.start(level.value))
  is_reached = List.filled(plan.anchors.size, false)
  Atlas { plan, budget, homes: Set.of([start.home]), entrances: [[]], is_reached }
}

pub fn Atlas.level(self) -> read Level { @plan.level.value }

pub fn Atlas.is_finished(self) -> Bool { @explored == @homes.size and @untried.is_empty() }

pub fn Atlas.is_complete(self) -> Bool { @is_finished() and @cut_short.is_empty() }

// Searches until it has looked at about `effort` doorways. One region can take a long time, so it
// may stop partway through.
pub fn Atlas.advance(edit self, effort: Size) {
  var spent = 0
  while spent < effort and not @is_finished() {
    spent += if @untried.is_empty() { @explore_next() } else { @try_doorway() }
  }
}

// This and `try_doorway` return the effort that they took.
fn Atlas.explore_next(edit self) -> Int {
  require @explored < @homes.size and @untried.is_empty()

  region = Region.around(@plan, @homes.key_at(@explored))
  for room in region.rooms() { @is_reached[room] = true }
  @untried = region.ways_out(@plan)
  @latest = none
  @explored += 1
  region.effort(@plan)
}

fn Atlas.try_doorway(edit self) -> Int {
  require not @untried.is_empty()

  from = @explored - 1
  number = @untried.remove(@untried.size - 1)
  doorway = @plan.doorways[number]
  step_effort = 1 + @level().keys.size + @level().doors.size  // A step may count them all.
  before = @homes.key_at(from).at(doorway.from)
  next = step(@level(), before, doorway.move) else return step_effort
  passage = Passage { from: u32(from), doorway: u32(number) }
  if @latest is some(arrival) and arrival.room == doorway.to_room {
    @entrances[arrival.region].push(passage)
    return step_effort
  }

  region = Region.around(@plan, next)
  effort = step_effort + region.effort(@plan)
  if @homes.position(region.home) is some(to) {
    @latest = Arrival { room: doorway.to_room, region: to }
    @entrances[to].push(passage)
  } else if @homes.size < @budget {
    @latest = Arrival { room: doorway.to_room, region: @homes.size }
    @homes.put(region.home)
    @entrances.push([passage])
  } else {
    // With many keys about, trying the rest would take far longer than filling the budget did.
    @cut_short.put(from)
    @untried.clear()
  }

  effort
}

// The number of the region that a position is in, if that has been found.
pub fn Atlas.locate(self, position: Position) -> Size? {
  @homes.position(Region.around(@plan, position).home)
}

// A route from the start that ends by taking `last`. It crosses each region once, by a shortest
// stroll, so it repeats no position on its way there.
pub fn Atlas.route_through(self, last: Passage) -> List<Direction> {
  var passages: List<Passage> = [last], at = last.from
  while at > 0 {
    passages.push(@entrances[at][0])
    at = @entrances[at][0].from
  }

  var route = List<Direction>(), position = Position.start(@level())
  for passage in reverse passages {
    doorway = @plan.doorways[passage.doorway]
    route.append(stroll_to(@level(), position, doorway.from))
    route.push(doorway.move)
    position = step(@level(), position.at(doorway.from), doorway.move)
      else panic("a passage is a legal move")
  }

  route
}
