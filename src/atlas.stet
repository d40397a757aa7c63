// A breadth-first search of a level's regions, from its start and within a budget.
import ./budget { Budget }
import ./floor_plan { FloorPlan, room_is_in_one_region }
import ./level { Direction, Level, Spot }
import ./region { Region, home_is_unique, is_home, is_way_out, move_stays_or_leaves }
import ./rules {
  AnyRoute, Position, can_reach, is_reachable, replay, start_is_reachable, step, step_is_a_walk,
  walks_join,
}
import ./stroll { can_stay, regions_join, share_region, stroll_is_a_walk }

// A move out of the region that's numbered `from`. There are millions, so they're kept small.
pub data Passage { from: u32, doorway: u32 }

data Arrival { room: Size, region: Size }

// Regions are numbered in the order that they're found, so the start's is 0.
pub type Atlas {
  pub readonly plan: FloorPlan,
  pub readonly budget: Budget,
  pub readonly homes: Set<Position>,
  // The known ways into each region. The first is the one that it was found by.
  pub readonly entrances: List<List<Passage>>,
  // Whether each room is part of a region that has been explored.
  pub readonly is_reached: List<Bool>,
  pub readonly explored: Size = 0,
  // The doorways that are still to try, out of the last region to be explored.
  untried: List<Size> = [],
  // Where the last one that was tried led. A key has four doorways, and one search does for all.
  latest: Arrival? = none,
  // The regions that lead to one that the budget had no room for. Not all their ways out are known.
  pub readonly cut_short: Set<Size> = Set(),
}
  claim 1 <= @homes.size == @entrances.size and @explored <= @homes.size <= @budget
  claim every at in 0..@homes.size { is_home(@plan, @homes.key_at(at)) }
  claim share_region(@plan.level.value, Position.start(@plan.level.value), @homes.key_at(0))
  claim every to in 1..@entrances.size { @entrances[to].size > 0 and @entrances[to][0].from < to }
  claim every to in 0..@entrances.size {
    every passage in @entrances[to] {
      passage.from < @explored
        and leads_into(@plan, @homes.key_at(passage.from), passage.doorway, @homes.key_at(to))
    }
  }
  claim every from in 0..@explored {
    every number: Size {
      if is_way_out(@plan, @homes.key_at(from), number)
          and pass(@plan, @homes.key_at(from), number) is not none {
        is_recorded(@entrances, from, number)
          or @cut_short.has(from)
          or (from == @explored - 1 and @untried.has(number))
      }
    }
  }
  claim every number in @untried {
    @explored > 0 and is_way_out(@plan, @homes.key_at(@explored - 1), number)
  }
  claim if @latest is some(arrival) {
    @explored > 0
      and arrival.region < @homes.size
      and all_lead_into(
        @plan,
        @homes.key_at(@explored - 1),
        arrival.room,
        @homes.key_at(arrival.region),
      )
  }
  claim @is_reached.size == @plan.anchors.size and every spot: Spot {
    if @plan.room_numbers.get(spot) is some(room) {
      @is_reached[room] == any at in 0..@explored { covers(@plan, @homes.key_at(at), spot) }
    }
  }
  claim @cut_short.is_empty() or @homes.size == @budget

pub spec fn covers(plan: FloorPlan, home: Position, spot: Spot) -> Bool {
  share_region(plan.level.value, home, home.at(spot))
}

// Where the doorway with this number leads, with the keys, doors and switches as they are at
// `home`.
pub spec fn pass(plan: FloorPlan, home: Position, number: Size) -> Position? {
  doorway = try plan.doorways.get(number)
  step(plan.level.value, home.at(doorway.from), doorway.move)
}

pub spec fn leads_into(
  plan: FloorPlan,
  home: Position,
  number: Size,
  other_home: Position,
) -> Bool {
  pass(plan, home, number) is some(next)
    and covers(plan, home, plan.doorways[number].from)
    and share_region(plan.level.value, next, other_home)
}

spec fn all_lead_into(plan: FloorPlan, home: Position, room: Size, other_home: Position) -> Bool {
  every number: Size {
    if pass(plan, home, number) is some(next) and plan.doorways[number].to_room == room {
      share_region(plan.level.value, next, other_home)
    }
  }
}

spec fn is_recorded(entrances: [List<Passage>], from: Int, number: Int) -> Bool {
  any to in 0..entrances.size {
    any passage in entrances[to] { passage.from == from and passage.doorway == number }
  }
}

// Whether a position is in the region with this number.
pub spec fn Atlas.holds(self, at: Size, position: Position) -> Bool {
  at < @homes.size and share_region(@plan.level.value, @homes.key_at(at), position)
}

pub fn Atlas.new(take level: Frozen<Level>, budget: Budget) -> Atlas {
  claim result.plan.level == level and result.budget == budget and result.explored == 0

  plan = FloorPlan.new(level)
  start = Region.around(plan, Position.start(level.value))
  is_reached = List.filled(plan.anchors.size, false)
  var homes = Set<Position>()
  homes.put(start.home)
  Atlas { plan, budget, homes, entrances: [[]], is_reached }
}

pub fn Atlas.level(self) -> read Level { @plan.level.value }

pub fn Atlas.is_finished(self) -> Bool { @explored == @homes.size and @untried.is_empty() }

pub fn Atlas.is_complete(self) -> Bool { @is_finished() and @cut_short.is_empty() }

// Searches until it has looked at about `effort` doorways. One region can take a long time, so it
// may stop partway through.
pub fn Atlas.advance(edit self, effort: Size) {
  claim @plan.level == old @plan.level and @budget == old @budget

  var spent = 0
  while spent < effort and not @is_finished() {
    spent += if @untried.is_empty() { @explore_next() } else { @try_doorway() }
  }
}

// This and `try_doorway` return the effort that they took.
fn Atlas.explore_next(edit self) -> Int {
  require @explored < @homes.size and @untried.is_empty()

  region = Region.around(@plan, @homes.key_at(@explored))
  proof home_is_unique(@plan, @homes.key_at(@explored), region.home)
  rooms = region.rooms()
  for done, room in rooms {
    invariant @is_reached.size == old @is_reached.size and every other in 0..@is_reached.size {
      @is_reached[other] == ((old @is_reached)[other] or rooms[..done].has(other))
    }

    @is_reached[room] = true
  }

  @untried = region.ways_out(@plan)
  @latest = none
  @explored += 1
  region.effort(@plan)
}

fn Atlas.try_doorway(edit self) -> Int {
  require not @untried.is_empty()

  from = @explored - 1
  number = @untried.remove(@untried.size - 1)
  doorway = @plan.doorways[number]
  level = @plan.level.value
  step_effort = 1 + level.keys.size + level.doors.size  // A step may count them all.
  before = @homes.key_at(from).at(doorway.from)
  next = step(level, before, doorway.move) else return step_effort
  passage = Passage { from: u32(from), doorway: u32(number) }
  if @latest is some(arrival) and arrival.room == doorway.to_room {
    @entrances[arrival.region].push(passage)
    return step_effort
  }

  region = Region.around(@plan, next)
  effort = step_effort + region.effort(@plan)
  proof one_room_one_region(@plan, @homes.key_at(from), number, region.home)
  if @homes.position(region.home) is some(to) {
    @latest = Arrival { room: doorway.to_room, region: to }
    @entrances[to].push(passage)
  } else if @homes.size < @budget {
    @latest = Arrival { room: doorway.to_room, region: @homes.size }
    @homes.put(region.home)
    @entrances.push([passage])
  } else {
    // With many keys about, trying the rest would take far longer than filling the budget did.
    @cut_short.put(from)
    @untried.clear()
  }

  effort
}

// The number of the region that a position is in, if that has been found.
pub fn Atlas.locate(self, position: Position) -> Size? {
  claim every at: Size { @holds(at, position) == (result == at) }

  home = Region.around(@plan, position).home
  prove every at: Size {
    if @holds(at, position) { @homes.key_at(at) == home }
  } by {
    regions_join(@level(), @homes.key_at(at), position, home)
    home_is_unique(@plan, @homes.key_at(at), home)
  }

  @homes.position(home)
}

// All the doorways from one region into one room lead to one region.
proof fn one_room_one_region(plan: FloorPlan, home: Position, number: Size, other_home: Position) {
  require pass(plan, home, number) is some(next)
    and share_region(plan.level.value, next, other_home)
  claim all_lead_into(plan, home, plan.doorways[number].to_room, other_home)

  doorway = plan.doorways[number]
  prove every other: Size {
    if pass(plan, home, other) is some(next) and plan.doorways[other].to_room == doorway.to_room {
      share_region(plan.level.value, next, other_home)
    }
  } by {
    prove plan.doorways.has(doorway) and plan.doorways.has(plan.doorways[other])
    room_is_in_one_region(plan, home, plan.doorways[other].to, doorway.to)
    if pass(plan, home, other) is some(next) and pass(plan, home, number) is some(first) {
      prove next == first
        or (next == home.at(plan.doorways[other].to) and first == home.at(doorway.to))
      regions_join(plan.level.value, next, first, other_home)
    }
  }
}

// She arrives with the keys, doors and switches as they are at `other_home`.
pub proof fn passage_arrives(plan: FloorPlan, home: Position, number: Size, other_home: Position) {
  require leads_into(plan, home, number, other_home)
  claim pass(plan, home, number) == other_home.at(plan.doorways[number].to)

  if pass(plan, home, number) is some(next) { stroll_is_a_walk(plan.level.value, other_home, next) }
}

pub proof fn passage_is_a_walk(atlas: Atlas, to: Size, passage: Passage) {
  require to < atlas.homes.size and atlas.entrances[to].has(passage)
  claim can_reach(atlas.level(), atlas.homes.key_at(passage.from), atlas.homes.key_at(to))

  level = atlas.level()
  home = atlas.homes.key_at(passage.from)
  doorway = atlas.plan.doorways[passage.doorway]
  stroll_is_a_walk(level, home, home.at(doorway.from))
  step_is_a_walk(level, home.at(doorway.from), doorway.move)
  if pass(atlas.plan, home, passage.doorway) is some(next) {
    stroll_is_a_walk(level, next, atlas.homes.key_at(to))
    walks_join(level, home, home.at(doorway.from), next)
    walks_join(level, home, next, atlas.homes.key_at(to))
  }
}

pub proof fn regions_are_reachable(atlas: Atlas, at: Size, position: Position) {
  require atlas.holds(at, position)
  claim is_reachable(atlas.level(), position)
  decreases at

  level = atlas.level()
  start = Position.start(level)
  home = atlas.homes.key_at(at)
  if at > 0 {
    passage = atlas.entrances[at][0]
    can_stay(level, atlas.homes.key_at(passage.from))
    regions_are_reachable(atlas, passage.from, atlas.homes.key_at(passage.from))
    passage_is_a_walk(atlas, at, passage)
    walks_join(level, start, atlas.homes.key_at(passage.from), home)
  }

  stroll_is_a_walk(level, home, position)
}

pub spec fn Atlas.has_passage(self, from: Size, spot: Spot, move: Direction, to: Size) -> Bool {
  to < @entrances.size and any passage in @entrances[to] {
    passage.from == from
      and @plan.doorways.get(passage.doorway) is some(doorway)
      and doorway.from == spot
      and doorway.move == move
  }
}

// A move from a region that wasn't cut short either stays in it, or is one of its passages.
pub proof fn move_is_charted(atlas: Atlas, at: Size, from: Position, move: Direction) {
  require atlas.is_finished() and atlas.holds(at, from) and not atlas.cut_short.has(at)
  claim if step(atlas.level(), from, move) is some(next) {
    atlas.holds(at, next) or any to: Size {
      atlas.holds(to, next) and atlas.has_passage(at, from.spot, move, to)
    }
  }

  home = atlas.homes.key_at(at)
  move_stays_or_leaves(atlas.plan, home, from, move)
  stroll_is_a_walk(atlas.level(), home, from)
  if step(atlas.level(), from, move) is some(next) {
    prove every number: Size {
      if is_way_out(atlas.plan, home, number)
          and atlas.plan.doorways[number].from == from.spot
          and atlas.plan.doorways[number].move == move {
        any to: Size {
          atlas.holds(to, next) and atlas.has_passage(at, from.spot, move, to)
        }
      }
    } by {
      prove pass(atlas.plan, home, number) == next
      prove is_recorded(atlas.entrances, at, number)
    }
  }
}

proof fn route_is_charted(atlas: Atlas, at: Size, from: Position, route: [Direction]) {
  require atlas.is_complete() and atlas.holds(at, from)
  claim if replay(atlas.level(), from, route) is some(end) {
    any last: Size { atlas.holds(last, end) }
  }

  decreases route.size

  if route.size > 0
      and step(atlas.level(), from, route[0]) is some(next)
      and replay(atlas.level(), from, route) is some(end) {
    move_is_charted(atlas, at, from, route[0])
    prove every to: Size {
      if atlas.holds(to, next) {
        any last: Size { atlas.holds(last, end) }
      }
    } by {
      route_is_charted(atlas, to, next, route[1..])
    }
  }
}

pub proof fn complete_atlas_misses_nothing(atlas: Atlas, position: Position) {
  claim if atlas.is_complete() and is_reachable(atlas.level(), position) {
    any at: Size { atlas.holds(at, position) }
  }

  start = Position.start(atlas.level())
  prove every route: AnyRoute {
    if atlas.is_complete() and replay(atlas.level(), start, route.moves) == position {
      any at: Size { atlas.holds(at, position) }
    }
  } by {
    route_is_charted(atlas, 0, start, route.moves)
  }
}
