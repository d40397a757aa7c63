// Routes from the start of a level through some of its atlas's passages. A route crosses each
// region once, by a shortest stroll, so it repeats no position.
import ./atlas { Atlas, Passage, covers, pass, passage_arrives }
import ./level { Direction, Spot }
import ./rules { Position, replay, replay_of_two }
import ./stroll { can_stroll, regions_join, share_region }
import ./stroll_search { strolls_from }

// Where she stands just before she leaves the region with this number.
data Stop { region: Size, spot: Spot }

// A leg is the part of a route that crosses one region, from its entry to a stop. Many routes can
// share a long leg, so only the legs are kept, and a route is put together when it's asked for.
pub type Routes {
  pub readonly atlas: read Atlas,
  pub readonly goals: List<Passage>,
  legs: Map<Stop, List<Direction>>,
}
  claim every stop, leg in @legs { is_leg(@atlas, stop, leg) }

spec fn is_leg(atlas: Atlas, stop: Stop, leg: [Direction]) -> Bool {
  stop.region < atlas.homes.size
    and replay(atlas.level(), entry(atlas, stop.region), leg)
      == atlas.homes.key_at(stop.region).at(stop.spot)
}

spec fn is_stop(atlas: Atlas, stop: Stop) -> Bool {
  stop.region < atlas.homes.size and covers(atlas.plan, atlas.homes.key_at(stop.region), stop.spot)
}

pub spec fn is_passage(atlas: Atlas, passage: Passage) -> Bool {
  any entrances in atlas.entrances { entrances.has(passage) }
}

// The route is legal from the start, and its last move takes this passage.
pub spec fn goes_through(atlas: Atlas, passage: Passage, route: [Direction]) -> Bool {
  passage.from < atlas.homes.size
    and atlas.plan.doorways.get(passage.doorway) is some(doorway)
    and route.last() == doorway.move
    and replay(atlas.level(), Position.start(atlas.level()), route[..route.size - 1])
      == atlas.homes.key_at(passage.from).at(doorway.from)
}

// It searches each region once, however many of the routes cross it. A goal's route is the same
// whichever others are asked for with it.
pub fn Routes.new(atlas: Atlas, goals: [Passage]) -> Routes {
  proved require every goal in goals { is_passage(atlas, goal) }
  claim identical(result.atlas, atlas) and result.goals == goals

  all_stops = stops_on_the_way(atlas, goals)
  var legs = Map<Stop, List<Direction>>()
  for region, stops in all_stops.group_by(stop => stop.region) {
    invariant every stop, leg in legs { is_leg(atlas, stop, leg) }

    from = entry(atlas, region)
    prove every stop in stops {
      stop.region == region
        and from.at(stop.spot) == atlas.homes.key_at(region).at(stop.spot)
        and can_stroll(atlas.level(), from, from.at(stop.spot))
    } by {
      prove all_stops.has(stop)
      entry_leads_to_stop(atlas, stop)
    }

    for number, stroll in take strolls_from(atlas.level(), from, stops.map(stop => stop.spot)) {
      legs[stops[number]] = stroll
    }
  }

  Routes { atlas, goals, legs }
}

// The stop before each goal, and all the earlier stops of its route.
fn stops_on_the_way(atlas: Atlas, goals: [Passage]) -> List<Stop> {
  proved require every goal in goals { is_passage(atlas, goal) }
  claim every stop in result { is_stop(atlas, stop) }

  var stops = Set<Stop>()
  for goal in goals {
    var stop = stop_before(atlas, goal)
    while stops.add(stop) and stop.region > 0 {
      invariant is_stop(atlas, stop) and every known in stops { is_stop(atlas, known) }

      stop = stop_before(atlas, way_in(atlas, stop.region))
    }
  }

  stops.keys()
}

fn stop_before(atlas: Atlas, passage: Passage) -> Stop {
  Stop { region: passage.from, spot: atlas.plan.doorways[passage.doorway].from }
}

// Every route enters a region by the passage that it was found by.
fn way_in(atlas: Atlas, at: Size) -> Passage { atlas.entrances[at][0] }

// Where a route first stands in the region with this number.
fn entry(atlas: Atlas, at: Size) -> Position {
  require at < atlas.homes.size
  claim atlas.holds(at, result)
  claim if at > 0 {
    pass(atlas.plan, atlas.homes.key_at(way_in(atlas, at).from), way_in(atlas, at).doorway)
      == result
  } else {
    result == Position.start(atlas.level())
  }

  if at == 0 { return Position.start(atlas.level()) }
  passage = way_in(atlas, at)
  home = atlas.homes.key_at(at)
  proof passage_arrives(atlas.plan, atlas.homes.key_at(passage.from), passage.doorway, home)
  home.at(atlas.plan.doorways[passage.doorway].to)
}

// The route through the goal with this number, or none if there's no such goal.
pub fn Routes.get(self, number: Size) -> List<Direction>? {
  claim (result is not none) == (number < @goals.size)
  claim if result is some(route) { goes_through(@atlas, @goals[number], route) }

  goal = try @goals.get(number)
  last_stop = stop_before(@atlas, goal)

  // Each region knows only the way into it, so the route is built backward.
  var backward = @leg_to(last_stop).reversed(), at = last_stop.region
  while at > 0 {
    invariant at < @atlas.homes.size
    invariant replay(@atlas.level(), entry(@atlas, at), backward.reversed())
      == @atlas.homes.key_at(last_stop.region).at(last_stop.spot)

    passage = way_in(@atlas, at)
    stop = stop_before(@atlas, passage)
    move = @atlas.plan.doorways[passage.doorway].move
    leg = @leg_to(stop)
    spec from = entry(@atlas, stop.region)
    proof replay_of_two(@atlas.level(), from, leg, [move])
    proof replay_of_two(@atlas.level(), from, leg + [move], backward.reversed())
    proof reversed_join(backward, (leg + [move]).reversed())
    backward.append((leg + [move]).reversed())
    at = stop.region
  }

  route = backward.reversed() + [@atlas.plan.doorways[goal.doorway].move]
  prove route[..route.size - 1] == backward.reversed()
  route
}

fn Routes.leg_to(self, stop: Stop) -> [Direction] {
  claim is_leg(@atlas, stop, result)

  @legs.get(stop) else panic("every stop on the way to a goal has a leg")
}

proof fn entry_leads_to_stop(atlas: Atlas, stop: Stop) {
  require is_stop(atlas, stop)

  spec from = entry(atlas, stop.region)
  spec home = atlas.homes.key_at(stop.region)
  claim from.at(stop.spot) == home.at(stop.spot)
  claim share_region(atlas.level(), from, home.at(stop.spot))

  regions_join(atlas.level(), from, home, home.at(stop.spot))
}
