// Leads the designer along a route, one step at a time.
import ./level { Direction, Level }
import ./outlook { Outlook }
import ./rules { AnyRoute, Position, ends_by_spoiling, leads_to_dead_end, leads_to_exit, step }

pub type Goal = exit | dead_end

pub type Guide =
  | off
  | planning(Goal)
  | leading(Goal, route: List<Direction>, is_shortest: Bool)  // The route is what's left to walk.
  | no_route(Goal)
  | into_trap(route: List<Direction>)

pub spec fn leads_to(goal: Goal, level: Level, from: Position, route: [Direction]) -> Bool {
  match goal {
    :exit => leads_to_exit(level, from, route)
    :dead_end => leads_to_dead_end(level, from, route)
  }
}

// What's true of the route, if there is one. `agrees_with` says when there may be none.
pub spec fn Guide.holds_from(self, level: Level, from: Position) -> Bool {
  match self {
    :leading(goal, route, is_shortest) => leads_to(goal, level, from, route)
      and every other: AnyRoute {
        if is_shortest and other.moves.size < route.size {
          not leads_to(goal, level, from, other.moves)
        }
      }
    :into_trap(route) => route.is_empty() or ends_by_spoiling(level, from, route)
    :off | :planning(_) | :no_route(_) => true
  }
}

// It keeps her waiting only while it's too early to say, and gives up only once the search has
// ended without finding a route, and the check has none either.
pub spec fn Guide.agrees_with(self, outlook: Outlook) -> Bool {
  match self {
    :planning(:exit) => outlook.survey.verdict() is none
    :planning(:dead_end) => outlook.dead_end is none
    :no_route(:exit) =>
      outlook.survey.verdict() is some(:hopeless | :unknown) and outlook.checked_route is none
    :no_route(:dead_end) => outlook.dead_end is some(:nowhere | :unknown)
    :off | :leading(_, _, _) | :into_trap(_) => true
  }
}

pub spec fn Guide.goal(self) -> Goal? {
  if self is :planning(goal) | :leading(goal, _, _) | :no_route(goal) { goal } else { none }
}

// Picks a route from what's known so far, or keeps planning if it's too early.
pub fn plan(goal: Goal, outlook: Outlook) -> Guide {
  claim result.holds_from(outlook.level(), outlook.position())
  claim result.agrees_with(outlook) and result.goal() == goal

  match goal {
    :exit => match outlook.survey.route_to_exit() {
      some(route) => :leading(goal, route, true)
      none if not outlook.survey.is_finished() => :planning(goal)
      none if outlook.checked_route is some(route) => :leading(goal, route, false)
      none => :no_route(goal)
    }
    :dead_end => match outlook.dead_end {
      some(:nearest(route)) => :leading(goal, route, true)
      some(:nearest_known(route)) => :leading(goal, route, false)
      some(:nowhere | :unknown) => :no_route(goal)
      none => :planning(goal)
    }
  }
}

// A request that has no route yet is tried again. A route that she has been given stays as it is.
pub fn Guide.revise(edit self, outlook: Outlook) {
  if self is :planning(goal) | :no_route(goal) { self = plan(goal, outlook) }
}

pub fn Guide.route(self) -> [Direction] {
  if self is :leading(_, route, _) | :into_trap(route) { route } else { [] }
}

// A move that strays from the route calls for a new one. A move past its end dismisses the guide,
// and so does straying from the way into a trap.
pub fn Guide.after(self, move: Direction) -> Guide {
  match self {
    :off | :no_route(_) | :leading(_, [], _) => :off
    :leading(goal, route, is_shortest) if route[0] == move =>
      :leading(goal, route[1..], is_shortest)
    :leading(goal, _, _) | :planning(goal) => :planning(goal)
    :into_trap(route) => if route.first() == move { :into_trap(route[1..]) } else { :off }
  }
}

pub proof fn guide_keeps_up(guide: Guide, level: Level, from: Position, move: Direction) {
  require guide.holds_from(level, from)
  claim if step(level, from, move) is some(to) { guide.after(move).holds_from(level, to) }

  if guide is :leading(goal, route, true) and step(level, from, move) is some(to) {
    prove every other: AnyRoute {
      if other.moves.size < route.size - 1 { not leads_to(goal, level, to, other.moves) }
    } by {
      longer = AnyRoute { moves: [move] + other.moves }
      prove not leads_to(goal, level, from, longer.moves)
    }
  }
}
