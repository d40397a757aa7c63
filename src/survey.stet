// Judges one position, by exploring its continuations within a budget. The work is done a little at
// a time, so that the screen can answer keys meanwhile.
import ./budget { Budget }
import ./graph { Graph, hope_reaches_origin, route_is_covered, shorter_routes_end_earlier }
import ./level { Direction, Level }
import ./rules { AnyRoute, Position, is_hopeless, is_shortest_to_exit, leads_to_exit }

pub type Verdict = hopeless | unknown | attainable

pub spec fn is_true_of(verdict: Verdict?, level: Level, position: Position) -> Bool {
  (if verdict == :hopeless { is_hopeless(level, position) })
    and (if verdict == :attainable { not is_hopeless(level, position) })
}

pub type Survey {
  pub readonly graph: Graph,
  pub readonly budget: Budget,
  nearest_exit: Size? = none,
}
  claim @graph.explored <= @budget
  claim if @nearest_exit is some(exit) { exit < @graph.explored and @graph.is_exit(exit) }
  claim every at in 0..@graph.explored {
    if @graph.is_exit(at) { @nearest_exit is some(exit) and exit <= at }
  }

pub spec fn Survey.is_about(self, level: Level, position: Position) -> Bool {
  @graph.level.value == level and @graph.origin() == position
}

// The whole budget is spent, and there are still positions to explore.
pub spec fn Survey.has_run_out(self) -> Bool {
  @graph.explored == @budget and @graph.positions.size > @budget
}

// A survey from this position spends this whole budget, and still can't say.
pub spec fn is_beyond_budget(level: Level, position: Position, budget: Budget) -> Bool {
  any survey: Survey {
    survey.is_about(level, position) and survey.budget == budget and survey.verdict() == :unknown
  }
}

pub fn Survey.new(take level: Frozen<Level>, take origin: Position, budget: Budget) -> Survey {
  claim result.is_about(level.value, origin) and result.budget == budget

  Survey { graph: Graph.new(level, origin), budget }
}

pub fn Survey.is_finished(self) -> Bool { @graph.is_exhausted() or @graph.explored == @budget }

// Explores up to `effort` more positions.
pub fn Survey.advance(edit self, effort: Size) {
  claim @graph.level == old @graph.level and @graph.origin() == (old @graph).origin()
  claim @budget == old @budget
  claim @is_finished() or @graph.explored == old @graph.explored + effort

  for done in 0..effort {
    invariant @graph.explored == old @graph.explored + done

    if @is_finished() { return }
    @explore_next()
  }
}

fn Survey.explore_next(edit self) {
  require not @is_finished()

  next = @graph.explored
  @graph.explore_next()
  if @nearest_exit is none and @graph.is_exit(next) { @nearest_exit = next }
}

// Returns none while it's too early to say.
pub fn Survey.verdict(self) -> Verdict? {
  claim is_true_of(result, @graph.level.value, @graph.origin())
  claim if result == :hopeless { @graph.is_exhausted() }
  claim if result == :unknown { @has_run_out() }
  claim if @is_finished() { result is not none }

  if @nearest_exit is some(exit) {
    proof hope_reaches_origin(@graph, exit)
    :attainable
  } else if @graph.is_exhausted() {
    prove every route: AnyRoute {
      not leads_to_exit(@graph.level.value, @graph.origin(), route.moves)
    } by {
      route_is_covered(@graph, 0, route.moves)
    }

    :hopeless
  } else if @graph.explored == @budget {
    :unknown
  } else {
    none
  }
}

// Returns a shortest route to an exit, if one has been found.
pub fn Survey.route_to_exit(self) -> List<Direction>? {
  claim never panics
  claim terminates
  claim (result is not none) == (@verdict() == :attainable)
  claim if result is some(route) {
    is_shortest_to_exit(@graph.level.value, @graph.origin(), route)
  }

  exit = try @nearest_exit
  prove every other: AnyRoute {
    if other.moves.size < @graph.distances[exit] {
      not leads_to_exit(@graph.level.value, @graph.origin(), other.moves)
    }
  } by {
    shorter_routes_end_earlier(@graph, exit, other.moves)
  }

  @graph.route_to(exit)
}

pub fn Survey.distance_to_exit(self) -> Size? {
  claim (result is not none) == (@verdict() == :attainable)
  claim if result is some(distance) {
    @route_to_exit() is some(route)
      and route.size == distance
      and is_shortest_to_exit(@graph.level.value, @graph.origin(), route)
  }

  @graph.distances[try @nearest_exit]
}
