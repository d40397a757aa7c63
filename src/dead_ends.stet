// Finds the nearest hopeless position in a graph, which may be only partly explored.
import ./graph { Graph, route_is_covered, shorter_routes_end_earlier }
import ./level { Direction, Level }
import ./rules {
  AnyRoute, Position, hopeless_stays_hopeless, is_hopeless, leads_to_dead_end, leads_to_exit, step,
}
import ./survey { Verdict, is_true_of }

pub type DeadEnd =
  | nearest(List<Direction>)
  | nearest_known(List<Direction>)  // A nearer position is unknown, and may be a dead end too.
  | nowhere
  | unknown

pub spec fn DeadEnd.holds_from(self, level: Level, from: Position) -> Bool {
  match self {
    :nearest(route) => leads_to_dead_end(level, from, route) and every other: AnyRoute {
      if other.moves.size < route.size { not leads_to_dead_end(level, from, other.moves) }
    }
    :nearest_known(route) => leads_to_dead_end(level, from, route)
    :nowhere => every route: AnyRoute { not leads_to_dead_end(level, from, route.moves) }
    :unknown => true
  }
}

pub fn find_dead_end(graph: Graph) -> DeadEnd {
  claim result.holds_from(graph.level.value, graph.origin())
  claim if graph.is_exhausted() { result is :nearest(_) | :nowhere }

  verdicts = judge_all(graph)
  target = verdicts.find(:hopeless) else {
    if verdicts.has(:unknown) { return :unknown }
    prove every route: AnyRoute {
      not leads_to_dead_end(graph.level.value, graph.origin(), route.moves)
    } by {
      route_is_covered(graph, 0, route.moves)
    }

    return :nowhere
  }

  if verdicts.find(:unknown) is some(doubt) and graph.distances[doubt] < graph.distances[target] {
    return :nearest_known(graph.route_to(target))
  }

  prove every other: AnyRoute {
    if other.moves.size < graph.distances[target] {
      not leads_to_dead_end(graph.level.value, graph.origin(), other.moves)
    }
  } by {
    shorter_routes_end_earlier(graph, target, other.moves)
  }

  :nearest(graph.route_to(target))
}

pub table hope(verdict: Verdict) -> Int {
  :hopeless   => 0
  :unknown    => 1
  :attainable => 2
}

// Gives a verdict on each position that has been found. Hope spreads backward from the exits and
// from the positions that weren't explored, and those that it never reaches are hopeless.
fn judge_all(graph: Graph) -> List<Verdict> {
  claim is_well_founded(graph, result)
  claim every at, verdict in result {
    is_true_of(verdict, graph.level.value, graph.positions.key_at(at))
  }

  var verdicts = List.filled_by(graph.positions.size, at => own_verdict(graph, at))
  var pending = List.filled_by(verdicts.size, at => at)
  while not pending.is_empty() {
    invariant is_well_founded(graph, verdicts)
    invariant every at in 0..verdicts.size { pending.has(at) or has_spread(graph, verdicts, at) }
    decreases pending.size + hope_to_gain(verdicts)

    to = pending.remove(pending.size - 1)
    verdict = verdicts[to]
    spec work_left = pending.size + hope_to_gain(verdicts)
    for done, link in graph.entrances[to] {
      invariant pending.size + hope_to_gain(verdicts) <= work_left
      invariant is_well_founded(graph, verdicts) and verdicts[to] == verdict
      invariant every at in 0..verdicts.size {
        at == to or pending.has(at) or has_spread(graph, verdicts, at)
      }

      invariant every earlier in graph.entrances[to][..done] {
        hope(verdicts[earlier.from]) >= hope(verdict)
      }

      if hope(verdicts[link.from]) < hope(verdict) {
        proof hopeless_stays_hopeless(
          graph.level.value,
          graph.positions.key_at(link.from),
          link.move,
        )
        verdicts[link.from] = verdict
        pending.push(link.from)
      }
    }
  }

  prove every at in 0..verdicts.size {
    if verdicts[at] == :hopeless { is_hopeless(graph.level.value, graph.positions.key_at(at)) }
  } by {
    prove every route: AnyRoute {
      not leads_to_exit(graph.level.value, graph.positions.key_at(at), route.moves)
    } by {
      no_way_out(graph, verdicts, at, route.moves)
    }
  }

  verdicts
}

// The verdict on a position, leaving aside where its moves lead.
fn own_verdict(graph: Graph, at: Size) -> Verdict {
  if at >= graph.explored { :unknown } else if graph.is_exit(at) { :attainable } else { :hopeless }
}

// No position has lost the hope that it began with, or gained any without a reason.
spec fn is_well_founded(graph: Graph, verdicts: [Verdict]) -> Bool {
  verdicts.size == graph.positions.size and every at, verdict in verdicts {
    hope(verdict) >= hope(own_verdict(graph, at))
      and (if at >= graph.explored { verdict == :unknown })
      and (if verdict == :unknown { not graph.is_exhausted() })
      and (if verdict == :attainable {
        not is_hopeless(graph.level.value, graph.positions.key_at(at))
      })
  }
}

// A position is pending again only when it gains hope, so this limits the spreading.
spec fn hope_to_gain(verdicts: [Verdict]) -> Int {
  verdicts.sum(verdict => hope(:attainable) - hope(verdict))
}

spec fn has_spread(graph: Graph, verdicts: [Verdict], to: Int) -> Bool {
  every link in graph.entrances[to] { hope(verdicts[link.from]) >= hope(verdicts[to]) }
}

// Once hope has spread, every move from a hopeless position leads to another one.
proof fn no_way_out(graph: Graph, verdicts: [Verdict], from: Size, route: [Direction]) {
  require is_well_founded(graph, verdicts)
  require every at in 0..verdicts.size { has_spread(graph, verdicts, at) }
  require from < verdicts.size and verdicts[from] == :hopeless
  claim not leads_to_exit(graph.level.value, graph.positions.key_at(from), route)
  decreases route.size

  if route.size > 0
      and step(graph.level.value, graph.positions.key_at(from), route[0]) is some(next) {
    if graph.positions.position(next) is some(to) { no_way_out(graph, verdicts, to, route[1..]) }
  }
}
