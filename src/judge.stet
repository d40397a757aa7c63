// Gives a verdict on each region of an atlas, a little at a time. Hope spreads backward from the
// exits and from the regions that were cut short, and those that it never reaches are hopeless.
import ./atlas {
  Atlas, complete_atlas_misses_nothing, leads_into, move_is_charted, passage_arrives,
  passage_is_a_walk,
}
import ./budget { Budget }
import ./dead_ends { hope }
import ./level { Direction, Level }
import ./rules {
  AnyRoute, Position, hope_flows_back, is_at_exit, is_hopeless, is_reachable, leads_to_exit, replay,
  replay_of_two, step,
}
import ./stroll { region_shares_a_fate, regions_join, stroll_is_a_walk }
import ./stroll_search { stroll_to }
import ./survey { Verdict, is_true_of }

// The doorway to take out of a region, and the region that it leads to, which is nearer an exit.
data Signpost { doorway: u32, to: u32 }

spec data Depth { value: Int }

pub type Judge {
  pub readonly atlas: Atlas,
  // There are none until the atlas is finished, and they mean nothing until the judge is.
  pub readonly verdicts: List<Verdict> = [],
  // Each region's points to where its hope came from, so an exit has none.
  signposts: List<Signpost?> = [],
  // How many signposts lie between each attainable region and an exit.
  depths: ProofOnly<List<Depth>> = proof_only([]),
  // The regions whose hope is still to be passed back through their entrances. They're taken in
  // order, so that the signposts lead through as few regions as they can.
  pending: Deque<Size> = Deque(),
}
  claim @verdicts.is_empty() or (@atlas.is_finished() and is_well_founded(@atlas, @verdicts))
  claim every at in @pending { at < @verdicts.size }
  claim every at in 0..@verdicts.size { @pending.has(at) or has_spread(@atlas, @verdicts, at) }
  claim @verdicts.is_empty() or is_signposted(@atlas, @verdicts, @signposts, @depths)

// No region has lost the hope that it began with, or gained any without a reason.
spec fn is_well_founded(atlas: Atlas, verdicts: [Verdict]) -> Bool {
  verdicts.size == atlas.homes.size and every at, verdict in verdicts {
    hope(verdict) >= hope(own_verdict(atlas, at))
      and (if verdict == :unknown { not atlas.cut_short.is_empty() })
      and (if verdict == :attainable { not is_hopeless(atlas.level(), atlas.homes.key_at(at)) })
  }
}

spec fn has_spread(atlas: Atlas, verdicts: [Verdict], to: Int) -> Bool {
  every passage in atlas.entrances[to] { hope(verdicts[passage.from]) >= hope(verdicts[to]) }
}

// From each attainable region, the signposts lead to an exit, and never around in a circle.
spec fn is_signposted(
  atlas: Atlas,
  verdicts: [Verdict],
  signposts: [Signpost?],
  depths: [Depth],
) -> Bool {
  atlas.homes.size == verdicts.size == signposts.size == depths.size
    and every at, verdict in verdicts {
      if verdict == :attainable {
        depths[at].value >= 0 and match signposts[at] {
          none => is_at_exit(atlas.level(), atlas.homes.key_at(at))
          some(signpost) => verdicts.get(signpost.to) == :attainable
            and depths[signpost.to].value < depths[at].value
            and leads_into(
              atlas.plan,
              atlas.homes.key_at(at),
              signpost.doorway,
              atlas.homes.key_at(signpost.to),
            )
        }
      }
    }
}

pub fn Judge.new(take level: Frozen<Level>, budget: Budget) -> Judge {
  claim result.atlas.plan.level == level
    and result.atlas.budget == budget
    and not result.is_finished()

  Judge { atlas: Atlas.new(level, budget) }
}

pub fn Judge.is_finished(self) -> Bool { not @verdicts.is_empty() and @pending.is_empty() }

// Looks at about `effort` doorways.
pub fn Judge.advance(edit self, effort: Size) {
  claim @atlas.plan.level == old @atlas.plan.level and @atlas.budget == old @atlas.budget

  if @verdicts.is_empty() {
    @atlas.advance(effort)
    if not @atlas.is_finished() { return }
    @verdicts = List.filled_by(@atlas.homes.size, at => own_verdict(@atlas, at))
    @signposts = List.filled(@verdicts.size, none)
    @depths = proof_only(@verdicts.map(_ => Depth { value: 0 }))
    for at, verdict in @verdicts {
      invariant every waiting in @pending { waiting < @verdicts.size }
      invariant every earlier in 0..at { @verdicts[earlier] == :hopeless or @pending.has(earlier) }

      if verdict != :hopeless { @pending.push_back(at) }
    }
  }

  var spent = 0
  while spent < effort and not @pending.is_empty() { spent += @spread_next() }
}

// Returns the effort that it took.
fn Judge.spread_next(edit self) -> Int {
  require not @pending.is_empty()

  to = @pending.pop_front() else panic("a region is pending")
  verdict = @verdicts[to]
  for done, passage in @atlas.entrances[to] {
    invariant is_well_founded(@atlas, @verdicts) and @verdicts[to] == verdict
    invariant is_signposted(@atlas, @verdicts, @signposts, @depths)
    invariant every at in @pending { at < @verdicts.size }
    invariant every at in 0..@verdicts.size {
      at == to or @pending.has(at) or has_spread(@atlas, @verdicts, at)
    }

    invariant every earlier in @atlas.entrances[to][..done] {
      hope(@verdicts[earlier.from]) >= hope(verdict)
    }

    if hope(@verdicts[passage.from]) < hope(verdict) {
      proof passage_is_a_walk(@atlas, to, passage)
      proof hope_flows_back(
        @atlas.level(),
        @atlas.homes.key_at(passage.from),
        @atlas.homes.key_at(to),
      )
      @verdicts[passage.from] = verdict
      @signposts[passage.from] = Signpost { doorway: passage.doorway, to: u32(to) }
      @depths =
        proof_only(@depths.with_item_at(passage.from, Depth { value: @depths[to].value + 1 }))
      @pending.push_back(passage.from)
    }
  }

  1 + @atlas.entrances[to].size
}

// The verdict on a region, leaving aside where its passages lead.
fn own_verdict(atlas: Atlas, at: Size) -> Verdict {
  if is_at_exit(atlas.level(), atlas.homes.key_at(at)) { return :attainable }
  if atlas.cut_short.has(at) { :unknown } else { :hopeless }
}

// The verdict on any position that a walk can reach.
pub fn Judge.verdict_on(self, position: Position) -> Verdict {
  require @is_finished()
  claim is_true_of(result, @atlas.level(), position)
  claim if @atlas.is_complete() and is_reachable(@atlas.level(), position) { result != :unknown }

  proof complete_atlas_misses_nothing(@atlas, position)
  at = @atlas.locate(position) else return :unknown
  proof verdict_is_true(self, at, position)
  @verdicts[at]
}

// Follows the signposts, and crosses each region by a shortest stroll. The whole route may not be
// the shortest. Returns none unless the position is attainable.
pub fn Judge.route_to_exit(self, from: Position) -> List<Direction>? {
  require @is_finished()
  claim terminates
  claim if result is some(route) { leads_to_exit(@atlas.level(), from, route) }
  claim if result is none and @atlas.is_complete() and is_reachable(@atlas.level(), from) {
    is_hopeless(@atlas.level(), from)
  }

  level = @atlas.level()
  proof complete_atlas_misses_nothing(@atlas, from)
  var at = try @atlas.locate(from)
  proof verdict_is_true(self, at, from)
  if @verdicts[at] != :attainable { return none }

  var route = List<Direction>(), spot = from.spot
  proof stroll_is_a_walk(level, @atlas.homes.key_at(at), from)
  while @signposts[at] is some(signpost) {
    invariant at < @verdicts.size and @verdicts[at] == :attainable
    invariant @atlas.holds(at, @atlas.homes.key_at(at).at(spot))
    invariant replay(level, from, route) == @atlas.homes.key_at(at).at(spot)
    decreases @depths[at].value

    doorway = @atlas.plan.doorways[signpost.doorway]
    home = @atlas.homes.key_at(at)
    proof regions_join(level, home.at(spot), home, home.at(doorway.from))
    leg = stroll_to(level, home.at(spot), doorway.from)
    proof passage_arrives(@atlas.plan, home, signpost.doorway, @atlas.homes.key_at(signpost.to))
    proof replay_of_two(level, from, route, leg)
    proof replay_of_two(level, from, route + leg, [doorway.move])
    route.append(leg)
    route.push(doorway.move)
    (at, spot) = (signpost.to, doorway.to)
  }

  proof stroll_is_a_walk(level, @atlas.homes.key_at(at), @atlas.homes.key_at(at).at(spot))
  route
}

pub proof fn verdict_is_true(judge: Judge, at: Size, position: Position) {
  require judge.is_finished() and judge.atlas.holds(at, position)
  claim at < judge.verdicts.size and is_true_of(judge.verdicts[at], judge.atlas.level(), position)
  claim if judge.atlas.is_complete() { judge.verdicts[at] != :unknown }

  region_shares_a_fate(judge.atlas.level(), judge.atlas.homes.key_at(at), position)
  if judge.verdicts[at] == :hopeless {
    prove every route: AnyRoute {
      not leads_to_exit(judge.atlas.level(), position, route.moves)
    } by {
      no_way_out(judge, at, position, route.moves)
    }
  }
}

// Once hope has spread, every move from a hopeless region leads to another one.
proof fn no_way_out(judge: Judge, at: Size, from: Position, route: [Direction]) {
  require judge.is_finished() and judge.atlas.holds(at, from) and judge.verdicts[at] == :hopeless
  claim not leads_to_exit(judge.atlas.level(), from, route)
  decreases route.size

  level = judge.atlas.level()
  stroll_is_a_walk(level, judge.atlas.homes.key_at(at), from)
  if route.size > 0 and step(level, from, route[0]) is some(next) {
    move_is_charted(judge.atlas, at, from, route[0])
    prove every to: Size {
      if judge.atlas.holds(to, next) and judge.verdicts[to] == :hopeless {
        not leads_to_exit(level, next, route[1..])
      }
    } by {
      no_way_out(judge, to, next, route[1..])
    }
  }
}
