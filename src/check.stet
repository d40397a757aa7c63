// Checks a whole level for traps, and for things that no walk reaches. The work is done a little at
// a time, so that the screen can answer keys meanwhile.
import ./atlas {
  Atlas, Passage, complete_atlas_misses_nothing, covers, move_is_charted, regions_are_reachable,
}
import ./budget { Budget }
import ./judge { Judge, verdict_is_true }
import ./level { Direction, Level, Spot }
import ./routes { Routes, goes_through }
import ./rules {
  Position, ends_by_spoiling, is_hopeless, is_reachable, leads_to_exit, replay, replay_of_two,
  spoils, step,
}
import ./stroll { stroll_is_a_walk }
import ./survey { Verdict, is_true_of }

pub type Finding = trap(Spot, Direction) | unreached(Spot)

pub spec fn Finding.is_real(self, level: Level) -> Bool {
  match self {
    :trap(spot, move) => any before: Position {
      is_reachable(level, before)
        and before.spot.neighbor(move) == spot
        and spoils(level, before, move)
    }
    :unreached(spot) => level.tile(spot) is :key(_) | :door(_) | :switch(_) | :exit
      and every position: Position {
        if is_reachable(level, position) { position.spot != spot }
      }
  }
}

pub fn Finding.spot(self) -> Spot {
  match self {
    :trap(spot, _) | :unreached(spot) => spot
  }
}

pub type Check {
  judge: Judge,
  // There are none until it's finished. The traps come first.
  pub readonly findings: List<Finding> = [],
  // For each trap, a passage that springs it.
  springs: List<Passage> = [],
}
  claim every finding in @findings { finding.is_real(@judge.atlas.level()) }
  claim if @judge.is_finished() and @judge.atlas.is_complete() {
    every finding: Finding {
      if finding.is_real(@judge.atlas.level()) { @findings.has(finding) }
    }
  } else {
    every finding in @findings { finding is :trap(_, _) }
  }
  claim @judge.is_finished() or @findings.is_empty()
  claim @springs.size <= @findings.size and every number, finding in @findings {
    if number < @springs.size {
      is_spring(@judge, @springs[number]) and finding == trap_at(@judge.atlas, @springs[number])
    } else {
      finding is :unreached(_)
    }
  }

spec fn is_spring(judge: Judge, passage: Passage) -> Bool {
  any to in 0..judge.verdicts.size {
    judge.atlas.entrances[to].has(passage)
      and judge.verdicts[to] == :hopeless
      and judge.verdicts[passage.from] == :attainable
  }
}

pub fn Check.new(take level: Frozen<Level>, budget: Budget) -> Check {
  claim result.level() == level.value and result.budget() == budget and not result.is_finished()

  Check { judge: Judge.new(level, budget) }
}

pub fn Check.level(self) -> read Level { @judge.atlas.level() }

pub fn Check.explored(self) -> Size { @judge.atlas.explored }

pub fn Check.is_finished(self) -> Bool { @judge.is_finished() }

// It finished within its budget.
pub fn Check.is_complete(self) -> Bool { @is_finished() and @judge.atlas.is_complete() }

// Only a complete check tells a walk anything.
pub fn if_complete(check: Check?) -> read Check? {
  if check is some(begun) and begun.is_complete() { begun } else { none }
}

pub spec fn is_complete_check(check: Check?) -> Bool {
  check is some(begun) and begun.is_complete()
}

pub spec fn Check.budget(self) -> Budget { @judge.atlas.budget }

// The whole budget is spent, and some region still leads to one that hasn't been explored.
pub spec fn Check.has_run_out(self) -> Bool {
  @is_finished() and @explored() == @budget() and not @judge.atlas.cut_short.is_empty()
}

// Looks at about `effort` doorways.
pub fn Check.advance(edit self, effort: Size) {
  claim @level() == (old self).level() and @explored() <= @budget() == (old self).budget()

  if @is_finished() { return }
  @judge.advance(effort)
  if not @judge.is_finished() { return }

  @springs = find_springs(@judge)
  @findings = @springs.map(passage => trap_at(@judge.atlas, passage))
  prove every finding in @findings { finding.is_real(@judge.atlas.level()) } by {
    if @findings.find(finding) is some(number) { spring_is_real(@judge, @springs[number]) }
  }

  if @judge.atlas.is_complete() {
    prove every finding: Finding {
      if finding is :trap(_, _) and finding.is_real(@judge.atlas.level()) { @findings.has(finding) }
    } by {
      if finding is :trap(spot, move) { trap_has_a_spring(@judge, spot, move) }
    }

    @findings.append(find_unreached(@judge.atlas))
  }
}

// For each doorway in turn, the first passage through it from an attainable region to a hopeless
// one.
fn find_springs(judge: Judge) -> List<Passage> {
  claim every spring in result { is_spring(judge, spring) }
  claim every passage: Passage {
    if is_spring(judge, passage) {
      any spring in result { spring.doorway == passage.doorway }
    }
  }

  var firsts = List<Passage?>.filled(judge.atlas.plan.doorways.size, none)
  for to, verdict in judge.verdicts {
    invariant are_springs(judge, firsts)
    invariant every earlier in 0..to {
      are_noted(judge, firsts, earlier, judge.atlas.entrances[earlier])
    }

    if verdict != :hopeless { continue }
    for done, passage in judge.atlas.entrances[to] {
      invariant are_springs(judge, firsts)
      invariant every earlier in 0..to {
        are_noted(judge, firsts, earlier, judge.atlas.entrances[earlier])
      }

      invariant are_noted(judge, firsts, to, judge.atlas.entrances[to][..done])

      if firsts[passage.doorway] is none and judge.verdicts[passage.from] == :attainable {
        firsts[passage.doorway] = passage
      }
    }
  }

  firsts.filter_map(first => first)
}

fn trap_at(atlas: Atlas, passage: Passage) -> Finding {
  doorway = atlas.plan.doorways[passage.doorway]
  :trap(doorway.to, doorway.move)
}

fn find_unreached(atlas: Atlas) -> List<Finding> {
  proved require atlas.is_complete()
  claim every finding: Finding {
    result.has(finding) == (finding is :unreached(_) and finding.is_real(atlas.level()))
  }

  spots = atlas.level().spots()
  var findings = List<Finding>()
  for done, spot in spots {
    invariant every finding: Finding {
      findings.has(finding)
        == (finding is :unreached(place)
          and spots[..done].has(place)
          and finding.is_real(atlas.level()))
    }

    proof reached_means_reachable(atlas, spot)
    if atlas.level().tile(spot) is :key(_) | :door(_) | :switch(_) | :exit
        and not atlas.is_reached[atlas.plan.room_numbers[spot]] {
      findings.push(:unreached(spot))
    }
  }

  findings
}

// The verdict on any position that a walk can reach.
pub fn Check.verdict_on(self, position: Position) -> Verdict {
  require @is_finished()
  claim is_true_of(result, @level(), position)
  claim if @is_complete() and is_reachable(@level(), position) { result != :unknown }

  @judge.verdict_on(position)
}

pub fn Check.start_verdict(self) -> Verdict {
  require @is_finished()
  claim is_true_of(result, @level(), Position.start(@level()))
  claim if @is_complete() { result != :unknown }

  proof verdict_is_true(@judge, 0, Position.start(@level()))
  @judge.verdicts[0]
}

// It may not be the shortest.
pub fn Check.route_to_exit(self, from: Position) -> List<Direction>? {
  require @is_finished()
  claim if result is some(route) { leads_to_exit(@level(), from, route) }
  claim if result is none and @is_complete() and is_reachable(@level(), from) {
    is_hopeless(@level(), from)
  }

  @judge.route_to_exit(from)
}

// There's a route just if the finding with this number is a trap. It's legal from the start, and
// its last step springs that trap.
pub spec fn Check.is_route_into(self, number: Size, route: List<Direction>?) -> Bool {
  (route is not none) == (@findings.get(number) is some(:trap(_, _)))
    and if route is some(moves) and @findings.get(number) is some(:trap(spot, move)) {
      ends_by_spoiling(@level(), Position.start(@level()), moves)
        and moves.last() == move
        and replay(@level(), Position.start(@level()), moves)?.spot == spot
    }
}

// A route from the start into the finding that has this number, or none unless that's a trap.
pub fn Check.route_into(self, number: Size) -> List<Direction>? {
  claim @is_route_into(number, result)

  spring = try @springs.get(number)
  route = Routes.new(@judge.atlas, [spring]).get(0)
  proof route_springs_its_trap(self, number, route)
  route
}

// The same routes for all the findings, by number. They're far quicker to find together.
pub fn Check.trap_routes(self) -> Routes {
  claim every number: Size {
    if result.get(number) returns route { @is_route_into(number, route) }
  } by {
    if result.get(number) returns route { route_springs_its_trap(self, number, route) }
  }

  Routes.new(@judge.atlas, @springs)
}

spec fn are_springs(judge: Judge, firsts: [Passage?]) -> Bool {
  firsts.size == judge.atlas.plan.doorways.size and every number, first in firsts {
    if first is some(spring) { is_spring(judge, spring) and spring.doorway == number }
  }
}

// Each of these entrances to the region `to` that springs a trap has had its doorway noted.
spec fn are_noted(judge: Judge, firsts: [Passage?], to: Int, entrances: [Passage]) -> Bool {
  every passage in entrances {
    if judge.verdicts.get(to) == :hopeless and judge.verdicts.get(passage.from) == :attainable {
      passage.doorway < firsts.size and firsts[passage.doorway] is not none
    }
  }
}

proof fn spring_is_real(judge: Judge, passage: Passage) {
  require judge.is_finished() and is_spring(judge, passage)
  claim passage.from < judge.atlas.homes.size and passage.doorway < judge.atlas.plan.doorways.size

  spec level = judge.atlas.level()
  spec doorway = judge.atlas.plan.doorways[passage.doorway]
  spec before = judge.atlas.homes.key_at(passage.from).at(doorway.from)
  claim spoils(level, before, doorway.move) and doorway.from.neighbor(doorway.move) == doorway.to
  claim trap_at(judge.atlas, passage).is_real(level)

  regions_are_reachable(judge.atlas, passage.from, before)
  verdict_is_true(judge, passage.from, before)
  prove every to in 0..judge.verdicts.size {
    if judge.atlas.entrances[to].has(passage) and judge.verdicts[to] == :hopeless {
      spoils(level, before, doorway.move)
    }
  } by {
    if step(level, before, doorway.move) is some(after) { verdict_is_true(judge, to, after) }
  }
}

proof fn route_springs_its_trap(check: Check, number: Size, route: List<Direction>?) {
  require (route is not none) == (number < check.springs.size)
  require if route is some(moves) {
    goes_through(check.judge.atlas, check.springs[number], moves)
  }

  claim check.is_route_into(number, route)

  if route is some(moves) and moves.last() is some(last) {
    approach = moves[..moves.size - 1]
    spring_is_real(check.judge, check.springs[number])
    replay_of_two(check.level(), Position.start(check.level()), approach, [last])
  }
}

spec fn has_a_spring(judge: Judge, spot: Spot, move: Direction) -> Bool {
  any passage: Passage {
    is_spring(judge, passage)
      and judge.atlas.plan.doorways.get(passage.doorway) is some(doorway)
      and doorway.to == spot
      and doorway.move == move
  }
}

proof fn trap_has_a_spring(judge: Judge, spot: Spot, move: Direction) {
  require judge.is_finished() and judge.atlas.is_complete()
  claim if Finding.trap(spot, move).is_real(judge.atlas.level()) { has_a_spring(judge, spot, move) }

  level = judge.atlas.level()
  prove every before: Position {
    if is_reachable(level, before)
        and before.spot.neighbor(move) == spot
        and spoils(level, before, move) {
      has_a_spring(judge, spot, move)
    }
  } by {
    complete_atlas_misses_nothing(judge.atlas, before)
    prove every at: Size {
      if judge.atlas.holds(at, before) { has_a_spring(judge, spot, move) }
    } by {
      verdict_is_true(judge, at, before)
      move_is_charted(judge.atlas, at, before, move)
      if step(level, before, move) is some(after) {
        prove every to: Size {
          if judge.atlas.holds(to, after) { judge.verdicts[to] == :hopeless }
        } by {
          verdict_is_true(judge, to, after)
        }
      }
    }
  }
}

proof fn reached_means_reachable(atlas: Atlas, spot: Spot) {
  require atlas.is_complete()
  claim if atlas.plan.room_numbers.get(spot) is some(room) {
    atlas.is_reached[room] == any position: Position {
      is_reachable(atlas.level(), position) and position.spot == spot
    }
  }

  prove every at in 0..atlas.explored {
    if covers(atlas.plan, atlas.homes.key_at(at), spot) {
      is_reachable(atlas.level(), atlas.homes.key_at(at).at(spot))
    }
  } by {
    regions_are_reachable(atlas, at, atlas.homes.key_at(at).at(spot))
  }

  prove every position: Position {
    if is_reachable(atlas.level(), position) and position.spot == spot {
      any at in 0..atlas.explored { covers(atlas.plan, atlas.homes.key_at(at), spot) }
    }
  } by {
    complete_atlas_misses_nothing(atlas, position)
  }
}
