// A walk through one version of a level, with all that has been found out along the way. An edited
// level gets a new Walk, so no verdict can outlive the level that it's about.
import ./budget { Budget }
import ./check { Check, if_complete, is_complete_check }
import ./guide { Goal, Guide, guide_keeps_up, plan }
import ./level { Direction, Level }
import ./outlook { Outlook }
import ./rules {
  Position, hopeless_stays_hopeless, is_hopeless, is_reachable, start_is_reachable, step,
  step_is_a_walk,
}
import ./survey { Survey, Verdict, is_beyond_budget, is_true_of }

// The verdict is none until the position has been judged, which a fast walker may not wait for.
pub data Visit { position: Position, verdict: Verdict? = none }

// A survey of an earlier position on the trail, to find the step that spoiled the level.
type Probe { at: Size, survey: Survey }

pub type Walk {
  pub readonly level: Frozen<Level>,
  pub readonly moves: List<Direction> = [],
  // The start, and then the position after each move.
  pub readonly trail: List<Visit>,
  // These two are about the current position.
  pub readonly outlook: Outlook,
  pub readonly guide: Guide = :off,
  probe: Probe? = none,
  // The check of the whole level. Once it's complete, it gives every verdict on the trail.
  pub readonly check: Check? = none,
}
  claim @trail.size == @moves.size + 1 and @trail[0].position == Position.start(@level.value)
  claim every at, move in @moves {
    step(@level.value, @trail[at].position, move) == @trail[at + 1].position
  }
  claim every visit in @trail { is_true_of(visit.verdict, @level.value, visit.position) }
  claim stays_spoiled(@trail)
  claim every visit in @trail {
    if visit.verdict == :unknown {
      is_beyond_budget(@level.value, visit.position, @outlook.survey.budget)
    }
  }
  claim @outlook.survey.is_about(@level.value, @trail[@moves.size].position)
  claim lamp_agrees_with(@trail[@moves.size].verdict, @outlook.survey)
  claim @guide.holds_from(@level.value, @trail[@moves.size].position)
  claim @guide.agrees_with(@outlook)
  claim if @probe is some(probe) {
    probe.at < @moves.size
      and probe.survey.is_about(@level.value, @trail[probe.at].position)
      and probe.survey.budget == @outlook.survey.budget
      and @trail[probe.at].verdict is none
      and not probe.survey.is_finished()
  }
  claim every visit in @trail { is_reachable(@level.value, visit.position) }
  claim if @check is some(check) { check.level() == @level.value }
  claim if is_complete_check(@check) {
    every visit in @trail { visit.verdict is some(:attainable | :hopeless) }
  }
  // After a complete check, she's never told that the exit is attainable and then refused a route.
  claim if is_complete_check(@check) and @trail[@moves.size].verdict == :attainable {
    @guide != :no_route(:exit)
      and (@outlook.survey.verdict() != :unknown or @outlook.checked_route is not none)
  }

// Once a position is known to be hopeless, no later one is in doubt.
spec fn stays_spoiled(trail: [Visit]) -> Bool {
  every later in 0..trail.size {
    every earlier in 0..later {
      if trail[earlier].verdict == :hopeless { trail[later].verdict == :hopeless }
    }
  }
}

// The lamp shows the survey's verdict, unless it already had a definite one.
spec fn lamp_agrees_with(lamp: Verdict?, survey: Survey) -> Bool {
  lamp == survey.verdict() or lamp is some(:attainable | :hopeless)
}

pub spec fn Walk.is_unjudged(self) -> Bool {
  @trail.all(visit => visit.verdict is none)
    and @outlook.is_blank()
    and @guide is :off
    and @probe is none
    and @check is none
}

pub fn Walk.new(take level: Level, budget: Budget) -> Walk {
  claim result.level.value == level and result.budget() == budget
  claim result.moves.is_empty() and result.is_unjudged()

  start = Position.start(level)
  proof start_is_reachable(level)
  frozen = Frozen.of(level)
  Walk {
    level: frozen,
    trail: [Visit { position: start }],
    outlook: Outlook.new(frozen, start, budget),
  }
}

pub fn Walk.budget(self) -> Budget { @outlook.survey.budget }

pub fn Walk.position(self) -> read Position { @trail[@moves.size].position }

// Returns none while the current position is still being judged.
pub fn Walk.lamp(self) -> Verdict? {
  claim is_true_of(result, @level.value, @position())
  claim if result == :unknown { @outlook.survey.has_run_out() }

  @trail[@moves.size].verdict
}

// Makes a move, unless it's illegal.
pub fn Walk.go(edit self, move: Direction) -> ignorable Bool {
  claim result == (step(@level.value, (old self).position(), move) is not none)
  claim @moves == if result { old @moves + [move] } else { old @moves }
  claim @level == old @level and @budget() == (old self).budget()
  claim if (old self).is_unjudged() { @is_unjudged() }
  claim if old @guide is :leading(goal, route, is_shortest) and route.first() == move {
    result and @guide == :leading(goal, route[1..], is_shortest)
  }

  claim if old @guide is :into_trap(route) {
    if route.first() == move {
      result and @guide == :into_trap(route[1..])
    } else {
      not result or @guide == :off
    }
  }

  position = step(@level.value, @position(), move) else return false
  proof step_is_a_walk(@level.value, @position(), move)
  proof hopeless_stays_hopeless(@level.value, @position(), move)
  proof guide_keeps_up(@guide, @level.value, @position(), move)
  verdict: Verdict? = if @lamp() == :hopeless {
    :hopeless
  } else {
    if_complete(@check)?.verdict_on(position)
  }

  @outlook = @outlook.after(move, position)
  @guide = @guide.after(move)
  @trail.push(Visit { position, verdict })
  @moves.push(move)
  true
}

// Takes back all but the first `steps` moves.
pub fn Walk.go_back_to(edit self, steps: Size) {
  require steps <= @moves.size
  claim @moves == (old @moves)[..steps] and @position() == (old @trail)[steps].position
  claim @level == old @level and @budget() == (old self).budget()
  claim (@lamp() == :hopeless) == ((old @trail)[steps].verdict == :hopeless)

  @survey_from(steps, @budget())
}

// Definite verdicts stand, since they don't depend on the budget.
pub fn Walk.set_budget(edit self, budget: Budget) {
  claim @budget() == budget and @moves == old @moves
  claim every at, visit in old @trail {
    if visit.verdict is some(:attainable | :hopeless) { @trail[at].verdict == visit.verdict }
  }

  @survey_from(@moves.size, budget)
}

fn Walk.survey_from(edit self, steps: Size, budget: Budget) {
  require steps <= @moves.size

  @moves.truncate(steps)
  @trail.truncate(steps + 1)
  if budget != @outlook.survey.budget {
    for edit visit in @trail {
      if visit.verdict == :unknown { visit.verdict = none }
    }
  }

  if @trail[steps].verdict == :unknown { @trail[steps].verdict = none }
  @outlook = Outlook.new(@level, @trail[steps].position, budget)
  @guide = :off
  @probe = none
}

pub fn Walk.lead_to(edit self, goal: Goal) {
  claim @guide.goal() == goal

  @guide = plan(goal, @outlook)
}

// Goes back to the start and offers a route into the finding with this number, if that's a trap.
pub fn Walk.lead_into_trap(edit self, number: Size) -> Bool {
  claim @level == old @level
  claim result == (old @check is some(check) and check.findings.get(number) is some(:trap(_, _)))
  claim if result {
    @moves.is_empty()
      and @guide is :into_trap(route)
      and old @check is some(check)
      and check.route_into(number) == route
  }

  route = (@check else return false).route_into(number) else return false
  @go_back_to(0)
  @guide = :into_trap(route)
  true
}

pub fn Walk.dismiss_guide(edit self) { @guide = :off }

pub fn Walk.has_finished_check(self) -> Bool { @check is some(check) and check.is_finished() }

// Does a little more of the check, and starts it with this budget if there's none.
pub fn Walk.advance_check(edit self, budget: Budget, effort: Size) {
  claim @level == old @level and @moves == old @moves and @budget() == (old self).budget()

  if @has_finished_check() { return }

  var check = @check.take() else Check.new(@level, budget)
  check.advance(effort)
  if check.is_complete() { @settle_by(check) } else { @check = check }
}

// Takes in a check that has just become complete.
fn Walk.settle_by(edit self, take check: Check) {
  require check.is_complete()
  proved require check.level() == @level.value
  claim is_complete_check(@check)

  prove every later in 0..@trail.size {
    every earlier in 0..later {
      if is_hopeless(@level.value, @trail[earlier].position) {
        is_hopeless(@level.value, @trail[later].position)
      }
    }
  } by {
    no_step_restores_hope(self, earlier, later)
  }

  @probe = none
  for at in 0..@trail.size { @trail[at].verdict = check.verdict_on(@trail[at].position) }

  @check = check
  @outlook.advance(effort: 0, lamp: @trail[@moves.size].verdict, check: @check)
  @guide.revise(@outlook)
}

pub fn Walk.discard_incomplete_check(edit self) {
  if if_complete(@check) is none { @check = none }
}

// When the level became impossible to finish. Steps count from 1.
pub type Blame =
  | searching
  | from_the_start
  | step(Size)
  | step_or_earlier(Size)  // The position before this step is unknown.

// Returns none unless some position on the trail is known to be hopeless.
pub fn Walk.blame(self) -> Blame? {
  claim (result is not none) == @trail.any(visit => visit.verdict == :hopeless)
  claim (result is not none) == (@lamp() == :hopeless)
  claim if result == :from_the_start { is_hopeless(@level.value, Position.start(@level.value)) }
  claim if result is some(:step(number) | :step_or_earlier(number)) {
    1 <= number <= @moves.size and is_hopeless(@level.value, @trail[number].position)
  }

  claim if result is some(:step(number)) {
    not is_hopeless(@level.value, @trail[number - 1].position)
  }

  claim if result is some(:step_or_earlier(number)) {
    is_beyond_budget(@level.value, @trail[number - 1].position, @budget())
  }

  claim if is_complete_check(@check) { result is none | some(:from_the_start | :step(_)) }

  first = try @first_hopeless()
  if first == 0 { return :from_the_start }
  before = @trail[first - 1].verdict else return :searching
  if before == :attainable { :step(first) } else { :step_or_earlier(first) }
}

fn Walk.first_hopeless(self) -> Size? { @trail.find_where(visit => visit.verdict == :hopeless) }

// Goes back to just before the step that's to blame, if there is one.
pub fn Walk.rewind(edit self) {
  claim if (old self).blame() is some(:step(number)) {
    @moves == (old @moves)[..number - 1] and not is_hopeless(@level.value, @position())
  }

  // Where it's in doubt, it lands on the last position before any that's known to be hopeless.
  claim if (old self).blame() is some(:step_or_earlier(number)) {
    @moves == (old @moves)[..number - 1] and is_beyond_budget(@level.value, @position(), @budget())
  }

  claim if (old self).blame() is some(:step(_) | :step_or_earlier(_)) {
    @blame() is none
  } else {
    identical(self, old self)
  }

  if @blame() is some(:step(number) | :step_or_earlier(number)) { @go_back_to(number - 1) }
}

pub fn Walk.is_exploring(self) -> Bool {
  claim result
    == (@lamp() is none
      or @outlook.dead_end is none
      or @guide is :planning(_)
      or @blame() == :searching)

  @outlook.dead_end is none or @blame() == :searching
}

// A limit on how many positions may still be explored, if she stays where she is.
pub spec fn Walk.work_left(self) -> Int {
  budget = @budget()
  unjudged = @trail.sum(visit => if visit.verdict is none { budget } else { 0 })
  probed = if @probe is some(probe) { probe.survey.graph.explored } else { 0 }
  budget - @outlook.survey.graph.explored + unjudged - probed
}

// Explores up to `effort` positions, from the current one until that's settled, and then from
// earlier ones if there's a step to blame.
pub fn Walk.explore(edit self, effort: Size) {
  claim @moves == old @moves and @budget() == (old self).budget()

  // A request for a route is answered, and never just dropped.
  claim @guide.goal() == (old @guide).goal()

  // The exploring comes to an end.
  claim terminates
  claim if (old self).is_exploring() and effort > 0 { 0 <= @work_left() < (old self).work_left() }

  if @outlook.dead_end is none {
    @explore_ahead(effort)
  } else if @blame() == :searching {
    @explore_behind(effort)
  }
}

fn Walk.explore_ahead(edit self, effort: Size) {
  require @outlook.dead_end is none

  lamp = @trail[@moves.size].verdict
  @outlook.advance(effort, lamp, @check)
  @trail[@moves.size].verdict = lamp else @outlook.survey.verdict()
  @guide.revise(@outlook)
}

fn Walk.explore_behind(edit self, effort: Size) {
  claim if (old self).blame() == :searching and effort > 0 { @work_left() < (old self).work_left() }

  var probe = @probe.take() else @next_probe() else return
  probe.survey.advance(effort)
  match probe.survey.verdict() {
    some(:hopeless) => @mark_hopeless_from(probe.at)
    some(verdict) => @trail[probe.at].verdict = verdict
    none => @probe = probe
  }
}

// Every later position is one of this one's continuations, so it needs no survey of its own.
fn Walk.mark_hopeless_from(edit self, first: Size) {
  proved require first < @trail.size and is_hopeless(@level.value, @trail[first].position)
  proved require @trail[first].verdict is none and @probe is none
  claim @work_left() <= (old self).work_left() - @budget()

  prove every at in first..@trail.size { is_hopeless(@level.value, @trail[at].position) } by {
    no_step_restores_hope(self, first, at)
  }

  for at in first..@trail.size { @trail[at].verdict = :hopeless }
}

// Halves the run of unjudged positions that comes before the first hopeless one.
fn Walk.next_probe(self) -> Probe? {
  claim if @blame() == :searching { result is not none }
  claim if result is some(probe) { probe.at < @moves.size and @trail[probe.at].verdict is none }

  end = try @first_hopeless()
  start = @trail[..end].find_last_where(visit => visit.verdict is not none).map(at => at + 1) else 0
  if start == end { return none }

  middle = (start + end) / 2
  Probe { at: middle, survey: Survey.new(@level, @trail[middle].position, @budget()) }
}

proof fn no_step_restores_hope(walk: Walk, from: Size, to: Size) {
  require from <= to < walk.trail.size and is_hopeless(walk.level.value, walk.trail[from].position)
  claim is_hopeless(walk.level.value, walk.trail[to].position)
  decreases to - from

  if from < to {
    hopeless_stays_hopeless(walk.level.value, walk.trail[from].position, walk.moves[from])
    no_step_restores_hope(walk, from + 1, to)
  }
}
