// All that's known of the way ahead from one position, within the walking budget or from the check.
import ./budget { Budget }
import ./check { Check, if_complete, is_complete_check }
import ./dead_ends { DeadEnd, find_dead_end }
import ./level { Direction, Level }
import ./rules { Position, is_hopeless, is_reachable, leads_to_exit, step }
import ./survey { Survey, Verdict, is_true_of }

pub type Outlook {
  pub readonly survey: Survey,
  // It's none until the survey has finished.
  pub readonly dead_end: DeadEnd? = none,
  // A complete check's route to an exit, for when the survey runs out without finding one. It's
  // slow to work out on a large map, so it's kept for as long as she follows it.
  pub readonly checked_route: List<Direction>? = none,
}
  claim (@dead_end is not none) == @survey.is_finished()
  claim if @dead_end is some(:unknown | :nearest_known(_)) { @survey.has_run_out() }
  claim if @dead_end is some(found) {
    found.holds_from(@survey.graph.level.value, @survey.graph.origin())
  }
  claim if @checked_route is some(route) {
    leads_to_exit(@survey.graph.level.value, @survey.graph.origin(), route)
  }

pub spec fn Outlook.level(self) -> Level { @survey.graph.level.value }

pub spec fn Outlook.position(self) -> Position { @survey.graph.origin() }

pub spec fn Outlook.is_blank(self) -> Bool {
  @survey.graph.explored == 0 and @dead_end is none and @checked_route is none
}

pub fn Outlook.new(take level: Frozen<Level>, take position: Position, budget: Budget) -> Outlook {
  claim result.survey.is_about(level.value, position) and result.survey.budget == budget
  claim result.is_blank()

  Outlook { survey: Survey.new(level, position, budget) }
}

// The outlook from `to`, where this move leads.
pub fn Outlook.after(self, move: Direction, take to: Position) -> Outlook {
  proved require step(@level(), @position(), move) == to
  claim result.survey.is_about(@level(), to) and result.survey.budget == @survey.budget

  Outlook {
    survey: Survey.new(@survey.graph.level, to, @survey.budget),
    checked_route: if @checked_route is some(route) and route.first() == move {
      copy route[1..]
    } else {
      none
    },
  }
}

// Explores up to `effort` more positions, and then works out all that follows from the survey, the
// lamp and the check. The lamp may know more than the survey, from an earlier step, a larger budget
// or the check.
pub fn Outlook.advance(edit self, effort: Size, lamp: Verdict?, check: Check?) {
  proved require is_true_of(lamp, @level(), @position())
  proved require is_reachable(@level(), @position())
  proved require if check is some(begun) { begun.level() == @level() }
  claim if is_complete_check(check) and @survey.verdict() == :unknown and @checked_route is none {
    is_hopeless(@level(), @position())
  }

  @survey.advance(effort)
  if not @survey.is_finished() { return }

  if lamp == :hopeless or @survey.verdict() == :hopeless {
    @dead_end = :nearest([])
  } else if @dead_end is none {
    @dead_end = find_dead_end(@survey.graph)
  }

  if @survey.verdict() == :unknown
      and @checked_route is none
      and if_complete(check) is some(complete) {
    origin = @survey.graph.positions.key_at(0)
    @checked_route = complete.route_to_exit(origin)
  }
}
