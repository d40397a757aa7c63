// The state of the interface, and what the designer can do to it. There are no ports here.
part check_list, draft

import ./budget { Adjustment, Budget, BudgetKind }
import ./check { Finding }
import ./editor { Editor }
import ./level { Spot, spot_in_source }
import ./notice { Notice }
import ./stage { Bookmark, Stage, level_in }
import ./walk_action { WalkAction }
import ./wording

pub type App {
  pub readonly file_name: Text,
  // The level's text as it was last read, or none if the file couldn't be read.
  pub readonly source: Text? = none,
  pub readonly stage: Stage,
  // A reply to the last key or edit, which the next key clears.
  pub notice: Notice? = none,
  pub draft: Draft? = none,
  pub shows_help: Bool = false,
  // The check belongs to the walk, so an edit discards it. Its budget and its list stay.
  pub readonly check_budget: Budget,
  pub readonly is_list_open: Bool = false,
  pub readonly selected: Size = 0,
}
  // A Walk's verdicts are true of its own level, so this makes them true of the latest text.
  claim if @stage is :walking(walk) { @source is some(text) and level_in(text) == walk.level.value }
  claim if @source is some(text) and level_in(text) is not none { @stage is :walking(_) }
  // Only the command line can set a budget above these, so a held key can't use up the memory.
  claim every pub method {
    @stage.budget() <= max((old @stage).budget(), 12_800_000)
      and @check_budget <= max(old @check_budget, 8_000_000)
  }

pub fn App.new(file_name: Str, source: Str, budget: Budget, check_budget: Budget) -> App {
  claim result.source == source and result.stage.resumes(Bookmark { moves: [], budget })

  App { file_name, source, stage: Stage.new(source, Bookmark { moves: [], budget }), check_budget }
}

// Takes in the level's latest text. Any change to it discards every verdict and route.
pub fn App.load(edit self, source: Str) {
  claim @source == source
  claim if old @source != source and @stage is :walking(walk) { walk.is_unjudged() }
  claim if old @source == source { identical(self, old self) }
  claim @stage.resumes((old @stage).bookmark())
  claim @check_budget == old @check_budget and @is_list_open == old @is_list_open

  if @source == source { return }
  bookmark = @stage.bookmark()
  @source = source
  @stage = Stage.new(source, bookmark)
  @selected = 0
  @notice = if @stage is :walking(walk) {
    :news(wording.reloaded(walk.moves.size, bookmark.moves.size))
  } else {
    none
  }
}

// The file may hold anything by now, so the verdicts go.
pub fn App.lose_file(edit self, problem: Str) {
  claim @stage is :no_level(_, _) and @stage.resumes((old @stage).bookmark())
  claim @check_budget == old @check_budget and @is_list_open == old @is_list_open

  if @source is not none { @notice = none }
  @stage = :no_level(problem, @stage.bookmark())
  @source = none
}

pub fn App.is_exploring(self) -> Bool {
  @stage is :walking(walk)
    and (walk.is_exploring() or (@is_list_open and not walk.has_finished_check()))
}

// How many positions are explored between looks at the keyboard. This takes a few milliseconds.
const effort = 10_000

// How many doorways the check looks at meanwhile, which takes about as long.
const check_effort = 1_000_000

// An open list keeps the check going, and starts one if there's none.
pub fn App.explore(edit self) {
  if edit @stage is :walking(walk) {
    if @is_list_open { walk.advance_check(@check_budget, check_effort) }
    walk.explore(effort)
  }
}

pub fn App.perform(edit self, action: WalkAction) {
  if edit @stage is :walking(walk) {
    @notice = action.perform(edit walk).map(text => Notice.news(text))
  }

  // A small level's lamp changes in the same frame as the step.
  @explore()
}

// Neither budget is on show while there's no level, so this then does nothing.
pub fn App.adjust_budget(edit self, kind: BudgetKind, adjustment: Adjustment) {
  spec before = (old self).budget(kind)
  spec limit = if kind == :walking { 12_800_000 } else { 8_000_000 }
  claim if adjustment == :halve {
    @budget(kind) <= before
  } else if old @stage is :walking(_) and 2 * before <= limit {
    @budget(kind) == 2 * before
  } else {
    identical(@stage, old @stage) and @check_budget == old @check_budget
  }

  claim every other: BudgetKind { other == kind or @budget(other) == (old self).budget(other) }

  :walking(walk) = edit @stage else return
  current = if kind == :walking { walk.budget() } else { @check_budget }
  budget = kind.adjusted(current, adjustment) else {
    @notice = :news(wording.budget_limit(kind))
    return
  }

  match kind {
    :walking => walk.set_budget(budget)
    :check => {
      walk.discard_incomplete_check()
      if @findings().is_empty() { @selected = 0 }
      @check_budget = budget
    }
  }

  @notice = none
  @explore()
}

spec fn App.budget(self, kind: BudgetKind) -> Budget {
  match kind {
    :walking => @stage.budget()
    :check => @check_budget
  }
}
