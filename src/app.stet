// The state of the interface, and what the designer can do to it. There are no ports here.
import ./budget { Adjustment, Budget, BudgetKind }
import ./check { Finding }
import ./editor { Editor }
import ./guide { Goal }
import ./level { Direction, Level, Spot, spot_in_source }
import ./rules { obstacle, step }
import ./walk { Walk }
import ./wording

// All that's kept of a walk when the level changes. It has no room for a verdict or a route.
pub data Bookmark { moves: List<Direction>, budget: Budget }

pub type Stage = walking(Walk) | no_level(problem: Text, Bookmark)

// It has the bookmark's budget, and its moves up to the first that isn't legal any more. While
// there's no level, it keeps them all.
pub spec fn Stage.resumes(self, bookmark: Bookmark) -> Bool {
  match self {
    :walking(walk) => walk.survey.budget == bookmark.budget
      and walk.moves.is_prefix_of(bookmark.moves)
      and if bookmark.moves.get(walk.moves.size) is some(next) {
        step(walk.level.value, walk.position(), next) is none
      }
    :no_level(_, kept) => kept == bookmark
  }
}

spec fn Stage.budget(self) -> Budget {
  match self {
    :walking(walk) => walk.survey.budget
    :no_level(_, bookmark) => bookmark.budget
  }
}

pub data Draft {
  editor: Editor,
  // The file's text when she began. Anything else in the file is someone else's edit.
  based_on: Text,
}

// A question is a notice, so it can be answered only until another takes its place on the screen.
pub type Notice =
  | news(Text)
  | confirm_cancel
  // It's about these very bytes, or a missing file. Any further change to the file withdraws it.
  | confirm_replace(contents: List<u8>?)

pub fn Notice.message(self) -> Str {
  match self {
    :news(text) => text
    :confirm_cancel => "Press Esc again to throw away your changes, or Ctrl-S to save them."
    :confirm_replace(_) =>
      "The file has changed since you began editing. Press Ctrl-R to replace it."
  }
}

pub type App {
  pub readonly file_name: Text,
  // The level's text as it was last read, or none if the file couldn't be read.
  pub readonly source: Text? = none,
  pub readonly stage: Stage,
  // A reply to the last key or edit, which the next key clears.
  pub notice: Notice? = none,
  pub draft: Draft? = none,
  pub shows_help: Bool = false,
  // The check belongs to the walk, so an edit discards it. Its budget and its list stay.
  pub readonly check_budget: Budget,
  pub readonly is_list_open: Bool = false,
  pub readonly selected: Size = 0,
}
  // A Walk's verdicts are true of its own level, so this makes them true of the latest text.
  claim if @stage is :walking(walk) { @source is some(text) and level_in(text) == walk.level.value }
  claim if @source is some(text) and level_in(text) is not none { @stage is :walking(_) }
  // Only the command line can set a budget above these, so a held key can't use up the memory.
  claim every pub method {
    @stage.budget() <= max((old @stage).budget(), 12_800_000)
      and @check_budget <= max(old @check_budget, 8_000_000)
  }

fn level_in(text: Str) -> Level? {
  Level.parse(text) catch _ { none }
}

pub fn App.new(file_name: Str, source: Str, budget: Budget, check_budget: Budget) -> App {
  claim result.source == source and result.stage.resumes(Bookmark { moves: [], budget })

  App { file_name, source, stage: Stage.new(source, Bookmark { moves: [], budget }), check_budget }
}

// Retraces the bookmark's moves for as long as they're legal in this level.
fn Stage.new(source: Str, bookmark: Bookmark) -> Stage {
  claim (result is :walking(_)) == (level_in(source) is not none)
  claim if result is :walking(walk) { level_in(source) == walk.level.value and walk.is_unjudged() }
  claim result.resumes(bookmark)

  level = Level.parse(source) catch mistake { return :no_level(mistake.message(), bookmark) }
  var walk = Walk.new(level, bookmark.budget)
  for done, move in bookmark.moves {
    invariant walk.moves == bookmark.moves[..done]

    if not walk.go(move) { break }
  }

  :walking(walk)
}

fn Stage.bookmark(self) -> Bookmark {
  claim @resumes(result) and if self is :walking(walk) { result.moves == walk.moves }

  match self {
    :walking(walk) => Bookmark { moves: copy walk.moves, budget: walk.survey.budget }
    :no_level(_, bookmark) => bookmark
  }
}

// Takes in the level's latest text. Any change to it discards every verdict and route.
pub fn App.load(edit self, source: Str) {
  claim @source == source
  claim if old @source != source and @stage is :walking(walk) { walk.is_unjudged() }
  claim if old @source == source { identical(self, old self) }
  claim @stage.resumes((old @stage).bookmark())
  claim @check_budget == old @check_budget and @is_list_open == old @is_list_open

  if @source == source { return }
  bookmark = @stage.bookmark()
  @source = source
  @stage = Stage.new(source, bookmark)
  @selected = 0
  @notice = if @stage is :walking(walk) {
    :news(wording.reloaded(walk.moves.size, bookmark.moves.size))
  } else {
    none
  }
}

// The file may hold anything by now, so the verdicts go.
pub fn App.lose_file(edit self, problem: Str) {
  claim @stage is :no_level(_, _) and @stage.resumes((old @stage).bookmark())
  claim @check_budget == old @check_budget and @is_list_open == old @is_list_open

  if @source is not none { @notice = none }
  @stage = :no_level(problem, @stage.bookmark())
  @source = none
}

// The cursor starts where she's standing.
pub fn App.start_editing(edit self) {
  source = @source else {
    @notice = :news("The level can't be edited until its file can be read.")
    return
  }

  cursor = match @stage {
    :walking(walk) => spot_in_source(source, walk.position().spot)
    :no_level(_, _) => Spot { column: 0, row: 0 }
  }

  @draft = Draft { editor: Editor.new(source, cursor), based_on: source }
  @notice = none
}

// `change` returns whether it did anything, and so does this.
pub fn App.change_draft(edit self, change: fn(edit Editor) -> Bool) -> Bool {
  edit draft = @draft else return false
  if not change(edit draft.editor) { return false }
  @notice = none
  true
}

pub fn App.cancel_editing(edit self) {
  draft = @draft else return
  if draft.editor.is_changed() and @notice != :confirm_cancel {
    @notice = :confirm_cancel
  } else {
    @draft = none
    @notice = none
  }
}

pub fn App.is_exploring(self) -> Bool {
  @stage is :walking(walk)
    and (walk.is_exploring() or (@is_list_open and not walk.has_finished_check()))
}

// How many positions are explored between looks at the keyboard. This takes a few milliseconds.
const effort = 10_000

// How many doorways the check looks at meanwhile, which takes about as long.
const check_effort = 1_000_000

// An open list keeps the check going, and starts one if there's none.
pub fn App.explore(edit self) {
  if edit @stage is :walking(walk) {
    if @is_list_open { walk.advance_check(@check_budget, check_effort) }
    walk.explore(effort)
  }
}

pub fn App.findings(self) -> [Finding] {
  if @stage is :walking(walk) and walk.check is some(check) { check.findings } else { [] }
}

// A list that's open is out of sight while there's no level.
pub fn App.shows_list(self) -> Bool { @is_list_open and @stage is :walking(_) }

pub fn App.open_list(edit self) {
  if @stage is not :walking(_) { return }
  @is_list_open = true
  @notice = none
  @explore()
}

// This stops a check that's still working. One that has finished keeps its findings.
pub fn App.close_list(edit self) {
  if edit @stage is :walking(walk) and not walk.has_finished_check() {
    walk.discard_incomplete_check()
  }

  @is_list_open = false
  @notice = none
}

pub fn App.select(edit self, number: Size) {
  if number == @selected or number >= @findings().size { return }
  @selected = number
  @notice = none
}

pub fn App.lead_into_selected(edit self) {
  if edit @stage is :walking(walk) and walk.lead_into_trap(@selected) {
    @close_list()
    @explore()
  } else if not @findings().is_empty() {
    @notice = :news("No walk reaches it, so there's no route.")
  }
}

// Neither budget is on show while there's no level, so this then does nothing.
pub fn App.adjust_budget(edit self, kind: BudgetKind, adjustment: Adjustment) {
  spec before = (old self).budget(kind)
  spec limit = if kind == :walking { 12_800_000 } else { 8_000_000 }
  claim if adjustment == :halve {
    @budget(kind) <= before
  } else if old @stage is :walking(_) and 2 * before <= limit {
    @budget(kind) == 2 * before
  } else {
    identical(@stage, old @stage) and @check_budget == old @check_budget
  }

  claim every other: BudgetKind { other == kind or @budget(other) == (old self).budget(other) }

  :walking(walk) = edit @stage else return
  current = if kind == :walking { walk.survey.budget } else { @check_budget }
  budget = kind.adjusted(current, adjustment) else {
    @notice = :news(wording.budget_limit(kind))
    return
  }

  match kind {
    :walking => walk.set_budget(budget)
    :check => {
      walk.discard_incomplete_check()
      if @findings().is_empty() { @selected = 0 }
      @check_budget = budget
    }
  }

  @notice = none
  @explore()
}

spec fn App.budget(self, kind: BudgetKind) -> Budget {
  match kind {
    :walking => @stage.budget()
    :check => @check_budget
  }
}

pub type Command =
  | go(Direction)
  | undo
  | rewind
  | restart
  | lead_to(Goal)
  | follow_guide
  | dismiss_guide

pub fn App.obey(edit self, command: Command) {
  if edit @stage is :walking(walk) {
    @notice = obey(edit walk, command).map(text => Notice.news(text))
  }

  // A small level's lamp changes in the same frame as the step.
  @explore()
}

// Returns a notice, if there's something to say.
fn obey(edit walk: Walk, command: Command) -> Text? {
  claim walk.level == old walk.level and walk.survey.budget == old walk.survey.budget

  // A route is followed key for key, and what's left of it stays on show.
  claim if command is :follow_guide and (old walk.guide).route().first() is some(move) {
    walk.moves == old walk.moves + [move] and walk.guide.route() == (old walk.guide).route()[1..]
  }

  match command {
    :go(move) => {
      if obstacle(walk.level.value, walk.position(), move) is some(reason) {
        return wording.obstacle(reason)
      }

      walk.go(move)
    }
    :undo => if walk.moves.size > 0 { walk.go_back_to(walk.moves.size - 1) }
    :rewind => {
      notice = wording.rewind(walk)
      walk.rewind()
      return notice
    }
    :restart => walk.go_back_to(0)
    :lead_to(goal) => walk.lead_to(goal)
    :follow_guide => if walk.guide.route().first() is some(move) { walk.go(move) }
    :dismiss_guide => walk.dismiss_guide()
  }

  none
}
