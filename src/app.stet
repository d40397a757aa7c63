// The state of the interface, and what the designer can do to it. There are no ports here.
import ./level { Direction, Level }
import ./rules { obstacle }
import ./survey { Budget }
import ./walk { Walk }
import ./wording

pub data App {
  file_name: Text,
  walk: Walk,
  // A reply to the last key, which the next key clears.
  notice: Text = "",
}

pub fn App.new(file_name: Str, source: Str, budget: Budget) -> App {
  App { file_name, walk: Walk.new(Level.parse(source), budget) }
}

pub fn App.go(edit self, move: Direction) {
  if obstacle(@walk.level.value, @walk.position(), move) is some(reason) {
    @notice = wording.obstacle(reason)
  } else {
    @walk.go(move)
  }
}

pub fn App.follow_guide(edit self) {
  if @walk.guide.route().first() is some(move) { @go(move) }
}

pub fn App.undo(edit self) {
  if @walk.moves.size > 0 { @walk.go_back_to(@walk.moves.size - 1) }
}

pub fn App.rewind(edit self) {
  @notice = wording.rewind(@walk)
  @walk.rewind()
}

pub fn App.double_budget(edit self) {
  match @walk.survey.budget.checked_mul(2) {
    some(doubled) => @walk.set_budget(doubled)
    none => @notice = "The budget can't be any larger."
  }
}

pub fn App.halve_budget(edit self) { @walk.set_budget(@walk.survey.budget.ceil_div(2)) }
