// Opening and closing the list of the check's findings, and choosing among them.
part of app

pub fn App.findings(self) -> [Finding] {
  if @stage is :walking(walk) and walk.check is some(check) { check.findings } else { [] }
}

// A list that's open is out of sight while there's no level.
pub fn App.shows_list(self) -> Bool { @is_list_open and @stage is :walking(_) }

pub fn App.open_list(edit self) {
  if @stage is not :walking(_) { return }
  @is_list_open = true
  @notice = none
  @explore()
}

// This stops a check that's still working. One that has finished keeps its findings.
pub fn App.close_list(edit self) {
  if edit @stage is :walking(walk) and not walk.has_finished_check() {
    walk.discard_incomplete_check()
  }

  @is_list_open = false
  @notice = none
}

pub fn App.select(edit self, number: Size) {
  if number == @selected or number >= @findings().size { return }
  @selected = number
  @notice = none
}

pub fn App.lead_into_selected(edit self) {
  if edit @stage is :walking(walk) and walk.lead_into_trap(@selected) {
    @close_list()
    @explore()
  } else if not @findings().is_empty() {
    @notice = :news("No walk reaches it, so there's no route.")
  }
}
