// Opening, changing and canceling an edit on the screen. level_file.stet saves it.
part of app

pub data Draft {
  editor: Editor,
  // The file's text when she began. Anything else in the file is someone else's edit.
  based_on: Text,
}

// The cursor starts where she's standing.
pub fn App.start_editing(edit self) {
  source = @source else {
    @notice = :news("The level can't be edited until its file can be read.")
    return
  }

  cursor = match @stage {
    :walking(walk) => spot_in_source(source, walk.position().spot)
    :no_level(_, _) => Spot { column: 0, row: 0 }
  }

  @draft = Draft { editor: Editor.new(source, cursor), based_on: source }
  @notice = none
}

// `change` returns whether it did anything, and so does this.
pub fn App.change_draft(edit self, change: fn(edit Editor) -> Bool) -> Bool {
  edit draft = @draft else return false
  if not change(edit draft.editor) { return false }
  @notice = none
  true
}

pub fn App.cancel_editing(edit self) {
  draft = @draft else return
  if draft.editor.is_changed() and @notice != :confirm_cancel {
    @notice = :confirm_cancel
  } else {
    @draft = none
    @notice = none
  }
}
