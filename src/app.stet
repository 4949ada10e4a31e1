// The state of the editor, and what the seller can do to it. There are no ports here.
import extra/tui { Editor }

// What has the keyboard in place of the main screen.
pub type Dialog = quit

pub type Notice = saved | not_saved(Text)

pub type App {
  pub readonly editor: Editor,
  saved_text: Text,
  pub dialog: Dialog? = none,
  pub notice: Notice? = none,
}

pub fn App.new(text: Str) -> App { App { editor: Editor.with_text(text, []), saved_text: text } }

pub fn App.text(self) -> Text { @editor.text() }

pub fn App.has_unsaved_changes(self) -> Bool { @text() != @saved_text }

// Applies a key or a paste to a draft that's wrapped at `columns`. Returns false if the event
// isn't one for the editor.
pub fn App.handle_event(edit self, event: tui.Event, columns: Size) -> Bool {
  match event {
    :key(:enter, :plain) => _ = @editor.handle_event(:paste("\n"))
    :key(:up, :plain) => _ = @editor.move_by_row(false, columns)
    :key(:down, :plain) => _ = @editor.move_by_row(true, columns)
    :key(:char('z'), :ctrl) => _ = @editor.undo()
    :key(:char('r'), :ctrl) => _ = @editor.redo()
    else => if not @editor.handle_event(event) { return false }
  }

  @notice = none
  true
}

pub fn App.mark_saved(edit self) {
  @saved_text = @text()
  @notice = :saved
}
