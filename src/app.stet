// The state of the editor, and what the seller can do to it. There are no ports here.
import extra/tui { Editor }
import ./ad { Ad }
import ./addition
import ./audience { Audience }
import ./caret { WordReport }
import ./catalog { Catalog, SearchId }
import ./effect { Effect }
import ./lure { first_lure }
import ./results { Results }
import ./rewording { Rewording }

// What has the keyboard in place of the main screen.
pub type Dialog = quit | addition(Text)

pub type Notice = saved | not_saved(Text) | no_word

// The state is copied for each key, so what's large is Frozen.
pub type App {
  pub readonly editor: Editor,
  pub readonly results: Frozen<Results>,
  pub readonly caret_report: Frozen<WordReport?>,
  // The additions that have been shown since the text last changed, by their spelling.
  previews: Map<Text, Frozen<Effect>> = Map(),
  // What the ad's file holds. After a failed save, that could be the old text or the new.
  pub readonly saved_text: Text?,
  pub selected_accident: Size = 0,
  pub selected_suggestion: Size = 0,
  // How far the lists of a rewording's preview are scrolled.
  pub preview_top: Size = 0,
  // This has a dialog of its own, which stays open under the question about quitting.
  pub readonly rewording: Rewording? = none,
  pub dialog: Dialog? = none,
  pub notice: Notice? = none,
}
  // The results are always those of the editor's text and caret.
  claim @results.audience.ad.text == @editor.text()
  claim @caret_report.value == caret.report(@results.audience, @editor.before_cursor.size)
  claim every spelling, shown in @previews {
    addition.is_preview(shown.value, @results.audience, spelling)
  }
  claim if @rewording is some(open) { open.is_current(@results.audience) }
  // Only the outcome of a save changes what's taken to be in the file.
  claim every pub method except [mark_saved, mark_not_saved] { @saved_text == old @saved_text }
  // Whatever she types, undoes or saves, the same searches stay dismissed.
  claim every pub method except [dismiss, bring_back] {
    identical(@results.audience.dismissed, old @results.audience.dismissed)
  }

pub fn App.new(take searches: Catalog, text: Str) -> App {
  claim result.saved_text == text and result.dismissed_count() == 0

  editor = Editor.with_text(text, [])
  live = Audience.new(Frozen.of(searches), Ad.read(editor.text()))
  caret_report = Frozen.of(caret.report(live, editor.before_cursor.size))
  App { editor, results: Frozen.of(Results.new(live)), caret_report, saved_text: text }
}

pub fn App.text(self) -> Text { @editor.text() }

pub fn App.has_unsaved_changes(self) -> Bool { @saved_text != @text() }

pub fn App.dismissed_count(self) -> Size { @results.audience.dismissed.size }

pub fn App.has_changed_field(self) -> Bool {
  @rewording is some(open) and open.field.text() != open.first_text
}

// Applies a key or a paste to a draft that's wrapped at `columns`. Returns false if the event
// isn't one for the editor.
pub fn App.handle_event(edit self, event: tui.Event, columns: Size) -> Bool {
  var is_handled = true
  @change_draft((edit editor) => { is_handled = apply_event(edit editor, event, columns) })
  is_handled
}

fn apply_event(edit editor: Editor, event: tui.Event, columns: Size) -> Bool {
  match event {
    :key(:enter, :plain) => _ = editor.handle_event(:paste("\n"))
    :key(:up, :plain) => _ = editor.move_by_row(false, columns)
    :key(:down, :plain) => _ = editor.move_by_row(true, columns)
    else => return editor.handle_event(event)
  }

  true
}

pub fn App.undo(edit self) {
  @change_draft((edit editor) => { _ = editor.undo() })
}

pub fn App.redo(edit self) {
  @change_draft((edit editor) => { _ = editor.redo() })
}

// A preview takes a pass over the searches, and the view asks for it several times for each key.
pub fn App.preview(edit self, spelling: Str) -> Frozen<Effect> {
  claim addition.is_preview(result.value, @results.audience, spelling)

  if @previews.get(spelling) is some(known) { return known }
  shown = Frozen.of(addition.preview(@results.audience, spelling))
  @previews[spelling] = shown
  shown
}

// Adds a suggestion at the end, as one step for undo.
pub fn App.add(edit self, spelling: Str) {
  // She gets the very text that was previewed.
  claim @text() == addition.added_to((old self).results.audience.ad.text, spelling)

  text = @text()
  @change_draft((edit editor) => {
    editor.end_undo_step()
    _ = editor.replace(text.size, text.size, addition.ending(text, spelling))
    editor.end_undo_step()
  })
}

// Puts the caret after the word that attracts a search by accident, and opens its passage.
pub fn App.reword_lure(edit self, id: SearchId) {
  claim @text() == (old self).text()

  lure = first_lure(@results.audience, id) else panic("an accident has a lure")
  end = @results.audience.ad.words[lure].end
  @change_draft((edit editor) => editor.set_cursor(end))
  @open_rewording(lure)
}

pub fn App.reword_at_caret(edit self) {
  claim @text() == (old self).text()

  match @caret_report.value {
    some(report) => @open_rewording(report.at)
    none => @notice = :no_word
  }
}

fn App.open_rewording(edit self, word_at: Size) {
  @rewording = Rewording.new(@results.audience, word_at)
  @preview_top = 0
}

// Does for the rewording's field what `handle_event`, `undo` and `redo` do for the ad. Enter is
// left for the dialog.
pub fn App.handle_field_event(edit self, event: tui.Event, columns: Size) -> Bool {
  claim @text() == (old self).text()

  edit open = @rewording else return false
  var is_handled = true
  before = open.field.text()
  open.change_field(@results.audience, (edit field) => match event {
    :key(:enter, :plain) => is_handled = false
    :key(:char('z'), :ctrl) => _ = field.undo()
    :key(:char('r'), :ctrl) => _ = field.redo()
    else => is_handled = apply_event(edit field, event, columns)
  })

  // New lists start at their top, where the losses are.
  if open.field.text() != before { @preview_top = 0 }
  is_handled
}

// Puts the field in place of the passage, as one step for undo.
pub fn App.accept_rewording(edit self) {
  // She gets the very text that was previewed.
  claim if (old self).rewording is some(open) { @text() == open.preview.draft.text }

  open = @rewording.take() else return
  (size, text) = (@text().size, open.preview.draft.text[..])

  // The editor would move a passage's end if a stray accent were joined to it, so it gets it all.
  @change_draft((edit editor) => {
    editor.end_undo_step()
    _ = editor.replace(0, size, text)
    editor.set_cursor(open.passage.start + open.field.text().size)
  })
}

pub fn App.drop_rewording(edit self) {
  claim @text() == (old self).text()

  @rewording = none
}

pub fn App.dismiss(edit self, id: SearchId) {
  // The ad, its caret and its undo are as they were, and so is every other search.
  claim identical(@editor, old @editor)
  claim identical(@results.audience.catalog, old @results.audience.catalog)
  claim every other: SearchId {
    @results.audience.dismissed.has(other)
      == (other == id or (old self).results.audience.dismissed.has(other))
  }

  @update((edit _editor, live) => {
    var dismissed = copy live.dismissed.value
    dismissed.add(id)
    live.with_dismissed(dismissed)
  })
}

pub fn App.bring_back(edit self) {
  // Every list comes from the audience, which is now the one that the same ad would start with.
  claim identical(@editor, old @editor)
  claim {
    before = (old self).results.audience
    identical(@results.audience, Audience.new(before.catalog, before.ad))
  }

  @update((edit _editor, live) => live.with_dismissed(Set()))
}

fn App.change_draft(edit self, change: fn(edit Editor)) {
  @update((edit editor, live) => {
    change(edit editor)
    text = editor.text()
    if text == live.ad.text { none } else { live.for_draft(Ad.read(text)) }
  })
}

// Every change to the text, the caret or the dismissed searches goes through here. `change` returns
// the new audience, if there is one. It's a closure because App's claims don't hold between the
// edit and the refresh, so no helper can be called there.
fn App.update(edit self, change: fn(edit Editor, Audience) -> Audience?) {
  if take change(edit @editor, @results.audience) is some(live) {
    @results = Frozen.of(Results.new(live))
    @previews.clear()
    @rewording = none
  }

  @caret_report = Frozen.of(caret.report(@results.audience, @editor.before_cursor.size))
}

pub fn App.mark_saved(edit self) {
  claim @saved_text == old @text()

  @saved_text = @text()
  @notice = :saved
}

pub fn App.mark_not_saved(edit self, take reason: Text) {
  claim @saved_text is none

  @saved_text = none
  @notice = :not_saved(reason)
}
