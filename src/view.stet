// What the screen shows, and what each key does.
import io
import extra/term_ui as ui
import extra/tui { Style }
import ./app { App }

// This runs several times for each key, so the state may change only inside a handler.
pub fn show(edit app: App, ad_path: Path) {
  ad_panel(edit app)
  status_line(app)

  if ui.is_pressed(:char('s'), mods: :ctrl, help: "save") { save(edit app, ad_path) }
  if ui.is_pressed(:char('q'), mods: :ctrl, help: "quit")
      or ui.is_pressed(:char('c'), mods: :ctrl) {
    if app.has_unsaved_changes() { app.dialog = :quit } else { ui.quit() }
  }

  if app.dialog is some(:quit) { quit_dialog(edit app, ad_path) }
}

fn ad_panel(edit app: App) {
  title = if app.has_unsaved_changes() { "Your ad (not saved)" } else { "Your ad" }
  ui.panel(title, width: :fill, height: :fill, () => {
    ui.control("ad", height: :fill, has_focus => ui.with_size((columns, _) => {
      ui.on_event(event => app.handle_event(event, columns))
      ui.canvas((edit frame) => {
        (rows, caret) = app.editor.visible_rows(frame.columns, frame.rows)
        for index, row in rows { frame.put_row(0, index, row) }
        if has_focus { frame.cursor = caret }
      })
    }))
  })
}

fn status_line(app: App) {
  match app.notice {
    none => ui.key_help()
    some(:saved) => ui.label("Saved.", style: Style { color: :green })
    some(:not_saved(reason)) => ui.label("Not saved: {reason}", style: Style { color: :red })
  }
}

fn save(edit app: App, ad_path: Path) {
  io.save(ad_path, app.text()) catch e {
    app.notice = :not_saved("{e}")
    return
  }

  app.mark_saved()
}

fn quit_dialog(edit app: App, ad_path: Path) {
  ui.dialog("quit", "Save your changes before you quit?", width: :fixed(60), () => {
    if ui.is_pressed(:char('y'), help: "save and quit") {
      app.dialog = none
      save(edit app, ad_path)
      if not app.has_unsaved_changes() { ui.quit() }
    }

    if ui.is_pressed(:char('n'), help: "discard them") { ui.quit() }
    if ui.is_pressed(:escape, help: "keep editing") { app.dialog = none }

    // A second Ctrl-C would otherwise end the program without an answer.
    _ = ui.is_pressed(:char('c'), mods: :ctrl)
    ui.key_help()
  })
}
