// What the screen shows, and what each key does.
import io
import extra/term_ui as ui
import extra/tui
import ./app { App }
import ./audience { Audience }
import ./catalog { Group }
import ./price
import ./rows { Section }

// This runs several times for each key, so the state may change only inside a handler.
pub fn show(edit app: App, ad_path: Path) {
  // A notice stays until the next key.
  ui.intercept_keys(_ => {
    app.notice = none
    false
  })

  ui.row(height: :weighted(5), () => {
    ad_panel(edit app)
    word_panel(app)
  })

  ui.row(height: :weighted(3), () => {
    search_panel("Found", app.results.audience, app.results.found)
    search_panel("By accident", app.results.audience, app.results.misled)
  })

  ui.row(height: :weighted(3), () => {
    search_panel("One term short", app.results.audience, app.results.near)
  })

  status_line(app)

  if ui.is_pressed(:char('s'), mods: :ctrl, help: "save") { save(edit app, ad_path) }
  if ui.is_pressed(:escape) { ui.focus("ad") }
  if ui.is_pressed(:char('q'), mods: :ctrl, help: "quit")
      or ui.is_pressed(:char('c'), mods: :ctrl) {
    if app.has_unsaved_changes() { app.dialog = :quit } else { ui.quit() }
  }

  if app.dialog is some(:quit) { quit_dialog(edit app, ad_path) }
}

fn ad_panel(edit app: App) {
  asking = app.results.audience.ad.price.map(asked => price.describe(asked.amount)) else "no price"
  title = "Your ad, {asking}{if app.has_unsaved_changes() { " (not saved)" } else { "" }}"
  ui.panel(title, width: :fill, height: :fill, () => {
    ui.control("ad", height: :fill, has_focus => ui.with_size((columns, _) => {
      ui.on_event(event => app.handle_event(event, columns))
      ui.canvas((edit frame) => {
        (lines, caret) = app.editor.visible_rows(frame.columns, frame.rows)
        for row, line in lines { frame.put_row(0, row, line) }
        if has_focus { frame.cursor = caret }
      })
    }))
  })
}

fn word_panel(app: App) {
  live = app.results.audience
  report = app.word.value else return ui.panel("At the caret", width: :fill, height: :fill, () => {
    ui.text("Put the caret on a word to see which searches depend on it.", style: rows.muted)
  })

  word = live.ad.words[report.at]
  sections = [
    Section { name: "Depend on it", style: rows.good, group: report.if_deleted.lost },
    Section { name: "Kept away by it", style: rows.caution, group: report.if_deleted.gained },
    Section {
      name: "Spared by it",
      style: rows.muted,
      group: report.if_deleted.gained_by_accident,
    },
    Section { name: "Said elsewhere too", style: rows.muted, group: report.said_elsewhere },
  ]
  ui.panel(
    "At the caret: {live.ad.text[word.start..word.end]}",
    width: :fill,
    height: :fill,
    () => {
      if sections.all(section => section.group.ids.is_empty()) {
        ui.text("No search depends on this word.", style: rows.muted)
      } else {
        rows.section_list("word", live, sections)
      }
    },
  )
}

fn search_panel(name: Str, live: Audience, group: Group) {
  ui.panel(rows.title(name, group), width: :fill, height: :fill, () => {
    ui.scroll_list(name, group.ids.size, at => rows.search_row(live, group.ids[at]))
  })
}

fn status_line(app: App) {
  match app.notice {
    none => ui.key_help()
    some(:saved) => ui.label("Saved.", style: rows.good)
    some(:not_saved(reason)) => ui.label("Not saved: {reason}", style: rows.bad)
  }
}

fn save(edit app: App, ad_path: Path) {
  io.save(ad_path, app.text()) catch e {
    app.notice = :not_saved("{e}")
    return
  }

  app.mark_saved()
}

fn quit_dialog(edit app: App, ad_path: Path) {
  ui.dialog("quit", "Save your changes before you quit?", width: :fixed(60), () => {
    if ui.is_pressed(:char('y'), help: "save and quit") {
      app.dialog = none
      save(edit app, ad_path)
      if not app.has_unsaved_changes() { ui.quit() }
    }

    if ui.is_pressed(:char('n'), help: "discard them") { ui.quit() }
    if ui.is_pressed(:escape, help: "keep editing") { app.dialog = none }

    // A second Ctrl-C would otherwise end the program without an answer.
    _ = ui.is_pressed(:char('c'), mods: :ctrl)
    ui.key_help()
  })
}
