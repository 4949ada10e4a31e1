// What the screen shows, and what each key does.
import io
import extra/term_ui as ui
import extra/tui
import ./ad { Ad }
import ./app { App }
import ./audience { Audience }
import ./catalog { Group }
import ./outcome { Outcome }
import ./price
import ./results { Results }
import ./rewording { Rewording }
import ./rows { Section }
import ./wording { suggest_wording }
import ./words { Word }

// This runs several times for each key, so what she sees may change only inside a handler.
pub fn show(edit app: App, ad_path: Path) {
  // The ad counts as saved only once that very text has been written.
  claim before App.mark_saved(saved) {
    last io.save(_, written, _) returned _ and written == saved.text()
  }

  // It quits only with the text saved, or when she has chosen to discard it.
  claim never uses ui.quit except [quit_if_saved, discard_button]

  ui.intercept_keys(event => {
    app.notice = none

    // Left alone, Ctrl-C would end the program without asking, even in a dialog.
    if event is not :key(:char('c'), :ctrl) { return false }
    ask_to_quit(edit app)
    true
  })

  ui.row(height: :weighted(5), () => {
    ad_panel(edit app)
    caret_panel(app)
  })

  ui.row(height: :weighted(3), () => {
    search_panel("Found", app.results.audience, app.results.found)
    accidents_panel(edit app)
  })

  ui.row(height: :weighted(3), () => {
    search_panel("One term short", app.results.audience, app.results.near)
    additions_panel(edit app)
  })

  if app.dismissed_count() > 0 {
    searches = app.dismissed_count().with_noun("search", "searches")
    ui.label("{searches} dismissed. Ctrl-G brings all back.", style: rows.caution, align: :center)
    if ui.is_pressed(:char('g'), mods: :ctrl) { app.bring_back() }
  }

  status_line(app)

  if ui.is_pressed(:char('s'), mods: :ctrl, help: "save") { save(edit app, ad_path) }
  if ui.is_pressed(:char('z'), mods: :ctrl, help: "undo") { app.undo() }
  if ui.is_pressed(:char('r'), mods: :ctrl) { app.redo() }
  if not ui.has_focus("ad") and ui.is_pressed(:escape, help: "ad") { ui.focus("ad") }
  if ui.is_pressed(:char('q'), mods: :ctrl, help: "quit") { ask_to_quit(edit app) }

  if app.rewording is some(open) { rewording_dialog(edit app, open) }
  match app.dialog {
    none => {}
    some(:quit) => quit_dialog(edit app, ad_path)
    some(:addition(spelling)) => addition_dialog(edit app, spelling)
  }
}

fn ad_panel(edit app: App) {
  asking = price_of(app.results.audience.ad) else "no price"
  title = "Your ad, {asking}{if app.has_unsaved_changes() { " (not saved)" } else { "" }}"
  ui.panel(title, width: :fill, height: :fill, () => {
    ui.control("ad", height: :fill, has_focus => ui.with_size((columns, _) => {
      ui.on_event(event => app.handle_event(event, columns))
      ui.canvas((edit frame) => {
        draw_editor(edit frame, app.editor, highlights(app.results.value), has_focus)
      })
    }))

    if ui.is_pressed(:char('o'), mods: :ctrl, help: "reword") { app.reword_at_caret() }
  })
}

fn price_of(draft: Ad) -> Text? { draft.price.map(asked => price.describe(asked.amount)) }

fn draw_editor(
  edit frame: tui.Frame,
  editor: tui.Editor,
  styles: [tui.StyledRange],
  has_focus: Bool,
) {
  (lines, caret) = editor.visible_rows(frame.columns, frame.rows, styles)
  for row, line in lines { frame.put_row(0, row, line) }
  if has_focus { frame.cursor = caret }
}

fn highlights(results: Results) -> List<tui.StyledRange> {
  draft = results.audience.ad
  var marked = results.lures.map(at => (at, tui.Style { ..rows.bad, underline: true }))
  if draft.price is some(asked) {
    for at in asked.start..asked.end { marked.push((at, tui.Style { bold: true })) }
  }

  marked.map(((at, style)) => {
    tui.StyledRange { start: draft.words[at].start, end: draft.words[at].end, style }
  })
}

fn caret_panel(app: App) {
  live = app.results.audience
  report = app.caret_report.value
    else return ui.panel("At the caret", width: :fill, height: :fill, () => {
      ui.text("Put the caret on a word to see which searches depend on it.", style: rows.muted)
    })

  word = live.ad.words[report.at]
  is_lure = app.results.lures.has(report.at)
  sections = [
    Section {
      name: "Depend on it",
      style: if is_lure { rows.bad } else { rows.good },
      group: report.if_deleted.lost,
    },
    Section { name: "Kept away by it", style: rows.caution, group: report.if_deleted.gained },
    Section {
      name: "Rightly kept away",
      style: rows.muted,
      group: report.if_deleted.gained_by_accident,
    },
    Section { name: "Said elsewhere too", style: rows.muted, group: report.said_elsewhere },
  ]
  ui.panel(
    "At the caret: {live.ad.text[word.start..word.end]}",
    width: :fill,
    height: :fill,
    () => {
      if is_lure { rewording_advice(word) }
      if sections.all(section => section.group.ids.is_empty()) {
        ui.text("No search depends on this word.", style: rows.muted)
      } else {
        // Each word has a list of its own, so that it doesn't open as far down as the last one was.
        ui.component("{report.at} {word.key}", () => rows.section_list("word", live, sections))
      }
    },
  )
}

fn rewording_advice(word: Word) {
  advice = match suggest_wording(word) {
    some(wording) => "If it's true, try “{wording}”."
    none => "Try saying what there is instead."
  }

  ui.text("You say this is absent. {advice}", style: rows.bad)
}

fn accidents_panel(edit app: App) {
  results = app.results
  ids = results.accidents.ids[..]
  style = if ids.is_empty() { tui.Style {} } else { rows.bad }
  rows.group_panel("By accident", results.accidents, border_style: style, () => {
    app.selected_accident = ui.list("accidents", ids.size, app.selected_accident, at => {
      rows.search_row(results.audience, ids[at])
    })

    if not ids.is_empty() and ui.is_pressed(:enter, help: "reword") {
      app.reword_lure(ids[app.selected_accident])
    }

    // The selection keeps its position, so it's then on the next row, or else the last.
    if not ids.is_empty() and ui.is_pressed(:delete, help: "dismiss") {
      app.dismiss(ids[app.selected_accident])
    }
  })
}

fn search_panel(name: Str, live: Audience, group: Group) {
  rows.group_panel(name, group, () => {
    ui.scroll_list(name, group.ids.size, at => rows.search_row(live, group.ids[at]))
  })
}

// Only the rows that are on the screen are previewed, since each takes a pass over the searches.
fn additions_panel(edit app: App) {
  results = app.results
  ui.panel("Add, if it's true", width: :fill, height: :fill, () => {
    count = results.suggestions.size
    app.selected_suggestion = ui.list("additions", count, app.selected_suggestion, at => {
      spelling = results.suggestions[at].spelling(results.audience)
      rows.addition_row(spelling, app.preview(spelling).value)
    })

    if count > 0 and ui.is_pressed(:enter, help: "preview") {
      app.dialog =
        :addition(results.suggestions[app.selected_suggestion].spelling(results.audience))
    }
  })
}

fn addition_dialog(edit app: App, spelling: Str) {
  ui.dialog(
    "addition",
    "Add “{spelling}” at the end?",
    width: :percent(80),
    height: :percent(70),
    () => {
      shown = app.preview(spelling)
      if shown.lost.ids.is_empty() { ui.label("It would lose no searches.", style: rows.muted) }

      // Losses come first, so that a long list of gains can't push them out of sight.
      rows.section_list("effect", app.results.audience, [
        Section { name: "It would lose", style: rows.bad, group: shown.lost },
        Section {
          name: "It would attract by accident",
          style: rows.caution,
          group: shown.gained_by_accident,
        },
        Section { name: "It would gain", style: rows.good, group: shown.gained },
      ])

      if ui.is_pressed(:enter, help: "add it") {
        app.add(spelling)
        app.dialog = none
        ui.focus("ad")
      }

      if ui.is_pressed(:escape, help: "leave it out") { app.dialog = none }
      ui.key_help()
    },
  )
}

// It leaves the status line in sight, which says why a save has failed.
fn rewording_dialog(edit app: App, open: Rewording) {
  results = copy app.results
  draft = results.audience.ad
  word = draft.words[open.word_at]
  title = "Reword the passage with “{draft.text[word.start..word.end]}”"
  ui.dialog("rewording", title, width: :percent(96), height: :percent(92), () => {
    ui.with_size((columns, height) => {
      // At 24 rows these take up to four each, which leaves room for all five headings.
      max_rows = max(height / 4, 1)
      ui.column(height: :at_most(max_rows), () => {
        ui.text(open.passage.text_in(draft.text).replace("\r\n", "\n"), style: rows.muted)
      })

      if open.has_offer {
        ui.label("Say this instead, if it's true:", style: rows.caution)
      } else if results.lures.has(open.word_at) {
        rewording_advice(word)
      } else {
        ui.label("Say this instead:")
      }

      field_rows = open.field.visible_rows(columns, max_rows).0.size
      ui.control("field", height: :fixed(field_rows), has_focus => {
        ui.on_event(event => app.handle_field_event(event, columns))
        ui.canvas((edit frame) => draw_editor(edit frame, open.field, [], has_focus))
      })

      ui.separator()
      rewording_preview(results.audience, open.preview.value, edit app.preview_top)
    })

    if ui.is_pressed(:enter, help: "accept") { app.accept_rewording() }
    if ui.is_pressed(:escape, help: "cancel") {
      app.drop_rewording()
      ui.focus("ad")
    }

    if ui.is_pressed(:char('q'), mods: :ctrl) { ask_to_quit(edit app) }
    ui.key_help()
  })
}

fn rewording_preview(live: Audience, shown: Outcome, edit top: Size) {
  sections = [
    Section { name: "It would lose", style: rows.bad, group: shown.lost },
    Section { name: "It would attract by accident", style: rows.caution, group: shown.attracted },
    Section { name: "It would now promise", style: rows.caution, group: shown.promised },
    Section { name: "It would be rid of", style: rows.good, group: shown.rid_of },
    Section { name: "It would gain", style: rows.good, group: shown.gained },
  ]
  if sections.all(section => section.group.ids.is_empty()) {
    ui.label("No search would change.", style: rows.muted)
  }

  rows.pinned_section_list(live, sections, edit top)
  searches = shown.accidents.with_noun("search", "searches")
  accidents_label(live, "{searches} would then find it by accident")
  (now, then) = (price_of(live.ad), price_of(shown.draft))
  if now != then {
    ui.label("The price would go from {now else "none"} to {then else "none"}.", style: rows.bad)
  }
}

// Ends a sentence that counts accidents. The words give way, so that it's whole on one row.
fn accidents_label(live: Audience, sentence: Str, style: tui.Style = tui.Style {}) {
  if live.dismissed.is_empty() { return ui.label("{sentence}.", style: style) }

  ui.with_size(height: :fixed(1), (columns, _) => {
    full = "{sentence}, leaving out the dismissed."
    ui.label(
      if full.size <= columns { full } else { "{sentence} (dismissed left out)." },
      style: style,
    )
  })
}

fn status_line(app: App) {
  match app.notice {
    none => ui.row(gap: 2, () => {
      ui.styled_text([tui.Run { text: "tab" }, tui.Run { text: " next", style: rows.muted }])
      ui.key_help()
    })
    some(:saved) => {
      live = app.results.audience
      accidents = app.results.accidents.ids.size
      if accidents == 0 {
        accidents_label(live, "Saved. No search finds it by accident", style: rows.good)
      } else {
        searches = accidents.with_noun("search", "searches")
        accidents_label(
          live,
          "Saved. It still attracts {searches} by accident",
          style: rows.caution,
        )
      }
    }
    some(:not_saved(reason)) => ui.label("Not saved: {reason}", style: rows.bad)
    some(:no_word) => ui.label("There's no word at the caret.", style: rows.caution)
  }
}

fn save(edit app: App, ad_path: Path) {
  claim before io.save(path, written, durable) {
    identical(path, ad_path) and written == (old app).text() and durable
  }

  claim never uses files except [io.save]
  claim io.save called and app.text() == (old app).text()
  claim app.has_unsaved_changes() == not (io.save returned _)

  io.save(ad_path, app.text()) catch e {
    app.mark_not_saved("{e}")
    return
  }

  app.mark_saved()
}

fn ask_to_quit(edit app: App) {
  claim ui.quit called or app.dialog == :quit

  // A rewording that she has begun to write isn't dropped without asking either.
  claim if (old app).rewording is some(open) and open.field.text() != open.first_text {
    ui.quit never called
  }

  if app.has_unsaved_changes() or app.has_changed_field() {
    app.dialog = :quit
  } else {
    quit_if_saved(app)
  }
}

fn quit_if_saved(app: App) {
  claim (ui.quit called) == (app.saved_text == app.text())

  if not app.has_unsaved_changes() { ui.quit() }
}

fn discard_button() {
  claim before ui.quit() { last ui.button(title: "Discard them") returned true }

  if ui.button("discard", "Discard them") { ui.quit() }
}

// No letter answers this, since she may still be typing when it opens.
fn quit_dialog(edit app: App, ad_path: Path) {
  ui.dialog("quit", "Save your changes before you quit?", width: :fixed(60), () => {
    if app.rewording is not none {
      ui.text("The rewording won't be saved unless you accept it.", style: rows.caution)
    }

    ui.row(gap: 1, () => {
      if ui.button("save", "Save and quit") {
        app.dialog = none
        save(edit app, ad_path)
        quit_if_saved(app)
      }

      discard_button()
      if ui.button("cancel", "Keep editing") or ui.is_pressed(:escape) { app.dialog = none }
    })
  })
}
