// Dismissing a search with Delete, and bringing all back with Ctrl-G.
import system { FakeDisk }
import extra/term_ui as ui
import ./app { App }
import ./catalog
import ./keys {
  backspace, ctrl_g, ctrl_o, ctrl_q, ctrl_s, ctrl_u, ctrl_z, delete, down, end, escape, home, left,
  shift_tab, to_accidents, word_left,
}
import ./screen { Screen, caret_title_and_rows, dialog_rows, numbers_in_title, panel, preview_rows }
import ./screen_samples { Step, bicycle_ad, bicycle_searches, shimano_searches }

with Fs, Disk = FakeDisk.new()

fn Screen.selected_row(edit self) -> Text {
  ui.highlighted_text(@render()).words().list().join(" ")
}

// This looks only at the top panels, since By accident underlines its selected row too.
fn Screen.red_words(edit self) -> List<Text> {
  frame = @render()
  bottom = frame.text().lines().find_where(line => line.starts_with("╰")) else panic("no panel")
  frame.runs()[..bottom].flat_map(row => {
    row.filter(run => run.style.underline and run.style.color == :red).map(run => run.text)
  })
}

test "Delete dismisses the selected accident and selects the next, with nothing to save" {
  var screen = Screen.with_bicycle_searches(bicycle_ad)
  before = screen.press(to_accidents)
  expect before.contains("By accident: 4, popularity 4,640")
  expect before.contains("delete dismiss") and before.contains("ctrl+q quit")
  expect screen.red_words() == ["eléctrica", "casco", "candado", "negociable"]

  shown = screen.press(delete)
  expect shown.contains("By accident: 3, popularity 1,540")
  expect screen.selected_row() == "870 casco bicicleta casco"
  expect screen.red_words() == ["casco", "candado", "negociable"]
  expect shown.contains("1 search dismissed. Ctrl-G brings all back.")
  expect shown.contains("Found: 4, popularity 7,470") and not shown.contains("(not saved)")

  _ = screen.press(ctrl_q)
  expect screen.session.has_quit() and Fs.files.is_empty()
}

test "Delete on the last row selects the one before, and in an empty panel it does nothing" {
  var screen = Screen.with_bicycle_searches(bicycle_ad)
  _ = screen.press("{to_accidents}{down.repeat(3)}{delete}")
  expect screen.selected_row() == "390 bicicleta negociable negociable"

  emptied = screen.press(delete.repeat(3))
  expect panel(emptied, "By accident").is_empty() and emptied.contains("4 searches dismissed.")
  expect screen.press(delete) == emptied

  saved = screen.press(ctrl_s)
  expect saved.contains("Saved. No search finds it by accident, leaving out the dismissed.")
  expect saved.contains("4 searches dismissed. Ctrl-G brings all back.")

  restored = screen.press(ctrl_g)
  expect restored.contains("By accident: 4, popularity 4,640")
  expect not restored.contains("dismissed") and not restored.contains("Ctrl-G")
  expect screen.press(ctrl_s).contains("Saved. It still attracts 4 searches by accident.")
}

test "Delete still deletes in the ad and in the field, and dismisses from no other panel" {
  var screen = Screen.with_searches("9 casco\n8 bici\n7 roja", "Una bici sin casco", (80, 24))
  _ = screen.press("{home}{delete.repeat(4)}{"\t{delete}".repeat(2)}\t{"\t{delete}".repeat(2)}")
  expect screen.app.text() == "bici sin casco" and screen.session.focused_name() == "additions"
  _ = screen.press("\t\t\t\t\r{home}{delete}")
  expect screen.field() == "ici sin casco" and screen.app.dismissed_count() == 0
}

test "a rewording's number of accidents leaves out the dismissed, and says so" {
  var screen = Screen.with_bicycle_searches(bicycle_ad)
  shown = screen.press("{to_accidents}{delete}\r")
  expect dialog_rows(shown)[0] == "No incluye casco ni candado."
  expect preview_rows(shown) == [
    "It would be rid of: 2, popularity 1,150",
    "870 casco bicicleta casco",
    "280 candados candados",
    "1 search would then find it by accident, leaving out the dismissed.",
  ]
  expect screen.press(ctrl_g) == shown
}

test "the numbers of accidents and their notes are whole at 80 columns" {
  (count, note) = each((999, ", leaving out the dismissed."), (1000, " (dismissed left out)."))
  var screen =
    Screen.with_searches(shimano_searches(0, count + 1, 0, 9), "Sin casco. Shimano", (80, 24))
  counted = "{count.with_commas()} searches"
  expect screen.press("{to_accidents}{delete}{ctrl_s}")
    .contains("Saved. It still attracts {counted} by accident, leaving out the dismissed.")
  _ = screen.press(escape)
  expect preview_rows(screen.press(ctrl_o)).last()
    == "{counted} would then find it by accident{note}"
}

test "another search can still make the same word red, and depend on it" {
  var screen = Screen.with_searches(bicycle_searches + "\n200 casco", bicycle_ad, (120, 40))
  shown = screen.press("{word_left.repeat(7)}{to_accidents}{down}{delete}")
  expect shown.contains("By accident: 4, popularity 3,970") and screen.red_words().has("casco")
  expect panel(shown, "At the caret: casco").last_items(2)
    == ["Depend on it: 1, popularity 200", "200 casco casco"]
}

test "undo passes over a dismissal" {
  var screen = Screen.with_bicycle_searches(bicycle_ad)
  shown = screen.press(" {to_accidents}{down.repeat(3)}{delete}{ctrl_z}")
  expect screen.app.text() == bicycle_ad and shown.contains("1 search dismissed.")
  expect shown.contains("By accident: 3, popularity 4,360")
}

test "a dismissed search that's one term short isn't listed, and prompts no suggestion" {
  var screen = Screen.with_bicycle_searches("Bicicleta. Sin casco")
  _ = screen.press("{to_accidents}{delete}{escape}")
  shown = screen.press(backspace.repeat(10))
  expect screen.app.text() == "Bicicleta."
  expect numbers_in_title(shown, "One term short") == ["6", "7,040"]
  expect not shown.contains("casco")

  restored = screen.press(ctrl_g)
  expect numbers_in_title(restored, "One term short") == ["7", "7,910"]
  expect panel(restored, "Add, if")[1].starts_with("casco ")
}

test "a dismissed search that rightly finds the ad is in Found, and she's warned of losing it" {
  var screen = Screen.with_searches("9 casco -roja\n8 roja", "Sin casco", (100, 30))
  _ = screen.press("{to_accidents}{delete}{escape}")
  shown = screen.press("{ctrl_u}Casco")
  expect panel(shown, "Found") == ["9 casco -roja"]
  expect panel(shown, "Add, if") == ["roja +1 (8) -1 (9)"]
  expect screen.press("{shift_tab}\r").contains("It would lose: 1, popularity 9")
  _ = screen.press(escape)
  _ = screen.press(escape)
  expect screen.press("{ctrl_o} roja").contains("It would lose: 1, popularity 9")
}

test "the caret's panel has a dismissed search once it's in Found" {
  var screen = Screen.with_thing_searches("Sin casco")
  _ = screen.press("{to_accidents}{delete}{escape}")
  expect panel(screen.press(""), "At the caret: casco") == ["No search depends on this word."]

  shown = screen.press("{home}{delete.repeat(3)}Con{end}")
  expect screen.app.text() == "Con casco" and shown.contains("1 search dismissed.")
  expect panel(shown, "At the caret: casco") == ["Depend on it: 1, popularity 870", "870 casco"]
}

test "the caret's panel has a dismissed search once the word alone keeps it from Found" {
  var screen = Screen.with_searches("300 casco -roja", "Sin casco", (100, 30))
  _ = screen.press("{to_accidents}{delete}{escape}")
  expect panel(screen.press(". Roja"), "At the caret: Roja") == ["No search depends on this word."]

  shown = screen.press("{home}{delete.repeat(3)}Con{end}")
  expect panel(shown, "At the caret: Roja")
    == ["Kept away by it: 1, popularity 300", "300 casco -roja -roja"]
  expect panel(shown, "One term short").is_empty()
}

test "Ctrl-G works from any panel" {
  var screen = Screen.with_bicycle_searches(bicycle_ad)
  _ = screen.press("{left}{to_accidents}{delete}{"\t".repeat(each(0..6))}")
  expect screen.press(ctrl_g).contains("By accident: 4,") and screen.app.text() == bicycle_ad
}

test "Ctrl-G and Delete leave the dismissed as they are in a dialog" {
  var screen = Screen.with_searches("9 casco\n8 cesta\n7 roja", "Sin casco ni cesta", (80, 24))
  (keys, title) = each(("\r", "Reword"), ("\t\t\r", "Add “roja”"), (ctrl_q, "Save your changes"))
  opened = screen.press(" {to_accidents}{delete}{keys}")
  expect opened.contains(title)
  expect screen.press(each(ctrl_g, delete)) == opened and screen.app.dismissed_count() == 1
}

// Opens the same ad afresh on these searches, with the caret in the same place.
fn Screen.reopened(self, lines: [Text]) -> Screen {
  var fresh = Screen.with_searches(lines.join("\n"), @app.text(), (120, 60))
  while fresh.app.editor.before_cursor.size > @app.editor.before_cursor.size {
    _ = fresh.press(left)
  }

  fresh
}

// Returns the red words, the suggested ones, and these panels' numbers and rows.
fn Screen.contents(edit self, names: [Text]) -> List<List<Text>> {
  shown = @press("")
  results = @app.results
  red = results.lures.keys().sorted().map(at => "{at}")
  suggested = results.suggestions.map(suggestion => suggestion.spelling(results.audience))
  [red, suggested] + names.map(name => numbers_in_title(shown, name) + panel(shown, name))
}

// The line's search is in Found, or would be if the word at the caret were deleted.
fn Screen.is_found_either_way(self, line: Str) -> Bool {
  without_word =
    @app.caret_report.value.map(report => report.if_deleted.draft.text) else @app.text()
  [@app.text(), without_word].any(text => {
    not App.new(catalog.parse(line), text).results.found.ids.is_empty()
  })
}

test "outside Found, dismissed searches are as if they weren't in the file, until Ctrl-G" (
  steps: List<(Step, u8?)>,
) {
  set_time_limit(120s)
  file = "{bicycle_searches}\n90 mtb\n80 casco -mtb\n70 eléctricas"
  var screen = Screen.with_searches(file, "Bicicleta. Sin casco, candado ni mtb", (120, 60))
  var kept: List<Text> = file.lines().map(line => "{line}")
  for (step, row) in steps {
    if row is some(rows_down) {
      _ = screen.press(escape)
      _ = screen.press(escape)
      _ = screen.press("{to_accidents}{home}{down.repeat(rows_down % 4)}")
      selected = screen.selected_row().replace(",", "")
      text = screen.app.text()
      _ = screen.press(delete + escape)
      kept.retain(line => not selected.starts_with(line))
      expect screen.app.text() == text
    }

    _ = screen.press(step.keys)
  }

  _ = screen.press(escape)
  expect screen.app.dismissed_count() == file.lines().size - kept.size
  spared: List<Text> = ["By accident", "One term short"]
  var without = screen.reopened(kept), whole = screen.reopened(file.lines().map(line => "{line}"))
  expect screen.contents(spared) == without.contents(spared)
  expect panel(screen.press(""), "Found") == panel(whole.press(""), "Found")

  heeded = file.lines().filter(line => kept.has(line) or screen.is_found_either_way(line))
  var with_found = screen.reopened(heeded.map(line => "{line}"))
  expect caret_title_and_rows(screen.press("")) == caret_title_and_rows(with_found.press(""))

  expect caret_title_and_rows(screen.press(ctrl_g)) == caret_title_and_rows(whole.press(""))
  every_panel = spared + ["Found", "Add, if"]
  expect screen.contents(every_panel) == whole.contents(every_panel) and Fs.files.is_empty()
}
