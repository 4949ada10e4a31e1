// The main screen: its panels, typing and moving about. The files that begin with view_ test the
// rest of what's drawn.
import ./keys {
  ctrl_o, ctrl_r, ctrl_w, ctrl_z, down, end, escape, home, left, page_down, shift_tab, to_accidents,
  up, word_left, word_right,
}
import ./screen { Screen, at_80_columns, caret_title_and_rows, numbers_in_title, panel }
import ./screen_samples { Digits, Step, sample_ad, sample_searches, shimano_searches }

test "the lists follow each key" {
  var screen = Screen.new("")
  typed = screen.press("Bicicletas, 150 €. No es electric")
  expect typed.contains("Your ad, 150 €") and typed.contains("Found: 3, popularity 1,500")
  expect panel(typed, "By accident").is_empty()

  finished = screen.press("a")
  expect panel(finished, "Found") == ["900 bicicleta", "200 bicicleta -mtb"]
  expect panel(finished, "By accident") == ["500 bicicleta eléctrica eléctrica"]
  expect panel(finished, "One term short")
    == ["400 bicicleta -eléctrica -eléctrica", "300 mtb +mtb", "100 bicicleta <150 price <150"]
}

test "after any keys, the lists are those of the same ad opened afresh" (steps: List<Step>) {
  var screen = Screen.new("")
  for step in steps { _ = screen.press(step.keys) }
  _ = screen.press(escape)

  var fresh = Screen.new(screen.app.text())
  (live, afresh) = (screen.press(""), fresh.press(""))
  for name in ["Found", "By accident", "One term short", "Add, if"] {
    expect panel(live, name) == panel(afresh, name)
  }
}

test "Enter acts on the row that's selected" {
  var screen =
    Screen.with_searches("9 casco\n8 cesta\n7 roja\n6 azul", "Sin casco ni cesta", (100, 30))
  expect screen.press("{home}{to_accidents}{down}\r").contains("At the caret: cesta")
  _ = screen.press(escape)
  _ = screen.press("{shift_tab}{down}\r\r")
  expect screen.app.text() == "Sin casco ni cesta\nazul"
}

test "the caret moves between lines, and a change can be undone and redone" {
  var screen = Screen.new("")
  expect screen.press("Bici\rroja{up}s").contains("Bicis")
  _ = screen.press(ctrl_z)
  expect screen.app.text() == "Bici\nroja"
  _ = screen.press(ctrl_r)
  expect screen.app.text() == "Bicis\nroja"
}

test "undo works from any panel, and Escape goes back to the ad" {
  var screen = Screen.new("Bici")
  _ = screen.press("s\t\t{ctrl_z}{escape}")
  _ = screen.press("cleta")
  expect screen.app.text() == "Bicicleta"
}

test "the searches that depend on a word follow the caret" {
  var screen = Screen.new("Bicicleta mtb")
  expect panel(screen.press(""), "At the caret: mtb") == [
    "Depend on it: 1, popularity 300",
    "300 mtb",
    "Kept away by it: 1, popularity 200",
    "200 bicicleta -mtb -mtb",
  ]
  expect panel(screen.press(home), "At the caret: Bicicleta")
    == ["Depend on it: 2, popularity 1,300", "900 bicicleta", "400 bicicleta -eléctrica"]
  expect screen.press("Una {left}").contains("No search depends on this word.")
}

test "the caret's panel starts at its top for the next word" {
  var screen = Screen.with_searches(shimano_searches(0, 30, 30, 9), "Casco shimano", (80, 24))
  _ = screen.press("{home}\t{page_down}{escape}")
  expect panel(screen.press(end), "At the caret: shimano")[0].starts_with("Depend on it: 30,")
}

table Stroll  | keys: Str {
  word_left   | word_left
  word_right  | word_right
  start       | home
  finish      | end
  delete_word | ctrl_w
  write       | " casco"
  undo        | ctrl_z
}

test "whenever the caret comes to another word, its panel is as it would be afresh" {
  file = shimano_searches(20, 20, 20, 9)
  var screen = Screen.with_searches(file, "casco shimano", (80, 24))
  for stroll in [each(Stroll.all), each(Stroll.all)] {
    (old_title, _) = caret_title_and_rows(screen.press("\t{page_down}{escape}"))
    (title, shown) = caret_title_and_rows(screen.press(stroll.keys))
    if title == old_title { continue }

    var fresh = Screen.with_searches(file, screen.app.text(), (80, 24))
    lefts = left.repeat(screen.app.editor.after_cursor.size)
    expect (title, shown) == caret_title_and_rows(fresh.press(lefts))
  }
}

test "the near misses' total is whole at 80 columns" {
  samples = at_80_columns(sample_searches.utf8_lossy(), sample_ad.utf8_lossy())
  expect numbers_in_title(samples, "One term short") == ["17", "14,900"]
  expect numbers_in_title(at_80_columns("999999999 bici roja", "Bici"), "One term short")
    == ["1", "999,999,999"]
}

// On the ad "Sin casco. Bici, bici", a search for `word` is counted under `name`.
table Tally | name: Str        | word: Str {
  found     | "Found"          | "bici"
  accidents | "By accident"    | "casco"
  near      | "One term short" | "moto"
  repeated  | "Said elsewhere" | "bici"
}

test "every count and total is whole at 80 columns" (tally: Tally, others: u8, digits: Digits) {
  total = Int(10).pow(digits) - 1
  var file = "{total} {tally.word}\n"
  for n in 0..Int(others) { file.add("0 {tally.word} -{n}\n") }
  expect numbers_in_title(at_80_columns(file, "Sin casco. Bici, bici"), tally.name)
    == ["{Int(others) + 1}", total.with_commas()]
}

test "a screen of any size can be drawn and typed on" (columns: u8, lines: u8) {
  var screen = Screen.new("Bicicleta no eléctrica")
  screen.session.resize((Int(columns), Int(lines)))
  _ = screen.press("s{ctrl_o}{up}s{page_down}\r")
  _ = screen.press("s{up}{shift_tab}\r")
}
