import system { FakeDisk }
import ./keys {
  backspace, ctrl_o, ctrl_r, ctrl_w, ctrl_z, down, end, escape, home, left, page_down, shift_tab,
  to_accidents, up, word_left, word_right,
}
import ./screen { Screen, at_80_columns, caret_panel, dialog_rows, numbers_in_title, panel }
import ./screen_samples { Digits, Step, sample_ad, sample_searches, shimano_searches }

with Fs, Disk = FakeDisk.new()

test "the lists follow each key" {
  var screen = Screen.new("")
  typed = screen.press("Bicicletas, 150 €. No es electric")
  expect typed.contains("Your ad, 150 €") and typed.contains("Found: 3, popularity 1,500")
  expect panel(typed, "By accident").is_empty()

  finished = screen.press("a")
  expect panel(finished, "Found") == ["900 bicicleta", "200 bicicleta -mtb"]
  expect panel(finished, "By accident") == ["500 bicicleta eléctrica eléctrica"]
  expect panel(finished, "One term short")
    == ["400 bicicleta -eléctrica -eléctrica", "300 mtb +mtb", "100 bicicleta <150 price <150"]
}

test "the lines of a list are denied only while its opener has its colon" {
  text = "No se incluyen:\n\n- pedales\n\n- Talla M"
  var screen = Screen.with_searches("9 pedales\n8 talla", text, (100, 30))
  opened = screen.press("{up.repeat(4)}{end}")
  expect panel(opened, "By accident") == ["9 pedales pedales"]
  expect panel(opened, "Found") == ["8 talla"]

  edited = screen.press(backspace)
  expect screen.app.text() == text.replace(":", "")
  expect panel(edited, "Found") == ["9 pedales", "8 talla"]
}

test "the whole of a spaced price is in the title, and in bold" {
  var screen = Screen.new("Precio: 31 250 € talla 54")
  expect screen.press("").contains("Your ad, 31250 €")
  bold = screen.render().runs()[1].filter(run => run.style.bold and not run.text.contains("│"))
  expect bold.map(run => run.text) == ["31", "250"]
}

test "the searches that depend on a word follow the caret" {
  var screen = Screen.new("Bicicleta mtb")
  expect panel(screen.press(""), "At the caret: mtb") == [
    "Depend on it: 1, popularity 300",
    "300 mtb",
    "Kept away by it: 1, popularity 200",
    "200 bicicleta -mtb -mtb",
  ]
  expect panel(screen.press(home), "At the caret: Bicicleta")
    == ["Depend on it: 2, popularity 1,300", "900 bicicleta", "400 bicicleta -eléctrica"]
  expect screen.press("Una {left}").contains("No search depends on this word.")
}

test "Enter acts on the row that's selected" {
  var screen =
    Screen.with_searches("9 casco\n8 cesta\n7 roja\n6 azul", "Sin casco ni cesta", (100, 30))
  expect screen.press("{home}{to_accidents}{down}\r").contains("At the caret: cesta")
  _ = screen.press(escape)
  _ = screen.press("{shift_tab}{down}\r\r")
  expect screen.app.text() == "Sin casco ni cesta\nazul"
}

test "the caret moves between lines, and a change can be undone and redone" {
  var screen = Screen.new("")
  expect screen.press("Bici\rroja{up}s").contains("Bicis")
  _ = screen.press(ctrl_z)
  expect screen.app.text() == "Bici\nroja"
  _ = screen.press(ctrl_r)
  expect screen.app.text() == "Bicis\nroja"
}

test "undo works from any panel, and Escape goes back to the ad" {
  var screen = Screen.new("Bici")
  _ = screen.press("s\t\t{ctrl_z}{escape}")
  _ = screen.press("cleta")
  expect screen.app.text() == "Bicicleta"
}

test "after any keys, the lists are those of the same ad opened afresh" (steps: List<Step>) {
  var screen = Screen.new("")
  for step in steps { _ = screen.press(step.keys) }
  _ = screen.press(escape)

  var fresh = Screen.new(screen.app.text())
  (live, afresh) = (screen.press(""), fresh.press(""))
  for name in ["Found", "By accident", "One term short", "Add, if"] {
    expect panel(live, name) == panel(afresh, name)
  }
}

test "the near misses' total is whole at 80 columns" {
  samples = at_80_columns(sample_searches.utf8_lossy(), sample_ad.utf8_lossy())
  expect numbers_in_title(samples, "One term short") == ["17", "14,900"]
  expect numbers_in_title(at_80_columns("999999999 bici roja", "Bici"), "One term short")
    == ["1", "999,999,999"]
}

// On the ad "Sin casco. Bici, bici", a search for `word` is counted under `name`.
table Tally | name: Str        | word: Str {
  found     | "Found"          | "bici"
  misled    | "By accident"    | "casco"
  near      | "One term short" | "moto"
  repeated  | "Said elsewhere" | "bici"
}

test "every count and total is whole at 80 columns" (tally: Tally, others: u8, digits: Digits) {
  total = Int(10).pow(digits) - 1
  var file = "{total} {tally.word}\n"
  for n in 0..Int(others) { file.add("0 {tally.word} -{n}\n") }
  expect numbers_in_title(at_80_columns(file, "Sin casco. Bici, bici"), tally.name)
    == ["{Int(others) + 1}", total.with_commas()]
}

test "a screen of any size can be drawn and typed on" (columns: u8, lines: u8) {
  var screen = Screen.new("Bicicleta no eléctrica")
  screen.session.resize((Int(columns), Int(lines)))
  _ = screen.press("s{ctrl_o}{up}s{page_down}\r")
  _ = screen.press("s{up}{shift_tab}\r")
}

test "the caret's panel starts at its top for the next word" {
  var screen = Screen.with_searches(shimano_searches(0, 30, 30, 9), "Casco shimano", (80, 24))
  _ = screen.press("{home}\t{page_down}{escape}")
  expect panel(screen.press(end), "At the caret: shimano")[0].starts_with("Depend on it: 30,")
}

table Stroll  | keys: Str {
  word_left   | word_left
  word_right  | word_right
  start       | home
  finish      | end
  delete_word | ctrl_w
  write       | " casco"
  undo        | ctrl_z
}

test "whenever the caret comes to another word, its panel is as it would be afresh" {
  file = shimano_searches(20, 20, 20, 9)
  var screen = Screen.with_searches(file, "casco shimano", (80, 24))
  for stroll in [each(Stroll.all), each(Stroll.all)] {
    (old_title, _) = caret_panel(screen.press("\t{page_down}{escape}"))
    (title, shown) = caret_panel(screen.press(stroll.keys))
    if title == old_title { continue }

    var fresh = Screen.with_searches(file, screen.app.text(), (80, 24))
    lefts = left.repeat(screen.app.editor.after_cursor.size)
    expect (title, shown) == caret_panel(fresh.press(lefts))
  }
}

fn listed_for(text: Str, name: Str) -> List<Text> {
  var screen = Screen.with_thing_searches(text)
  panel(screen.press(""), name)
}

// Returns what's offered for the passage that has this word.
fn offer_at(text: Str, word: Str) -> Text? {
  var screen = Screen.with_thing_searches(text)
  has_offer = screen.reword(word).contains("Say this instead, if it's true:")
  if has_offer { screen.field() } else { none }
}

test "an exception to a lack is a real find, and its passage is left for her to reword" {
  exception = each(", salvo el casco", " excepto el casco", " (salvo el casco)")
  said = "No incluye accesorios{exception}."
  var screen = Screen.with_thing_searches("Vendo bicicleta. {said}")
  shown = screen.press("")
  expect panel(shown, "Found: 2, popularity 1,770") == ["900 bicicleta", "870 casco"]
  expect panel(shown, "By accident") == ["40 accesorios accesorios"]

  _ = screen.reword_search("accesorios")
  expect screen.field() == said
}

test "no offer hides a fault that she has declared" {
  text = "Sin golpes, salvo unos arañazos."
  expect listed_for(text, "Found") == ["70 arañazos"]
  expect listed_for(text, "By accident") == ["90 golpes golpes"]
  expect offer_at(text, "golpes") is none
}

test "an exception to anything but a lack is absent, and only its own sentence has no offer" {
  perfect = "En perfecto estado, salvo unos arañazos."
  expect listed_for(perfect, "By accident") == ["70 arañazos arañazos"]
  expect offer_at(perfect, "arañazos") is none

  text = "Sin golpes. Incluye todo salvo el casco."
  expect listed_for(text, "By accident") == ["870 casco casco", "90 golpes golpes"]
  expect offer_at(text, "golpes") == "En buen estado." and offer_at(text, "casco") is none
}

test "no offer turns the lines under a heading into a promise" {
  text = each(
    "Sin golpes, pero no tiene:\n- frenos",
    "No incluye accesorios:\n- casco",
    "*No incluye accesorios:*\n- casco",
  )

  expect offer_at(text, if text.contains("golpes") { "golpes" } else { "accesorios" }) is none
  expect offer_at("No incluye:\n- casco\n- luces", "casco") == "Se vende solo lo descrito"
}

test "a longer label, or one with a mark after its colon, outranks an earlier amount" {
  (line, asked) = each(
    ("Precio final: 450 €", 450),
    ("Precio final 450 €", 450),
    ("Precio fijo: 450", 450),
    ("Precio (negociable): 450 €", 450),
    ("Precio: ¡450 €!", 450),
    ("Precio:\n450 €", 450),
    ("Precio de venta: 1 200 €", 1200),
  )

  var screen = Screen.with_thing_searches("Vendo bicicleta. Casco aparte por 20 €.\n{line}")
  shown = screen.press("")
  expect shown.contains("Your ad, {asked} €")
  expect panel(shown, "One term short").has("500 bicicleta <300 price <300")
}

test "“lo siguiente” hides nothing in a list of what isn't included, which has no offer" {
  list = each(
    "No se incluye lo siguiente: casco, luces y candado.",
    "No incluye lo siguiente:\n- casco\n- luces\n- candado",
  )

  text = "Vendo bicicleta. {list}"
  expect listed_for(text, "Found") == ["900 bicicleta"]
  expect listed_for(text, "By accident: 3, popularity 1,270").size == 3
  expect offer_at(text, each("incluye", "casco")) is none
}

test "one thing after “lo siguiente” is absent" {
  text = "Vendo bicicleta. No incluye lo siguiente: casco."
  expect listed_for(text, "By accident") == ["870 casco casco"]
}

test "an exception in a list under “lo siguiente” is a real find, and the list has no offer" {
  text = "Vendo bicicleta. No incluye lo siguiente:\n- accesorios, salvo el casco\n- luces"
  expect listed_for(text, "Found: 2, popularity 1,770") == ["900 bicicleta", "870 casco"]
  expect listed_for(text, "By accident: 2, popularity 160")
    == ["120 luces luces", "40 accesorios accesorios"]
  expect offer_at(text, each("accesorios", "luces")) is none
}

test "a line under “salvo:” is a passage of its own, and has an offer" {
  var screen = Screen.with_thing_searches("Todo perfecto, salvo:\n- no tiene luces")
  expect dialog_rows(screen.reword_search("luces"))[..3]
    == ["- no tiene luces", "Say this instead, if it's true:", "- se vende solo lo descrito"]
}

test "a label reaches an amount on the next line past a “¡”, but not past a “•”" {
  (label, asked, name, row) = each(
    (
      "Precio (de venta):\n¡1 200,50 €!",
      "1200.50",
      "One term short",
      "500 bicicleta <300 price <300",
    ),
    ("Precio:\n• 450 €", "20", "Found", "500 bicicleta <300"),
  )

  var screen = Screen.with_thing_searches("Bicicleta. Casco 20 €.\n{label}")
  shown = screen.press("")
  expect shown.contains("Your ad, {asked} €") and panel(shown, name).has(row)
}

test "a list can open after a “|” or a “;”, but only the “;” begins a passage" {
  (barred, ended) =
    ("Bicicleta | No incluidos: casco y luces", "Bicicleta; no incluidos: casco y luces")
  for text in [barred, ended] {
    expect listed_for(text, "Found") == ["900 bicicleta"]
    expect listed_for(text, "By accident: 2, popularity 990")
      == ["870 casco casco", "120 luces luces"]
  }

  expect offer_at(barred, "casco") is none
  var screen = Screen.with_thing_searches(ended)
  _ = screen.reword_search("casco")
  _ = screen.press("\r")
  expect screen.app.text() == "Bicicleta; se vende solo lo descrito"
}
