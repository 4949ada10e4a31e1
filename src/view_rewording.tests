// Rewording a passage: opening its dialog, the field, the preview and accepting it.
import ./keys {
  ctrl_o, ctrl_r, ctrl_u, ctrl_z, end, escape, left, page_down, page_up, to_accidents, up,
  word_left,
}
import ./screen { Screen, dialog_rows, panel, preview_rows, total_under }
import ./screen_samples { Digits, Fragment, bicycle_ad, rival_searches, shimano_searches }

const rewording_keys = "pageup scroll up pagedown scroll down enter accept escape cancel"

test "Enter in By accident previews the passage's offer, and Escape leaves her at the word" {
  var screen = Screen.with_bicycle_searches(bicycle_ad)
  expect dialog_rows(screen.reword_search("bicicleta eléctrica")) == [
    "No es eléctrica.",
    "Say this instead, if it's true:",
    "Funciona solo a pedales.",
    "--",
    "It would lose: 1, popularity 700",
    "700 bicicleta -pedales",
    "It would be rid of: 1, popularity 3,100",
    "3,100 bicicleta eléctrica eléctrica",
    "It would gain: 1, popularity 1,900",
    "1,900 bicicleta -eléctrica <300 -eléctrica",
    "3 searches would then find it by accident.",
    rewording_keys,
  ]

  closed = screen.press("x{escape}")
  expect not closed.contains("Reword") and not closed.contains("(not saved)")
  expect screen.app.text() == bicycle_ad and screen.session.focused_name() == "ad"
  expect screen.app.editor.before_cursor.ends_with("No es eléctrica")
}

test "Enter alone works down By accident, and each rewording is one step for undo" {
  var screen = Screen.with_bicycle_searches(bicycle_ad)
  shown = screen.press("{to_accidents}\r\r\r\r\r\r")
  reworded = """
    Vendo bicicleta con luces. Funciona solo a pedales. Se vende solo lo descrito.
    Precio: 180 €, precio fijo.
    """

  expect screen.app.text() == reworded and panel(shown, "By accident").is_empty()
  expect shown.contains("Found: 4, popularity 8,670") and shown.contains("Your ad, 180 €")
  expect screen.press("\r") == shown and screen.app.text() == reworded

  _ = screen.press(ctrl_z)
  expect screen.app.text() == reworded.replace("precio fijo", "no negociable")
}

test "after Ctrl-O she's back in the ad after the new words, and her typing is undone apart" {
  var screen = Screen.with_bicycle_searches("Bici. Sin casc. Roja")
  _ = screen.press("{left.repeat(6)}o{ctrl_o}\r!")
  expect screen.app.text() == "Bici. Se vende solo lo descrito.! Roja"
  for earlier in ["Se vende solo lo descrito.", "Sin casco.", "Sin casc."] {
    _ = screen.press(ctrl_z)
    expect screen.app.text() == "Bici. {earlier} Roja"
  }

  _ = screen.press(ctrl_r + ctrl_r)
  expect screen.app.editor.before_cursor == "Bici. Se vende solo lo descrito."
}

test "Ctrl-O on any word of a passage has the same offer" {
  text = "Sin golpes, frenos nuevos, no es eléctrica ni plegable."
  var screen = Screen.with_bicycle_searches(text)
  _ = screen.reword(text.words().list()[each(0..9)])
  expect screen.field() == "En buen estado, frenos nuevos, funciona solo a pedales, cuadro rígido."
}

test "Ctrl-O says so if there's no word at the caret, and works only in the ad" {
  var screen = Screen.with_bicycle_searches("")
  expect screen.press(ctrl_o).contains("There's no word at the caret.")
  expect screen.field() is none
  _ = screen.press("Bici\t\t{ctrl_o}")
  expect screen.field() is none
}

test "with no offer the field has the passage, and only a red word has advice" {
  (word, label) = each(
    ("casco", "You say this is absent. If it's true, try “Se vende solo lo descrito”."),
    ("bicicleta", "Say this instead:"),
  )

  var screen = Screen.with_bicycle_searches("Vendo bicicleta sin casco. Roja")
  expect dialog_rows(screen.reword(word))[..3]
    == ["Vendo bicicleta sin casco.", label, "Vendo bicicleta sin casco."]
}

test "a list in lines is reworded as a whole" {
  var screen =
    Screen.with_bicycle_searches("Bicicleta\nNo incluye:\n- casco\n- luces y candado\nTalla M")
  expect screen.reword_search("casco bicicleta").contains("be rid of: 3, popularity 1,270")
  _ = screen.press("\r")
  expect screen.app.text() == "Bicicleta\nSe vende solo lo descrito\nTalla M"
}

test "a list with no offer is in the field line for line, and keeps its line breaks" {
  lines: List<Text> = ["No incluye:", "- casco", "- soporte para móvil"]
  text = "Bicicleta\n{lines.join(each("\n", "\r\n"))}\nTalla M"
  var screen = Screen.with_bicycle_searches(text)
  shown = dialog_rows(screen.reword_search("casco bicicleta"))
  expect shown[..3] == lines and shown[4..7] == lines

  _ = screen.press("{up}{end} rojo\r")
  expect screen.app.text() == text.replace("casco", "casco rojo")
}

test "in the field, undo and redo leave the ad alone, and Ctrl-J starts a line" {
  var screen = Screen.with_bicycle_searches("Bic")
  _ = screen.press("i{ctrl_o}s{ctrl_z}{ctrl_z}")
  expect screen.field() == "Bici" and screen.app.text() == "Bici"
  _ = screen.press("{ctrl_r}\nrojas")
  expect screen.field() == "Bicis\nrojas" and screen.app.text() == "Bici"
}

table Edge | text: Str {
  nothing  | ""
  spaces   | "  "
  accent   | "\u{301}"
  joined   | " \u{301}"
  selector | "\u{fe0f}"
  line     | "\r\n"
}

test "a rewording changes just its passage, to the very text that was previewed" (
  before: Edge,
  after: Edge,
  typed: Edge,
  word: Text,
) {
  (head, tail) = ("Bicicleta.\n{before.text}", "{after.text}\nRoja")
  text = "{head}Sin casco.{tail}"
  var screen = Screen.with_bicycle_searches(text)
  _ = screen.reword_search("casco bicicleta")
  screen.session.send_event(:paste(typed.text + word))
  _ = screen.press("")

  open = copy screen.app.rewording else panic("it's open")
  _ = screen.press("\r")
  expect screen.app.text() == open.preview.draft.text
  expect screen.app.text() == text[..open.passage.start] + open.field.text() + tail
  screen.app.undo()
  expect screen.app.text() == text
}

test "an emptied field shows that the price would go, and leaves the line break" {
  var screen = Screen.with_bicycle_searches(bicycle_ad)
  _ = screen.reword_search("bicicleta negociable")
  expect preview_rows(screen.press(ctrl_u)) == [
    "It would lose: 1, popularity 1,250",
    "1,250 bicicleta <300",
    "It would be rid of: 1, popularity 390",
    "390 bicicleta negociable negociable",
    "3 searches would then find it by accident.",
    "The price would go from 180 € to none.",
  ]
  expect screen.press("Precio: 99,5").contains("The price would go from 180 € to 99.50 €.")
  expect not screen.press("{ctrl_u}180,00 euros").contains("The price")

  _ = screen.press("{ctrl_u}\r")
  expect screen.app.text() == bicycle_ad.lines()[0] + "\n"
}

test "the preview follows the field" {
  var screen = Screen.with_bicycle_searches(bicycle_ad)
  expect preview_rows(screen.reword("luces"))
    == ["No search would change.", "4 searches would then find it by accident."]
  expect screen.field() == "Vendo bicicleta con luces."

  expect preview_rows(screen.press("{ctrl_u}Vendo bicicleta sin luces.")) == [
    "It would attract by accident: 1, popularity 120",
    "120 luces",
    "5 searches would then find it by accident.",
  ]
  expect preview_rows(screen.press("{ctrl_u}Vendo bicicleta con casco.")) == [
    "It would lose: 1, popularity 120",
    "120 luces",
    "It would now promise: 1, popularity 870",
    "870 casco bicicleta casco",
    "3 searches would then find it by accident.",
  ]
}

test "the preview is of the whole ad, so a lack that's said twice stays" {
  var screen = Screen.with_bicycle_searches("Bicicleta. Sin casco. Casco no incluido.")
  shown = screen.reword_search("casco bicicleta")
  expect dialog_rows(shown)[0] == "Sin casco."
  expect preview_rows(shown)
    == ["No search would change.", "1 search would then find it by accident."]
}

test "the preview is of the whole ad, so it sees a new opener deny the lines under it" {
  var screen = Screen.with_bicycle_searches("Bicicleta\nExtras:\n- luces")
  _ = screen.reword("Extras")
  expect preview_rows(screen.press("{ctrl_u}No incluye:"))[..2]
    == ["It would attract by accident: 1, popularity 120", "120 luces"]
}

// When "roja, sin casco ni cesta" becomes "azul, casco, sin timbre", `word` is in this group.
table Shift | heading: Str                   | word: Str {
  lost      | "It would lose"                | "roja"
  attracted | "It would attract by accident" | "timbre"
  promised  | "It would now promise"         | "casco"
  rid_of    | "It would be rid of"           | "cesta"
  gained    | "It would gain"                | "azul"
}

type GroupSize = Int where 0 <= it <= 12

test "at 80 by 24 the numbers stay in sight, and the pages show every search" (
  sizes: [GroupSize; 5],
  digits: Digits,
  is_long: Bool,
) {
  popularity = Int(10).pow(digits) - 1
  var file = "1 moto\n", queries = List<Text>(), numbers = List<Text>()
  for shift in Shift.all {
    size = sizes[Int(shift)]
    for n in 0..size { queries.push("{shift.word} -{n}") }
    if size > 0 {
      numbers.push("{shift.heading}: {size}, popularity {(size * popularity).with_commas()}")
    }
  }

  for query in queries { file.add("{popularity} {query}\n") }
  numbers.push("{sizes[1].with_noun("search", "searches")} would then find it by accident.")
  numbers.push("The price would go from 180 € to 150 €.")

  padding = if is_long { "Orbea, ".repeat(70) } else { "" }
  var screen = Screen.with_searches(file, "{padding}180 €, roja, sin casco ni cesta", (80, 24))
  _ = screen.press("{ctrl_o}{ctrl_u}")
  screen.session.send_event(:paste("{padding}150 €, azul, casco, sin timbre"))
  top = screen.press("")

  var seen = List<Text>(), shown = copy top, pages = 0
  loop {
    listed = preview_rows(shown)
    expect listed.filter(row => row.contains("would") and not row.starts_with("No ")) == numbers
    expect dialog_rows(shown).last() == rewording_keys
    for row in listed.filter(row => not row.contains("would")) {
      seen.push_unique(row.words().list()[1..3].join(" "))
    }

    next = screen.press(page_down)
    if next == shown { break }
    (shown, pages) = (next, pages + 1)
  }

  expect seen == queries
  expect screen.press(page_up.repeat(pages)) == top
}

test "the lists start at their top after a change to the field, and when it's opened again" {
  var screen = Screen.with_searches(shimano_searches(0, 40, 0, 9), "Shimano, sin casco", (80, 24))
  top = preview_rows(screen.press(ctrl_o))
  scrolled = preview_rows(screen.press(page_down))
  expect scrolled != top and preview_rows(screen.press(left)) == scrolled
  expect preview_rows(screen.press("x")) == top

  _ = screen.press(page_down + escape)
  expect preview_rows(screen.press(ctrl_o)) == top
}

test "accepting any rewording moves the searches as its dialog showed" (
  fragments: List<Fragment>,
  typed: List<Fragment>,
  is_cleared: Bool,
  words_back: u8,
) {
  set_time_limit(120s)
  text = "Bici{fragments.map(fragment => fragment.text).join("")}"
  var screen = Screen.with_searches(rival_searches + "\n512 casco", text, (80, 24))
  _ = screen.press(word_left.repeat(1 + words_back % 8) + ctrl_o)
  if is_cleared { _ = screen.press(ctrl_u) }
  shown = screen.press(typed.map(fragment => fragment.text).join(""))
  (old_found, old_accidents) = (screen.total(:found), screen.total(:by_accident))
  _ = screen.press("\r")

  (found, accidents) = (screen.total(:found), screen.total(:by_accident))
  expect total_under(shown, "It would lose:") == old_found & ~(found | accidents)
  expect total_under(shown, "It would attract by accident:") == accidents & ~old_accidents
  expect total_under(shown, "It would now promise:") == old_accidents & found
  expect total_under(shown, "It would be rid of:") == old_accidents & ~(found | accidents)
  expect total_under(shown, "It would gain:") == found & ~(old_found | old_accidents)
  expect shown.contains("No search would change.")
    == (found == old_found and accidents == old_accidents)
  expect shown.contains(" {Int(accidents.count_ones()).with_noun("search", "searches")} would then")
}
