// What the seller sees for ads with lists, exceptions and price labels. The rules for reading them
// are tested beside the modules that read.
import ./keys { backspace, end, up }
import ./screen { Screen, dialog_rows, panel }

fn listed_for(text: Str, name: Str) -> List<Text> {
  var screen = Screen.with_thing_searches(text)
  panel(screen.press(""), name)
}

// Returns what's offered for the passage that has this word.
fn offer_at(text: Str, word: Str) -> Text? {
  var screen = Screen.with_thing_searches(text)
  has_offer = screen.reword(word).contains("Say this instead, if it's true:")
  if has_offer { screen.field() } else { none }
}

test "the lines of a list are denied only while its opener has its colon" {
  text = "No se incluyen:\n\n- pedales\n\n- Talla M"
  var screen = Screen.with_searches("9 pedales\n8 talla", text, (100, 30))
  opened = screen.press("{up.repeat(4)}{end}")
  expect panel(opened, "By accident") == ["9 pedales pedales"]
  expect panel(opened, "Found") == ["8 talla"]

  edited = screen.press(backspace)
  expect screen.app.text() == text.replace(":", "")
  expect panel(edited, "Found") == ["9 pedales", "8 talla"]
}

test "no offer turns the lines under a heading into a promise" {
  text = each(
    "Sin golpes, pero no tiene:\n- frenos",
    "No incluye accesorios:\n- casco",
    "*No incluye accesorios:*\n- casco",
  )

  expect offer_at(text, if text.contains("golpes") { "golpes" } else { "accesorios" }) is none
  expect offer_at("No incluye:\n- casco\n- luces", "casco") == "Se vende solo lo descrito"
}

test "a list can open after a “|” or a “;”, but only the “;” begins a passage" {
  (barred, ended) =
    ("Bicicleta | No incluidos: casco y luces", "Bicicleta; no incluidos: casco y luces")
  for text in [barred, ended] {
    expect listed_for(text, "Found") == ["900 bicicleta"]
    expect listed_for(text, "By accident: 2, popularity 990")
      == ["870 casco casco", "120 luces luces"]
  }

  expect offer_at(barred, "casco") is none
  var screen = Screen.with_thing_searches(ended)
  _ = screen.reword_search("casco")
  _ = screen.press("\r")
  expect screen.app.text() == "Bicicleta; se vende solo lo descrito"
}

test "“lo siguiente” hides nothing in a list of what isn't included, which has no offer" {
  list = each(
    "No se incluye lo siguiente: casco, luces y candado.",
    "No incluye lo siguiente:\n- casco\n- luces\n- candado",
  )

  text = "Vendo bicicleta. {list}"
  expect listed_for(text, "Found") == ["900 bicicleta"]
  expect listed_for(text, "By accident: 3, popularity 1,270").size == 3
  expect offer_at(text, each("incluye", "casco")) is none
}

test "one thing after “lo siguiente” is absent" {
  text = "Vendo bicicleta. No incluye lo siguiente: casco."
  expect listed_for(text, "By accident") == ["870 casco casco"]
}

test "an exception to a lack is a real find, and its passage is left for her to reword" {
  exception = each(", salvo el casco", " excepto el casco", " (salvo el casco)")
  said = "No incluye accesorios{exception}."
  var screen = Screen.with_thing_searches("Vendo bicicleta. {said}")
  shown = screen.press("")
  expect panel(shown, "Found: 2, popularity 1,770") == ["900 bicicleta", "870 casco"]
  expect panel(shown, "By accident") == ["40 accesorios accesorios"]

  _ = screen.reword_search("accesorios")
  expect screen.field() == said
}

test "no offer hides a fault that she has declared" {
  text = "Sin golpes, salvo unos arañazos."
  expect listed_for(text, "Found") == ["70 arañazos"]
  expect listed_for(text, "By accident") == ["90 golpes golpes"]
  expect offer_at(text, "golpes") is none
}

test "an exception to anything but a lack is absent, and only its own sentence has no offer" {
  perfect = "En perfecto estado, salvo unos arañazos."
  expect listed_for(perfect, "By accident") == ["70 arañazos arañazos"]
  expect offer_at(perfect, "arañazos") is none

  text = "Sin golpes. Incluye todo salvo el casco."
  expect listed_for(text, "By accident") == ["870 casco casco", "90 golpes golpes"]
  expect offer_at(text, "golpes") == "En buen estado." and offer_at(text, "casco") is none
}

test "an exception in a list under “lo siguiente” is a real find, and the list has no offer" {
  text = "Vendo bicicleta. No incluye lo siguiente:\n- accesorios, salvo el casco\n- luces"
  expect listed_for(text, "Found: 2, popularity 1,770") == ["900 bicicleta", "870 casco"]
  expect listed_for(text, "By accident: 2, popularity 160")
    == ["120 luces luces", "40 accesorios accesorios"]
  expect offer_at(text, each("accesorios", "luces")) is none
}

test "a line under “salvo:” is a passage of its own, and has an offer" {
  var screen = Screen.with_thing_searches("Todo perfecto, salvo:\n- no tiene luces")
  expect dialog_rows(screen.reword_search("luces"))[..3]
    == ["- no tiene luces", "Say this instead, if it's true:", "- se vende solo lo descrito"]
}

test "the whole of a spaced price is in the title, and in bold" {
  var screen = Screen.new("Precio: 31 250 € talla 54")
  expect screen.press("").contains("Your ad, 31250 €")
  bold = screen.render().runs()[1].filter(run => run.style.bold and not run.text.contains("│"))
  expect bold.map(run => run.text) == ["31", "250"]
}

test "a longer label, or one with a mark after its colon, outranks an earlier amount" {
  (line, asked) = each(
    ("Precio final: 450 €", 450),
    ("Precio final 450 €", 450),
    ("Precio fijo: 450", 450),
    ("Precio (negociable): 450 €", 450),
    ("Precio: ¡450 €!", 450),
    ("Precio:\n450 €", 450),
    ("Precio de venta: 1 200 €", 1200),
  )

  var screen = Screen.with_thing_searches("Vendo bicicleta. Casco aparte por 20 €.\n{line}")
  shown = screen.press("")
  expect shown.contains("Your ad, {asked} €")
  expect panel(shown, "One term short").has("500 bicicleta <300 price <300")
}

test "a label reaches an amount on the next line past a “¡”, but not past a “•”" {
  (label, asked, name, row) = each(
    (
      "Precio (de venta):\n¡1 200,50 €!",
      "1200.50",
      "One term short",
      "500 bicicleta <300 price <300",
    ),
    ("Precio:\n• 450 €", "20", "Found", "500 bicicleta <300"),
  )

  var screen = Screen.with_thing_searches("Bicicleta. Casco 20 €.\n{label}")
  shown = screen.press("")
  expect shown.contains("Your ad, {asked} €") and panel(shown, name).has(row)
}
