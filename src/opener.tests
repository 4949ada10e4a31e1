import ./denial_samples { Opening, Token, spell }
import ./helpers { absences, absent_in, verdict }

test "“no se incluye” opens a list only with a colon or an article before the first thing" {
  opener = "No se {each("incluye", "incluyen")}{each("", ":")}"
  article = each("", "el", "la", "los", "las", "un", "una", "unos", "unas")
  expect absent_in("{opener} {article} casco, cesta y luces") == "casco cesta luces"

  other = each("en el precio", "con el", "de", "su", "ningún", "-", "❌")
  expect absent_in("{opener} {other} casco, cesta y luces") == "casco"
  expect absent_in("No incluye: {opener} en el precio casco y luces") == "casco luces"
}

test "“No incluidos” opens a list only with its colon, at the start of a line or a sentence" {
  expect absent_in("{each("", "Bici. ", "Bici\n- ")}No incluidos: casco y luces") == "casco luces"
  expect absent_in("Bici{each(" ", ", ", " - ", " (")}no incluidos: casco y luces") == "casco"
  expect absent_in("No incluidos{each(" ", " - ", "—")}casco y luces") == "casco"
}

test "“no se incluyen” and “No incluidas:” open lists of what isn't included" {
  text =
    "Bici. No se incluyen el casco, luces y candado. No incluidas: cesta, bomba o parrilla. Talla M"
  expect verdict(each("bici", "talla"), text) == :found
  expect verdict(each("casco", "luces", "candado", "cesta", "bomba", "parrilla"), text)
    == :by_accident
}

test "what a thing isn't included in begins no list" {
  text = "El casco no se incluye en la venta y las luces son nuevas"
  expect verdict("luces", text) == :found and verdict("casco", text) == :by_accident
}

// What's just before an opener. A participle is one only where it begins a sentence.
table Prelude | text: Str           | begins_sentence: Bool {
  space       | " "                 | false
  bracket     | " ("                | false
  dash        | " - "               | false
  stop        | ". "                | true
  line        | "\n"                | true
  bullet      | "\n- "              | true
  in_a_list   | "\nNo incluye:\n- " | true
}

table Colon | text: Str {
  spaced    | ": "
  bold      | " :* "
  long_dash | ": — "
  emoji     | ": ❌ "
  comma     | ":, "
  line      | ":\n"
  bullet    | ":\n- "
  later     | ":\r\n\r\n  • "
}

// "Lo siguiente" is what's missing, and so nothing before the opener is.
fn expect_read_as_if_unannounced(earlier: Str, prelude: Prelude, rest: Str) {
  for opening in Opening.all {
    if opening.kind is :participle and not prelude.begins_sentence { continue }
    lead = earlier + prelude.text + opening.text
    expect absences("{lead} lo siguiente{rest}")
      == absences("{lead} la cesta") + absences(lead + rest)[words.split(lead).size..]
  }
}

test "whatever follows “lo siguiente:” is read as it would be without those words" (
  earlier: List<Token>,
  prelude: Prelude,
  colon: Colon,
  lines: List<List<Token>>,
) {
  rest = colon.text + lines.map(tokens => spell(tokens)).join("\n- ")
  expect_read_as_if_unannounced(spell(earlier), prelude, rest)
}

test "every opener can have “lo siguiente” before every kind of list" {
  (prelude, colon) = (each(Prelude.all), each(Colon.all))
  for lead in ["", "el ", "ningún ", "en el precio ", "y ", "extras: ", "no incluido - "] {
    for list in ["casco", "casco, cesta", "casco, cesta y luces", "casco\n- cesta ni luces"] {
      expect_read_as_if_unannounced("Bici", prelude, colon.text + lead + list)
    }
  }
}

test "“lo siguiente” anywhere else is a heading like any other" {
  lead = each(
    "Sin lo siguiente:",
    "No tiene lo siguiente:",
    "Bici, no incluido lo siguiente:",
    "No incluye: lo siguiente:",
    "No incluye - lo siguiente:",
    "No incluye el siguiente:",
    "No incluye lo siguiente —",
  )

  expect absent_in("{lead}{each(" ", "\n- ")}casco") == "siguiente"
}
