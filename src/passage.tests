// The bar in `marked` comes straight before a word.
fn find_marked(marked: Str) -> (Ad, Passage) {
  draft = Ad.read(marked.replace("|", ""))
  at = draft.words.find_where(word => marked.find('|') == word.start) else panic("there's no word")
  found = around(draft, at)
  (draft, found)
}

fn passage_at(marked: Str) -> Text {
  (draft, found) = find_marked(marked)
  found.text_in(draft.text)
}

test passage_at {
  "|Bici"                                       => "Bici"
  "Bici. No es |eléctrica. Talla M"             => "No es eléctrica."
  "Bici;  ¡sin |casco!!  ¿La quieres?"          => "¡sin casco!!"
  "Bici… 🚲 Sin |casco 🚲 ... Talla M"          => "🚲 Sin casco 🚲 ..."
  "Bici\r\n\t- |Sin casco \u{a0}\r\nTalla M"    => "- Sin casco"
  "|Precio: 1.200,50 €, no negociable. Orbea"   => "Precio: 1.200,50 €, no negociable."
  "Talla 54.|Sin casco.2 luces"                 => "Sin casco."
  "Orbea • ¿Casco (|no incluido) ✅ talla M"    => "Orbea • ¿Casco (no incluido) ✅ talla M"
  "(Sin |casco.) Talla M"                       => "(Sin casco.)"
  "(Sin casco.) |Talla M"                       => "Talla M"
  "Bici.\n\"|Orbea\""                           => "\"Orbea\""
  "\u{feff}|Bici"                               => "Bici"
  "Bici. |No incluye:\n\n- casco\n* luz \nRoja" => "No incluye:\n\n- casco\n* luz"
  "Bici, no incluye:\n- casco. Mío\n-\n- |luz." => "Bici, no incluye:\n- casco. Mío\n-\n- luz."
  "No incluye:\n- |casco. 🚲\n---\nTalla M"     => "No incluye:\n- casco. 🚲"
  "No incluye:\n- casco\n\n- |luces"            => "- luces"
  "|Extras:\n- luces"                           => "Extras:"
  "No incluye accesorios:\n- |casco"            => "- casco"
}

fn reworded(marked: Str, wording: Str) -> Text {
  (draft, found) = find_marked(marked)
  found.replaced(draft.text, wording)
}

test reworded {
  "Bici.  |Sin casco.  Roja", "Azul."   => "Bici.  Azul.  Roja"
  "Bici.  |Sin casco. \t Roja", ""      => "Bici.  Roja"
  "Bici.  |Sin casco.  Roja", " "       => "Bici.     Roja"
  "Bici. |Sin casco. \r\n Roja", ""     => "Bici. \r\n Roja"
  "Bici\n|No incluye:\n- luz\nRoja", "" => "Bici\n\nRoja"
}

table Sample | text: Str {
  plain      | "Bici roja, sin casco."
  priced     | "Precio: 1.200,50 € (no negociable);"
  shouted    | "¡¡Sin golpes 🚲!!"
  unsure     | "✅ ¿casco?…"
  line       | "Orbea - talla M\n"
  list       | "No incluye:\r\n\r\n - casco.\r\n• luces y candado\r\n\r\n"
}

table Spacing | text: Str {
  none_at_all | ""
  spaces      | " \t\u{a0}"
  line        | " \n "
}

test "each word's passage is the one that it was written in" (parts: List<(Sample, Spacing)>) {
  var text = "", expected = List<(Int, Text)>()
  for (sample, spacing) in parts {
    for _ in Ad.read(sample.text).words { expected.push((text.size, sample.text.trim())) }
    text.add(sample.text + spacing.text)
  }

  draft = Ad.read(text)
  expect draft.words.size == expected.size
  for at, (start, written) in expected {
    found = around(draft, at)
    expect found.start == start and found.text_in(text) == written
  }
}

table Piece | text: Str {
  word      | "casco"
  number    | "1"
  opener    | "no incluye:"
  bullet    | "\n-"
  line      | "\r\n"
  space     | " "
  stop      | "."
  ellipsis  | "…"
  bracket   | ")"
  accent    | "\u{301}"
}

test "passages have just their words, and never overlap" (pieces: List<Piece>, other: Text) {
  draft = Ad.read(pieces.map(piece => piece.text).join("") + other)
  for at in 0..draft.words.size {
    found = around(draft, at)
    expect found.text_in(draft.text) == unicode.trim(found.text_in(draft.text))
    for next, word in draft.words {
      is_inside = found.start <= word.start and word.end <= found.end
      expect is_inside == (found.first_word <= next < found.end_word)
      if next == at { expect is_inside }
      if next == at + 1 {
        expect if is_inside {
          around(draft, next) == found
        } else {
          around(draft, next).start >= found.end
        }
      }
    }
  }
}
