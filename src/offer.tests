import ./model { Draft, Sentence }

// The offer for the passage that has the ad's first word.
fn offered(text: Str) -> Text {
  draft = Ad.read(text)
  for_passage(draft, passage.around(draft, 0)) else "none"
}

test offered {
  "No es eléctrica. Sin frenos."                 => "Funciona solo a pedales."
  "No incluye casco ni candado."                 => "Se vende solo lo descrito."
  "Precio: 180,50 €, no negociable."             => "Precio: 180,50 €, precio fijo."
  "¡SIN ÓXIDO, sin casco, sin golpes!"           => "¡En buen estado, se vende solo lo descrito!"
  "sin óxido, Orbea, Sin golpes"                 => "en buen estado, Orbea, En buen estado"
  "Orbea - Casco - no incluido / talla M"        => "Orbea - Se vende solo lo descrito / talla M"
  "Orbea — sin golpes🚲roja"                     => "Orbea — en buen estado🚲roja"
  "No, no es eléctrica"                          => "Funciona solo a pedales"
  "No incluye:\n- casco\n- luces y candado"      => "Se vende solo lo descrito"
  "Bici, no incluye:\r\n\r\n* casco\r\n* motor." => "Bici, se vende solo lo descrito, funciona solo a pedales."
  "Bici Orbea con luces."                        => "none"
  "No incluye casco ni frenos."                  => "none"
  "Bici Orbea sin golpes."                       => "none"
  "No acepto cambios."                           => "none"
  "Sin casco, Orbea sin golpes"                  => "none"
  "Sin casco, Orbea, sin frenos"                 => "none"
  "No incluye:\n- casco\n- soporte para móvil"   => "none"
  "Orbea * sin golpes"                           => "none"
  "Orbea—sin golpes"                             => "none"
}

// This model knows what each clause that it writes means. One with no wordings names a thing that's
// there, and "?" stands for a lack or an exception that's in the way of an offer.
table Part  | text: Str                     | wordings: Str {
  brand     | "Orbea"                       | ""
  brakes    | "con frenos nuevos"           | ""
  price     | "Precio: 1.200,50 €"          | ""
  undamaged | "Sin golpes"                  | "en buen estado"
  rustless  | "no tiene óxido"              | "en buen estado"
  plain     | "no es eléctrica ni plegable" | "funciona solo a pedales+cuadro rígido"
  bare      | "Casco no incluido"           | "se vende solo lo descrito"
  unworded  | "sin casco ni frenos"         | "?"
  mixed     | "sin golpes y con luces"      | "?"
  exception | "salvo unos arañazos"         | "?"
  excepted  | "sin óxido EXCEPTO el casco"  | "?"
}

table Cut | text: Str {
  comma   | ", "
  dash    | " - "
  slash   | " / "
  emoji   | " ✅ "
}

type Parts = List<(Part, Cut)> where 1 <= it.size <= 6

fn written(parts: [(Part, Cut)]) -> Text {
  parts.map(((part, cut)) => part.text + cut.text).join("")
}

fn model_offer(parts: [(Part, Cut)]) -> Text {
  if parts.any(((part, _)) => part.wordings == "?") { return "none" }
  if parts.all(((part, _)) => part.wordings == "") { return "none" }

  var text = ""
  for run in parts.chunks_by(((part, _)) => part.wordings == "") {
    if run[0].0.wordings == "" {
      text.add(written(run))
      continue
    }

    said = Set.of(run.flat_map(((part, _)) => part.wordings.split('+').list())).keys().join(", ")
    initial = if run[0].0.text[0] is 'A'..='Z' { said[..1].upper_ascii() } else { said[..1] }
    text.add(initial + said[1..] + run[run.size - 1].1.text)
  }

  text.trim()
}

test "an offer agrees with the model" (parts: Parts) {
  expect offered(written(parts)) == model_offer(parts)
}

table Mark | text: Str {
  colon    | ":"
  space    | " "
  bold     | "*"
  bracket  | ")"
  quote    | "»"
  dash     | " —"
  emoji    | "👇"
}

// The offer wouldn't be about what she says after the colon, but would seem to be.
test "there's no offer with a colon after the last word, and other marks stay as they are" (
  parts: Parts,
  marks: List<Mark>,
) {
  said = "{written(parts)}sin golpes"
  ending = marks.map(mark => mark.text).join("").trim_end()
  expected = if ending.has(':') or offered(said) == "none" {
    "none"
  } else {
    offered(said) + ending
  }

  expect offered("{said}{ending}{each("", "\n- frenos", "\r\n\r\nFrenos")}") == expected
}

test "an offer keeps brackets paired" {
  (text, expected) = each(
    ("Orbea ✅ Casco (no incluido) ✅ 1.200 €", "Orbea ✅ Se vende solo lo descrito ✅ 1.200 €"),
    ("(Sin golpes)", "(En buen estado)"),
    ("[ (sin golpes) ] sin óxido.", "en buen estado."),
    ("Casco ( [no incluido] ), roja", "Se vende solo lo descrito, roja"),
    ("Casco (no incluido, talla M)", "(Se vende solo lo descrito, talla M)"),
    ("Casco (no incluido. Talla M)", "(Se vende solo lo descrito."),
    ("Bici (roja, sin golpes) sin óxido", "Bici (roja, en buen estado)"),
    ("Sin golpes :) sin óxido =(", "En buen estado =("),
    ("Sin golpes :) sin óxido :(", "none"),
  )

  expect offered(text) == expected
}

table Piece | text: Str {
  thing     | " Orbea "
  undamaged | " sin golpes "
  rigid     | " no plegable "
  backwards | " no incluido "
  comma     | ", "
  emoji     | " ✅ "
  round     | "("
  square    | "["
  close     | ""
}

// Each bracket is closed at a `close`, or else at the end.
fn with_paired_brackets(pieces: [Piece]) -> Text {
  var text = "Orbea, ", closers = List<Text>()
  for piece in pieces {
    text.add(if piece is :close { closers.pop() else "" } else { piece.text })
    if piece is :round | :square {
      closers.push(if piece is :round { ")" } else { "]" })
    }
  }

  text + closers.reversed().join("")
}

fn has_paired_brackets(text: Str) -> Bool {
  var left = text.bytes.filter(byte => "()[]".has(byte)).into_text() else panic("they're ASCII")
  while left.contains("()") or left.contains("[]") {
    left = left.replace("()", "").replace("[]", "")
  }

  left.is_empty()
}

test "brackets that were paired still are, wherever they were" (pieces: List<Piece>) {
  draft = Ad.read(with_paired_brackets(pieces))
  found = passage.around(draft, 0)
  wording = for_passage(draft, found) else return
  expect has_paired_brackets(found.replaced(draft.text, wording))
}

test "there's no offer that drops a lack that wasn't read, or that denies its own wording" {
  text = each(
    "Casco, no incluido, sin golpes",
    "Frenos - no tiene - sin óxido",
    "Sin golpes, pero no va",
    "La bici no incluye:\n- casco",
    "La bici no incluye - casco",
  )

  expect offered(text) == "none"
}

test "a negation that denies a word in the next clause, or hands over to another, hides nothing" {
  text = each("Orbea ✅ no incluye ✅ casco", "Orbea, no incluye ningún casco")
  expect offered(text).starts_with("Orbea")
    and offered(text).ends_with(" se vende solo lo descrito")
}

// The model's lights have a wording, and its saddles, brakes and keys have none.
test "an offer keeps every thing that's there, and every lack that has no wording" (
  sentences: List<Sentence>,
) {
  said = Draft.of(sentences)
  draft = Ad.read(said.text)
  for at, token in said.tokens {
    if not token.is_absent or token.name != "light" { continue }
    found = passage.around(draft, at)
    wording = for_passage(draft, found) else continue
    reworded = Ad.read(found.replaced(draft.text, wording))
    for thing in model.Thing.all {
      for is_absent in [false, true] {
        if is_absent and thing is :light { continue }
        expect times_said(reworded, thing, is_absent)
          == said.tokens.count(each => each.name == thing.name and each.is_absent == is_absent)
      }
    }
  }
}

fn times_said(draft: Ad, thing: model.Thing, is_absent: Bool) -> Int {
  var times = 0
  for at, word in draft.words {
    spelling = draft.text[word.start..word.end]
    if spelling == thing.singular or spelling == thing.plural {
      if draft.is_absent[at] == is_absent { times += 1 }
    }
  }

  times
}
