import ./denial_samples { Opening, Remark, Token, spell }
import ./helpers { absences, absent_in }

test absent_in {
  "Bici con casco"                           => ""
  "Bici sin cambios"                         => "cambios"
  "No es eléctrica. Tiene luces"             => "electrica"
  "No es para niño"                          => "niño"
  "No viene con el casco"                    => "casco"
  "Le falta el sillín"                       => "sillin"
  "No tiene ningún golpe"                    => "golpe"
  "Precio no negociable"                     => "negociable"
  "Sin frenos de disco"                      => "frenos disco"
  "Sin pedales para niño"                    => "pedales"
  "Sin golpes y con luces"                   => "golpes"
  "Sin casco pero tiene candado"             => "casco"
  "Sin golpes, frenos nuevos"                => "golpes"
  "Sin golpes\nFrenos nuevos"                => "golpes"
  "Sin golpes: frenos nuevos"                => "golpes"
  "Sin golpes, frenos nuevos, ni un rasguño" => "golpes rasguño"
  "Sin golpes, frenos nuevos, no trae casco ni luces" => "golpes casco luces"
  "No incluye: casco, luces ni candado"      => "casco luces candado"
  "Bici roja. Casco y luces no incluidos"    => "casco luces"
  "Bici con casco no incluido en el precio"  => "casco"
  "Bici roja, el casco no se incluye"        => "casco"
  "Luces: sí. Casco: no. Candado: sí"        => "casco"
  "Bici roja no incluido casco"              => "casco"
  "Bici roja no incluye"                     => ""
  "No solo ligera sino rápida"               => ""
  "Sin embargo frena bien"                   => ""
  "Nada más comprarla"                       => ""
  "No dudes en llamar"                       => ""
  "no"                                       => ""
}

test "a mark ends nothing before the denial has named something, or without its spaces" {
  expect absent_in(each("Sin - casco", "No incluye ❌ casco", "No incluido - casco")) == "casco"
  expect absent_in("Bici - No incluido: ❌ casco") == "casco"
  expect absent_in("Sin casco{each("/ ", " /", "*", "® ")}luces") == "casco luces"
}

test "a long dash ends a denial only once it has named something, with or without spaces" {
  dash = each(" — ", "—")
  expect absent_in("Bici roja{dash}Casco{dash}no incluido{dash}Talla M") == "casco"
  expect absent_in("No incluye{dash}casco, luces y candado{dash}talla M") == "casco luces candado"
  expect absent_in("Sin golpes{dash}frenos ni luces") == "golpes luces"
}

test "“no se incluye” opens a list only with a colon or an article before the first thing" {
  opener = "No se {each("incluye", "incluyen")}{each("", ":")}"
  article = each("", "el", "la", "los", "las", "un", "una", "unos", "unas")
  expect absent_in("{opener} {article} casco, cesta y luces") == "casco cesta luces"

  other = each("en el precio", "con el", "de", "su", "ningún", "-", "❌")
  expect absent_in("{opener} {other} casco, cesta y luces") == "casco"
  expect absent_in("No incluye: {opener} en el precio casco y luces") == "casco luces"
}

test "“No incluidos” opens a list only with its colon, at the start of a line or a sentence" {
  expect absent_in("{each("", "Bici. ", "Bici\n- ")}No incluidos: casco y luces") == "casco luces"
  expect absent_in("Bici{each(" ", ", ", " - ", " (")}no incluidos: casco y luces") == "casco"
  expect absent_in("No incluidos{each(" ", " - ", "—")}casco y luces") == "casco"
}

test "a denial stays inside its sentence" (first: List<Token>, second: List<Token>) {
  (before, after) = (spell(first), spell(second))
  apart = find_absent(words.split(before)) + find_absent(words.split(after))
  expect find_absent(words.split("{before}. {after}")) == apart
}

table Divider | text: Str {
  hyphen      | " - "
  hyphens     | " -- "
  en_dash     | "\u{a0}–\u{a0}"
  long_dash   | " — "
  slash       | " / "
  asterisk    | " * "
  tick        | " ✅ "
  tight       | "🚲"
  with_comma  | ", 👉 "
  heart       | " ❤ "
  flag        | " 🇪🇸 "
  keycap      | " 1\u{fe0f}\u{20e3} "
  information | " ℹ\u{fe0f} "
}

test "remarks that are divided by marks each deny what they would alone" (
  first: Remark,
  others: List<(Divider, Remark)>,
) {
  text = first.text + others.map(((divider, remark)) => divider.text + remark.text).join("")
  lacked = [first.lacks] + others.map(((_, remark)) => remark.lacks)
  expect absent_in(text) == lacked.filter(lacks => not lacks.is_empty()).join(" ")
}

table Unused | text: Str                | lacks: Str {
  no_use     | "Sin uso"                | "uso"
  hardly     | "Sin apenas uso"         | "uso"
  lack       | "Vendo por falta de uso" | "uso"
  not_using  | "Vendo por no usar"      | "usar"
  brand_new  | "SIN ESTRENAR"           | "estrenar"
  last       | "Sin golpes ni uso"      | "golpes uso"
  manual     | "No incluye guía de uso" | "guia uso"
}

test "“uso” hides nothing else that's said to be absent" {
  expect absent_in("Sin uso, golpes ni óxido") == "uso golpes oxido"
  expect absent_in("Sin uso o desgaste") == "uso desgaste"
  expect absent_in("Manual de uso no incluido") == "manual uso"
  expect absent_in("Sin uso, frenos nuevos") == "uso"
}

type Affirmed = bicicleta | orbea | de | la | para | talla

test "nothing that runs on after saying that it's unused is denied" (
  sayings: List<(Unused, List<Affirmed>)>,
) {
  texts = sayings.map(((unused, after)) => {
    "{unused.text} {after.map(word => "{word.name}").join(" ")}"
  })

  expect absent_in(texts.join(" ")) == sayings.map(((unused, _)) => unused.lacks).join(" ")
}

test "each way to say “not included” denies what's before it" {
  saying = each(
    "incluidas",
    "se incluyen",
    "va incluida",
    "van incluidas",
    "está incluida",
    "están incluidas",
  )
  expect absent_in("Luces no {saying}") == "luces"
}

table Saying | text: Str {
  bare       | "no incluidas"
  reflexive  | "no se incluyen"
  goes       | "no van incluidas"
  is_not     | "NO ESTÁN INCLUIDAS"
  comes      | "no vienen incluidas"
}

table Wrapping | opens: Str | closes: Str {
  run_on       | " "        | ""
  colon        | ": "       | ""
  dash         | " - "      | ""
  long_dash    | "—"        | ""
  emoji        | " ❌ "     | ""
  brackets     | " ("       | ")"
  square       | " ["       | "]"
}

fn Wrapping.around(self, remark: Str) -> Text { "{@opens}{remark}{@closes}" }

// What a thing isn't included in, or with. None of this is absent.
table Scope | text: Str {
  unsaid    | ""
  price     | " en el precio"
  sale      | " en la venta"
  bicycle   | " con la bicicleta"
  its_price | " en el precio de la bici"
  package   | " en el precio del lote"
  standard  | " de serie"
}

test "what's before “no incluido” is absent, and what it isn't included in is not" {
  remark = each(Saying.all).text + each(Scope.all).text
  expect absent_in("Bici roja. Luces de freno{each(Wrapping.all).around(remark)}") == "luces freno"
}

test "what's before “no incluido” is absent however its scope goes on" {
  scope = each("en el precio final", "con la bici roja", "en este anuncio", "por ser muy caras")
  remark = "{each(Saying.all).text} {scope}"
  expect absent_in("Luces{each(Wrapping.all).around(remark)}").starts_with("luces")
}

test "a thing that's named after “no incluido” is absent, in place of what's before it" {
  remark = "{each(Saying.all).text}{each(Scope.all).text} las luces de freno"
  expect absent_in("Bici roja{each(Wrapping.all).around(remark)}") == "luces freno"
}

test "what a second negation names is absent, in place of what's before the first" {
  wrapping = each(Wrapping.all)
  expect absent_in("Bici{wrapping.around("no se incluye {each("ningún", "nada de")} casco")}")
    == "casco"
  expect absent_in("Bici{wrapping.around("no se incluye nada más")}") == ""
  expect absent_in("Casco{wrapping.around("no se incluye en ningún caso")}").starts_with("casco")
}

test "no other denial reaches out of its brackets, or into them" {
  remark = each(Remark.all)
  expect absent_in("Orbea ({remark.text}) aluminio") == remark.lacks
  expect absent_in("Orbea (no se incluyen ni casco ni luces)") == "casco luces"
  expect absent_in("Sin golpes (frenos nuevos)") == "golpes"
}

test "“no incluido” crosses only a bracket that's straight before it" {
  saying = each(Saying.all).text
  expect absent_in("Luces {saying}{each(Scope.all).text} (talla M)") == "luces"
  expect absent_in("Orbea ({each("precio", "el precio", "que")} {saying})") == ""
}

test "a thing that it doesn't come with is absent" {
  expect absent_in("No viene incluida con pedales") == "pedales"
  expect absent_in("Orbea - no viene incluida con pedales").ends_with("pedales")
}

test "a compound is read alike whatever letter it begins with" (
  before: List<Token>,
  after: List<Token>,
) {
  expected = absences("{spell(before)} porta-bultos {spell(after)}")
  for letter in "aeouyEOUY".chars {
    expect absences("{spell(before)} {letter}-bike {spell(after)}") == expected
  }
}

test "both spellings of a conjunction deny the same things" (
  before: List<Token>,
  after: List<Token>,
) {
  left = "{spell(before)} {each("casco", "no incluye cesta, casco", "sin uso")}"
  right = "{each("", "no incluidos")} {spell(after)}"
  for (usual, other, thing) in [
    ("y", "e", "inflador"),
    ("o", "u", "óxido"),
    ("o", "U", "horquilla"),
  ] {
    expect absences("{left} {other} {thing} {right}") == absences("{left} {usual} {thing} {right}")
  }
}

test "“las de carbono” is another thing, and not what something isn't included in" {
  remark = "{each(Saying.all).text} las {each("de", "para el")} carbono"
  expect absent_in("Ruedas Mavic{each(Wrapping.all).around(remark)}") == "carbono"
}

// Only a close mark lets "salvo" make an exception to the word before it.
table Joint | text: Str  | is_close: Bool {
  space     | " "        | true
  spaces    | "\t\u{a0}" | true
  comma     | ", "       | true
  bracket   | " ("       | true
  both      | " , ( "    | true
  colon     | ": "       | false
  stop      | ". "       | false
  line      | ",\n"      | false
  dash      | " - "      | false
  tight     | " -"       | false
  long_dash | ", — "     | false
  emoji     | " ❌ "     | false
  square    | " ["       | false
  closing   | "), "      | false
  quote     | "», "      | false
}

// "Pero" ends a denial and starts none, and "nunca" is a negation wherever it is.
test "“salvo” denies nothing just after a lack, and is a negation anywhere else" (
  before: List<Token>,
  joint: Joint,
  after: List<Token>,
) {
  last = each("", " cesta", " sin cesta", "\nNo incluye:\n- cesta")
  lead = spell(before).trim_chars(ascii_set(" ,:-")) + last
  rest = "{spell(after)} luces"
  denying = absences("{lead}{joint.text}nunca {rest}")
  follows_lack = denying[..words.split(lead).size].last() == true
  expect absences("{lead}{joint.text}{each("salvo", "EXCEPTO")} {rest}")
    == if follows_lack and joint.is_close {
      absences("{lead}{joint.text}pero {rest}")
    } else {
      denying
    }
}

// What's just before an opener. A participle is one only where it begins a sentence.
table Prelude | text: Str           | begins_sentence: Bool {
  space       | " "                 | false
  bracket     | " ("                | false
  dash        | " - "               | false
  stop        | ". "                | true
  line        | "\n"                | true
  bullet      | "\n- "              | true
  in_a_list   | "\nNo incluye:\n- " | true
}

table Colon | text: Str {
  spaced    | ": "
  bold      | " :* "
  long_dash | ": — "
  emoji     | ": ❌ "
  comma     | ":, "
  line      | ":\n"
  bullet    | ":\n- "
  later     | ":\r\n\r\n  • "
}

// "Lo siguiente" is what's missing, and so nothing before the opener is.
fn expect_read_as_if_unannounced(earlier: Str, prelude: Prelude, rest: Str) {
  for opening in Opening.all {
    if opening.kind is :participle and not prelude.begins_sentence { continue }
    lead = earlier + prelude.text + opening.text
    expect absences("{lead} lo siguiente{rest}")
      == absences("{lead} la cesta") + absences(lead + rest)[words.split(lead).size..]
  }
}

test "whatever follows “lo siguiente:” is read as it would be without those words" (
  earlier: List<Token>,
  prelude: Prelude,
  colon: Colon,
  lines: List<List<Token>>,
) {
  rest = colon.text + lines.map(tokens => spell(tokens)).join("\n- ")
  expect_read_as_if_unannounced(spell(earlier), prelude, rest)
}

test "every opener can have “lo siguiente” before every kind of list" {
  (prelude, colon) = (each(Prelude.all), each(Colon.all))
  for lead in ["", "el ", "ningún ", "en el precio ", "y ", "extras: ", "no incluido - "] {
    for list in ["casco", "casco, cesta", "casco, cesta y luces", "casco\n- cesta ni luces"] {
      expect_read_as_if_unannounced("Bici", prelude, colon.text + lead + list)
    }
  }
}

test "“lo siguiente” anywhere else is a heading like any other" {
  lead = each(
    "Sin lo siguiente:",
    "No tiene lo siguiente:",
    "Bici, no incluido lo siguiente:",
    "No incluye: lo siguiente:",
    "No incluye - lo siguiente:",
    "No incluye el siguiente:",
    "No incluye lo siguiente —",
  )

  expect absent_in("{lead}{each(" ", "\n- ")}casco") == "siguiente"
}
