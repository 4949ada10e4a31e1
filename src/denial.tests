import ./helpers { absent_in }

test absent_in {
  "Bici con casco"                           => ""
  "Bici sin cambios"                         => "cambios"
  "No es eléctrica. Tiene luces"             => "electrica"
  "No es para niño"                          => "niño"
  "No viene con el casco"                    => "casco"
  "Le falta el sillín"                       => "sillin"
  "No tiene ningún golpe"                    => "golpe"
  "Precio no negociable"                     => "negociable"
  "Sin frenos de disco"                      => "frenos disco"
  "Sin pedales para niño"                    => "pedales"
  "Sin golpes y con luces"                   => "golpes"
  "Sin casco pero tiene candado"             => "casco"
  "Sin golpes, frenos nuevos"                => "golpes"
  "Sin golpes\nFrenos nuevos"                => "golpes"
  "Sin golpes: frenos nuevos"                => "golpes"
  "Sin golpes, frenos nuevos, ni un rasguño" => "golpes rasguño"
  "Sin golpes, frenos nuevos, no trae casco ni luces" => "golpes casco luces"
  "No incluye: casco, luces ni candado"      => "casco luces candado"
  "Bici roja. Casco y luces no incluidos"    => "casco luces"
  "Bici con casco no incluido en el precio"  => "casco"
  "Bici roja, el casco no se incluye"        => "casco"
  "Luces: sí. Casco: no. Candado: sí"        => "casco"
  "Bici roja no incluido casco"              => "casco"
  "Bici roja no incluye"                     => ""
  "No solo ligera sino rápida"               => ""
  "Sin embargo frena bien"                   => ""
  "Nada más comprarla"                       => ""
  "No dudes en llamar"                       => ""
  "no"                                       => ""
}

test "a mark ends nothing before the denial has named something, or without its spaces" {
  expect absent_in(each("Sin - casco", "No incluye ❌ casco", "No incluido - casco")) == "casco"
  expect absent_in("Bici - No incluido: ❌ casco") == "casco"
  expect absent_in("Sin casco{each("/ ", " /", "*", "® ")}luces") == "casco luces"
}

test "a long dash ends a denial only once it has named something, with or without spaces" {
  dash = each(" — ", "—")
  expect absent_in("Bici roja{dash}Casco{dash}no incluido{dash}Talla M") == "casco"
  expect absent_in("No incluye{dash}casco, luces y candado{dash}talla M") == "casco luces candado"
  expect absent_in("Sin golpes{dash}frenos ni luces") == "golpes luces"
}

test "lists are read as the README says" {
  expect absent_in("No incluye casco, luces ni candado.") == "casco luces candado"
  expect absent_in("Casco, luces y candado no incluidos") == "luces candado"
  expect absent_in(each("Sin casco y luces", "No incluye casco - luces")) == "casco"
  expect absent_in("No incluye casco, frenos nuevos y talla M") == "casco frenos nuevos talla m"
}

test "lists in lines are read as the README says" {
  expect absent_in("No incluye:\n- casco\n- luces y candado") == "casco luces candado"
  expect absent_in("No incluye accesorios:\n- casco") == "accesorios"
  expect absent_in("No incluye:\n{each("1.", "❌", "–", "—")} casco") == ""
  expect absent_in("No incluye:\n- casco{each("\n\n- ", ", ")}luces") == "casco"
  expect absent_in("El casco no se incluye:\n- está roto") == "casco roto"
}

test "only a closed list after “no incluye” is denied as a whole" {
  expect absent_in("No incluye casco, luces") == "casco"
  expect absent_in("No incluye casco, con luces y candado") == "casco"
  expect absent_in("No incluye casco o tiene luces") == "casco"
  expect absent_in("No incluye casco, candado y lleva luces") == "casco candado"
  expect absent_in("No incluye casco y sin golpes y frenos nuevos") == "casco golpes"
  expect absent_in("No incluye luz roja y blanca, casco y bomba") == "luz roja blanca casco bomba"
  expect absent_in("No incluye casco ni candado, frenos nuevos y talla M") == "casco candado"
  expect absent_in("No incluye casco\ny luces") == "casco"
  expect absent_in("No, incluye casco y luces") == ""
  expect absent_in("No tiene casco, candado o luces") == "casco"
  expect absent_in("No incluye casco: tiene luces y candado") == "casco"
  expect absent_in("No incluye casco, frenos: disco y tambor") == "casco"
}

test "“no se incluye” opens a list only with a colon or an article before the first thing" {
  opener = "No se {each("incluye", "incluyen")}{each("", ":")}"
  article = each("", "el", "la", "los", "las", "un", "una", "unos", "unas")
  expect absent_in("{opener} {article} casco, cesta y luces") == "casco cesta luces"

  other = each("en el precio", "con el", "de", "su", "ningún", "-", "❌")
  expect absent_in("{opener} {other} casco, cesta y luces") == "casco"
  expect absent_in("No incluye: {opener} en el precio casco y luces") == "casco luces"
}

test "“No incluidos” opens a list only with its colon, at the start of a line or a sentence" {
  expect absent_in("{each("", "Bici. ", "Bici\n- ")}No incluidos: casco y luces") == "casco luces"
  expect absent_in("Bici{each(" ", ", ", " - ", " (")}no incluidos: casco y luces") == "casco"
  expect absent_in("No incluidos{each(" ", " - ", "—")}casco y luces") == "casco"
}

type Token = no | sin | ni | incluido | incluye | la | se | y | con | casco | comma | colon | dash

test "a denial stays inside its sentence" (first: List<Token>, second: List<Token>) {
  (before, after) = (spell(first), spell(second))
  apart = find_absent(words.split(before)) + find_absent(words.split(after))
  expect find_absent(words.split("{before}. {after}")) == apart
}

fn spell(tokens: [Token]) -> Text {
  tokens
    .map(token => "{token.name}")
    .join(" ")
    .replace("comma", ",")
    .replace("colon", ":")
    .replace("dash", "-")
}

// Each kind of opener has its own rule for what may come before it and after it.
type Kind = active | reflexive | participle

// Every opener is here. The tests put each in every setting that it opens a list in.
table Opening | text: Str        | kind: Kind {
  it          | "No incluye"     | :active
  they        | "NO INCLUYEN"    | :active
  i           | "no incluyo"     | :active
  reflexive   | "No se incluye"  | :reflexive
  plural      | "no se incluyen" | :reflexive
  masculine   | "No incluido"    | :participle
  feminine    | "NO INCLUIDA"    | :participle
  masculines  | "no incluidos"   | :participle
  feminines   | "No incluidas"   | :participle
}

// What's between an opener and its first item. `lacks` has the words of a heading, which are absent
// too. An active opener takes all of these.
table Approach | text: Str                     | lacks: Str    | suits_reflexive: Bool | suits_participle: Bool {
  space        | " "                           | ""            | true                  | false
  colon        | ": "                          | ""            | true                  | true
  tight        | ":"                           | ""            | true                  | true
  spaced       | " : "                         | ""            | true                  | true
  in_price     | " en el precio "              | ""            | false                 | false
  not_any      | " ningún "                    | ""            | false                 | false
  headed       | " accesorios: "               | "accesorios " | true                  | false
  described    | " ningún extra para ciudad: " | "extra "      | false                 | false
  dashed       | ": — "                        | ""            | false                 | true
  crossed      | ": ❌ "                       | ""            | false                 | true
  none_of      | ": ningún "                   | ""            | false                 | true
}

fn Approach.suits(self, opening: Opening) -> Bool {
  match opening.kind {
    :active => true
    :reflexive => @suits_reflexive
    :participle => @suits_participle
  }
}

// `lacks` has the words of the item that name what's missing.
table Item | text: Str            | lacks: Str {
  helmet   | "casco"              | "casco"
  basket   | "la cesta"           | "cesta"
  light    | "luz de freno"       | "luz freno"
  rack     | "porta-bultos"       | "porta bultos"
  mount    | "soporte para móvil" | "soporte"
  lock     | "candado sin llave"  | "candado llave"
  manual   | "manual de uso"      | "manual uso"
}

table Closer | text: Str {
  y          | " y "
  e          | " e "
  o          | " o "
  ni         | " ni "
  comma_y    | ", y "
}

// Each of these says what there is.
table AfterList | text: Str {
  nothing       | ""
  sentence      | ". Timbre y bomba"
  remark        | ", talla M"
  has           | " y tiene timbre y bomba"
  carries       | ", lleva timbre y bomba"
  also          | " y además trae timbre"
  along         | " y con timbre"
  but           | " pero sí timbre y bomba"
}

test "a list of what isn't included denies all of its items, and nothing else" (
  approach: Approach,
  first: Item,
  middle: List<Item>,
  closer: Closer,
  last: Item,
  after_list: AfterList,
) {
  leading = [first] + middle
  list = "{leading.map(item => item.text).join(", ")}{closer.text}{last.text}"
  lacked = approach.lacks + (leading + [last]).map(item => item.lacks).join(" ")
  for opening in Opening.all.filter(opening => approach.suits(opening)) {
    for start in ["Bici roja. ", "Bici roja. \n"] {
      expect absent_in("{start}{opening.text}{approach.text}{list}{after_list.text}") == lacked
    }
  }
}

table Remark | text: Str                    | lacks: Str {
  bicycle    | "Bici roja"                  | ""
  pair       | "frenos y ruedas"            | ""
  included   | "Incluye timbre y bomba"     | ""
  knocks     | "Sin golpes"                 | "golpes"
  joined     | "sin luces/porta-bultos"     | "luces porta bultos"
  not_even   | "ni un rasguño"              | "rasguño"
  unclosed   | "Sin óxido, talla M"         | "oxido"
  list       | "No incluye casco y candado" | "casco candado"
  open_list  | "No incluye cesta, talla M"  | "cesta"
  announced  | "No incluye: ❌ cesta"       | "cesta"
  backwards  | "Casco no incluido"          | "casco"
  dashed     | "Cesta - no incluida"        | "cesta"
  long_dash  | "Bomba — no incluida"        | "bomba"
  answered   | "Luces: no"                  | "luces"
}

table Divider | text: Str {
  hyphen      | " - "
  hyphens     | " -- "
  en_dash     | "\u{a0}–\u{a0}"
  long_dash   | " — "
  slash       | " / "
  asterisk    | " * "
  tick        | " ✅ "
  tight       | "🚲"
  with_comma  | ", 👉 "
  heart       | " ❤ "
  flag        | " 🇪🇸 "
  keycap      | " 1\u{fe0f}\u{20e3} "
  information | " ℹ\u{fe0f} "
}

test "remarks that are divided by marks each deny what they would alone" (
  first: Remark,
  others: List<(Divider, Remark)>,
) {
  text = first.text + others.map(((divider, remark)) => divider.text + remark.text).join("")
  lacked = [first.lacks] + others.map(((_, remark)) => remark.lacks)
  expect absent_in(text) == lacked.filter(lacks => not lacks.is_empty()).join(" ")
}

table Unused | text: Str                | lacks: Str {
  no_use     | "Sin uso"                | "uso"
  hardly     | "Sin apenas uso"         | "uso"
  lack       | "Vendo por falta de uso" | "uso"
  not_using  | "Vendo por no usar"      | "usar"
  brand_new  | "SIN ESTRENAR"           | "estrenar"
  last       | "Sin golpes ni uso"      | "golpes uso"
  manual     | "No incluye guía de uso" | "guia uso"
}

test "“uso” hides nothing else that's said to be absent" {
  expect absent_in("Sin uso, golpes ni óxido") == "uso golpes oxido"
  expect absent_in("Sin uso o desgaste") == "uso desgaste"
  expect absent_in("Manual de uso no incluido") == "manual uso"
  expect absent_in("Sin uso, frenos nuevos") == "uso"
}

type Affirmed = bicicleta | orbea | de | la | para | talla

test "nothing that runs on after saying that it's unused is denied" (
  sayings: List<(Unused, List<Affirmed>)>,
) {
  texts = sayings.map(((unused, after)) => {
    "{unused.text} {after.map(word => "{word.name}").join(" ")}"
  })

  expect absent_in(texts.join(" ")) == sayings.map(((unused, _)) => unused.lacks).join(" ")
}

test "each way to say “not included” denies what's before it" {
  saying = each(
    "incluidas",
    "se incluyen",
    "va incluida",
    "van incluidas",
    "está incluida",
    "están incluidas",
  )
  expect absent_in("Luces no {saying}") == "luces"
}

table Saying | text: Str {
  bare       | "no incluidas"
  reflexive  | "no se incluyen"
  goes       | "no van incluidas"
  is_not     | "NO ESTÁN INCLUIDAS"
  comes      | "no vienen incluidas"
}

table Wrapping | opens: Str | closes: Str {
  run_on       | " "        | ""
  colon        | ": "       | ""
  dash         | " - "      | ""
  long_dash    | "—"        | ""
  emoji        | " ❌ "     | ""
  brackets     | " ("       | ")"
  square       | " ["       | "]"
}

fn Wrapping.around(self, remark: Str) -> Text { "{@opens}{remark}{@closes}" }

// What a thing isn't included in, or with. None of this is absent.
table Scope | text: Str {
  unsaid    | ""
  price     | " en el precio"
  sale      | " en la venta"
  bicycle   | " con la bicicleta"
  its_price | " en el precio de la bici"
  package   | " en el precio del lote"
  standard  | " de serie"
}

test "what's before “no incluido” is absent, and what it isn't included in is not" {
  remark = each(Saying.all).text + each(Scope.all).text
  expect absent_in("Bici roja. Luces de freno{each(Wrapping.all).around(remark)}") == "luces freno"
}

test "what's before “no incluido” is absent however its scope goes on" {
  scope = each("en el precio final", "con la bici roja", "en este anuncio", "por ser muy caras")
  remark = "{each(Saying.all).text} {scope}"
  expect absent_in("Luces{each(Wrapping.all).around(remark)}").starts_with("luces")
}

test "a thing that's named after “no incluido” is absent, in place of what's before it" {
  remark = "{each(Saying.all).text}{each(Scope.all).text} las luces de freno"
  expect absent_in("Bici roja{each(Wrapping.all).around(remark)}") == "luces freno"
}

test "what a second negation names is absent, in place of what's before the first" {
  wrapping = each(Wrapping.all)
  expect absent_in("Bici{wrapping.around("no se incluye {each("ningún", "nada de")} casco")}")
    == "casco"
  expect absent_in("Bici{wrapping.around("no se incluye nada más")}") == ""
  expect absent_in("Casco{wrapping.around("no se incluye en ningún caso")}").starts_with("casco")
}

test "no other denial reaches out of its brackets, or into them" {
  remark = each(Remark.all)
  expect absent_in("Orbea ({remark.text}) aluminio") == remark.lacks
  expect absent_in("Orbea (no se incluyen ni casco ni luces)") == "casco luces"
  expect absent_in("Sin golpes (frenos nuevos)") == "golpes"
}

test "“no incluido” crosses only a bracket that's straight before it" {
  saying = each(Saying.all).text
  expect absent_in("Luces {saying}{each(Scope.all).text} (talla M)") == "luces"
  expect absent_in("Orbea ({each("precio", "el precio", "que")} {saying})") == ""
}

test "a thing that it doesn't come with is absent" {
  expect absent_in("No viene incluida con pedales") == "pedales"
  expect absent_in("Orbea - no viene incluida con pedales").ends_with("pedales")
}

// Returns which words are absent, without their spelling.
fn absences(text: Str) -> List<Bool> { find_absent(words.split(text)) }

test "a compound is read alike whatever letter it begins with" (
  before: List<Token>,
  after: List<Token>,
) {
  expected = absences("{spell(before)} porta-bultos {spell(after)}")
  for letter in "aeouyEOUY".chars {
    expect absences("{spell(before)} {letter}-bike {spell(after)}") == expected
  }
}

test "both spellings of a conjunction deny the same things" (
  before: List<Token>,
  after: List<Token>,
) {
  left = "{spell(before)} {each("casco", "no incluye cesta, casco", "sin uso")}"
  right = "{each("", "no incluidos")} {spell(after)}"
  for (usual, other, thing) in [
    ("y", "e", "inflador"),
    ("o", "u", "óxido"),
    ("o", "U", "horquilla"),
  ] {
    expect absences("{left} {other} {thing} {right}") == absences("{left} {usual} {thing} {right}")
  }
}

test "the U of a lock is no conjunction" {
  expect absent_in("No incluye candado U con llave, casco y luces") == "candado u casco luces"
}

test "“las de carbono” is another thing, and not what something isn't included in" {
  remark = "{each(Saying.all).text} las {each("de", "para el")} carbono"
  expect absent_in("Ruedas Mavic{each(Wrapping.all).around(remark)}") == "carbono"
}

type Opens = always | unless_participle | not_at_all

// A line that may have a list under it. Each @ stands for an opener.
table TopLine | text: Str                 | opens: Opens {
  bare        | "@:"                      | :always
  tabbed      | "@:\t"                    | :always
  second      | "Talla M. @:"             | :always
  late        | "Luces nuevas, pero @ : " | :unless_participle
  scoped      | "En la venta @:"          | :unless_participle
  subject     | "Casco @:"                | :unless_participle
  no_colon    | "@"                       | :not_at_all
  ended       | "@:."                     | :not_at_all
  headed      | "@ accesorios:"           | :not_at_all
  has         | "Incluye:"                | :not_at_all
  answer      | "No, incluye:"            | :not_at_all
}

fn TopLine.opens_with(self, opening: Opening) -> Bool {
  @opens is :always or (@opens is :unless_participle and opening.kind is not :participle)
}

table Bullet | text: Str {
  dash       | "- "
  tight      | "-"
  asterisk   | "  * "
  dot        | "\t\u{a0}•"
}

table Newline | text: Str {
  unix        | "\n"
  windows     | "\r\n"
  padded      | " \n"
  old_mac     | "\r"
}

type Line = blank | rule | plain(Remark) | top(TopLine, Opening) | item(Bullet, List<Token>)

// Whether a line is in a list, or would be if it had a bullet.
type Place = outside | under_opener | under_item

// Each line is expected to deny what it would alone, or with "No incluye" for its bullet.
fn expect_read_by_lines(lines: [Line], newline: Newline) {
  var text = "", expected = List<Bool>(), place = Place.outside
  for line in lines {
    (bullet, said): (Str, Text) = match line {
      :blank => ("", "")
      :rule => ("", "===")
      :plain(remark) => ("", remark.text)
      :top(top, opening) => ("", top.text.replace("@", opening.text))
      :item(mark, tokens) => (mark.text, spell(tokens).trim_chars(ascii_set(" ,:")))
    }

    is_listed = line is :item(..) and place is not :outside
    text.add("{bullet}{said}{newline.text}")
    expected.extend(if is_listed { absences("No incluye {said}")[2..] } else { absences(said) })
    place = match line {
      :top(top, opening) if top.opens_with(opening) => :under_opener
      :blank if place is :under_opener => :under_opener
      else => if is_listed { :under_item } else { :outside }
    }
  }

  expect absences(text) == expected
}

test "each line of a list denies what it would after “No incluye”" (
  top: TopLine,
  opening: Opening,
  items: List<(Bullet, List<Token>)>,
  others: List<Line>,
  newline: Newline,
) {
  list = items.map(((bullet, tokens)) => Line.item(bullet, tokens))
  expect_read_by_lines([Line.top(top, opening)] + list + others, newline)
}

test "every kind of line can follow every other, under any top line" {
  kinds: List<Line> = [
    :blank,
    :rule,
    :plain(:bicycle),
    :top(:bare, :it),
    :top(:has, :it),
    :item(:dash, []),
    :item(:dot, [:casco]),
  ]
  (top, newline) = (Line.top(each(TopLine.all), each(Opening.all)), each(Newline.all))
  for first in kinds {
    for second in kinds {
      for third in kinds {
        lines: List<Line> = [top, first, second, third, :item(:asterisk, [:casco])]
        expect_read_by_lines(lines, newline)
      }
    }
  }
}

test "whatever a line of a list begins with, it's read as it would be after “No incluye”" {
  lead = each("", "(", "¡", ", ", ": ", "— ", "❌ ", "• ", "1. ", "para ", "y ", "el ", "ningún ")
  said = lead + each("casco, cesta y luces", "sin duda", "sin casco o tiene luces", "uso y cesta")
  expect absent_in("No incluye:\n{each(Bullet.all).text}{said}") == absent_in("No incluye {said}")
}

test "an opener can be a line of another list, and a mere heading doesn't end one" {
  expect absent_in("- Bici\n- No incluye:\n\n- casco") == "casco"
  expect absent_in("No incluye:\n- extras:\n- casco") == "extras casco"
  expect absent_in("No incluye:\n- extras:\n\n- casco") == "extras"
}

// Only a close mark lets "salvo" make an exception to the word before it.
table Joint | text: Str  | is_close: Bool {
  space     | " "        | true
  spaces    | "\t\u{a0}" | true
  comma     | ", "       | true
  bracket   | " ("       | true
  both      | " , ( "    | true
  colon     | ": "       | false
  stop      | ". "       | false
  line      | ",\n"      | false
  dash      | " - "      | false
  tight     | " -"       | false
  long_dash | ", — "     | false
  emoji     | " ❌ "     | false
  square    | " ["       | false
  closing   | "), "      | false
  quote     | "», "      | false
}

// "Pero" ends a denial and starts none, and "nunca" is a negation wherever it is.
test "“salvo” denies nothing just after a lack, and is a negation anywhere else" (
  before: List<Token>,
  joint: Joint,
  after: List<Token>,
) {
  last = each("", " cesta", " sin cesta", "\nNo incluye:\n- cesta")
  lead = spell(before).trim_chars(ascii_set(" ,:-")) + last
  rest = "{spell(after)} luces"
  denying = absences("{lead}{joint.text}nunca {rest}")
  follows_lack = denying[..words.split(lead).size].last() == true
  expect absences("{lead}{joint.text}{each("salvo", "EXCEPTO")} {rest}")
    == if follows_lack and joint.is_close {
      absences("{lead}{joint.text}pero {rest}")
    } else {
      denying
    }
}

// What's just before an opener. A participle is one only where it begins a sentence.
table Prelude | text: Str           | begins_sentence: Bool {
  space       | " "                 | false
  bracket     | " ("                | false
  dash        | " - "               | false
  stop        | ". "                | true
  line        | "\n"                | true
  bullet      | "\n- "              | true
  in_a_list   | "\nNo incluye:\n- " | true
}

table Colon | text: Str {
  spaced    | ": "
  bold      | " :* "
  long_dash | ": — "
  emoji     | ": ❌ "
  comma     | ":, "
  line      | ":\n"
  bullet    | ":\n- "
  later     | ":\r\n\r\n  • "
}

// "Lo siguiente" is what's missing, and so nothing before the opener is.
fn expect_read_as_if_unannounced(earlier: Str, prelude: Prelude, rest: Str) {
  for opening in Opening.all {
    if opening.kind is :participle and not prelude.begins_sentence { continue }
    lead = earlier + prelude.text + opening.text
    expect absences("{lead} lo siguiente{rest}")
      == absences("{lead} la cesta") + absences(lead + rest)[words.split(lead).size..]
  }
}

test "whatever follows “lo siguiente:” is read as it would be without those words" (
  earlier: List<Token>,
  prelude: Prelude,
  colon: Colon,
  lines: List<List<Token>>,
) {
  rest = colon.text + lines.map(tokens => spell(tokens)).join("\n- ")
  expect_read_as_if_unannounced(spell(earlier), prelude, rest)
}

test "every opener can have “lo siguiente” before every kind of list" {
  (prelude, colon) = (each(Prelude.all), each(Colon.all))
  for lead in ["", "el ", "ningún ", "en el precio ", "y ", "extras: ", "no incluido - "] {
    for list in ["casco", "casco, cesta", "casco, cesta y luces", "casco\n- cesta ni luces"] {
      expect_read_as_if_unannounced("Bici", prelude, colon.text + lead + list)
    }
  }
}

test "“lo siguiente” anywhere else is a heading like any other" {
  lead = each(
    "Sin lo siguiente:",
    "No tiene lo siguiente:",
    "Bici, no incluido lo siguiente:",
    "No incluye: lo siguiente:",
    "No incluye - lo siguiente:",
    "No incluye el siguiente:",
    "No incluye lo siguiente —",
  )

  expect absent_in("{lead}{each(" ", "\n- ")}casco") == "siguiente"
}
