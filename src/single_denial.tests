import ./denial_samples { Remark }
import ./helpers { absent_in, verdict }

test "a mark ends nothing before the denial has named something, or without its spaces" {
  expect absent_in(each("Sin - casco", "No incluye ❌ casco", "No incluido - casco")) == "casco"
  expect absent_in("Bici - No incluido: ❌ casco") == "casco"
  expect absent_in("Sin casco{each("/ ", " /", "*", "® ")}luces") == "casco luces"
}

test "a long dash ends a denial only once it has named something, with or without spaces" {
  dash = each(" — ", "—")
  expect absent_in("Bici roja{dash}Casco{dash}no incluido{dash}Talla M") == "casco"
  expect absent_in("No incluye{dash}casco, luces y candado{dash}talla M") == "casco luces candado"
  expect absent_in("Sin golpes{dash}frenos ni luces") == "golpes luces"
}

test "a denial ends at a dash, a slash or an emoji, and a phrase doesn't" {
  text = "Bici sin golpes - Frenos de disco / Sin óxido ✅ Talla M"
  expect verdict(each("frenos", `"talla M"`), text) == :found
  expect verdict(each("golpes", "óxido", `"golpes frenos"`), text) == :by_accident
}

test "a denial reaches back as far as a dash, and through a joined word" {
  text = "Bici roja - Casco no incluido. Cesta - no incluida. Sin porta-bultos. Sin luces/candado"
  expect verdict("bici roja", text) == :found
  expect verdict(each("casco", "cesta", "bultos", "candado"), text) == :by_accident
}

table Divider | text: Str {
  hyphen      | " - "
  hyphens     | " -- "
  en_dash     | "\u{a0}–\u{a0}"
  long_dash   | " — "
  slash       | " / "
  asterisk    | " * "
  tick        | " ✅ "
  tight       | "🚲"
  with_comma  | ", 👉 "
  heart       | " ❤ "
  flag        | " 🇪🇸 "
  keycap      | " 1\u{fe0f}\u{20e3} "
  information | " ℹ\u{fe0f} "
}

test "remarks that are divided by marks each deny what they would alone" (
  first: Remark,
  others: List<(Divider, Remark)>,
) {
  text = first.text + others.map(((divider, remark)) => divider.text + remark.text).join("")
  lacked = [first.lacks] + others.map(((_, remark)) => remark.lacks)
  expect absent_in(text) == lacked.filter(lacks => not lacks.is_empty()).join(" ")
}

test "saying that it's unused doesn't make the bicycle absent" {
  unused = "Vendo por falta de uso bicicleta sin estrenar Orbea"
  expect verdict(each("bicicleta", "orbea"), unused) == :found
  expect verdict("uso", unused) == :by_accident
  expect verdict(`"bicicleta de montaña"`, "Vendo por no usar bicicleta de montaña") == :found
}

test "“uso” hides nothing else that's said to be absent" {
  expect absent_in("Sin uso, golpes ni óxido") == "uso golpes oxido"
  expect absent_in("Sin uso o desgaste") == "uso desgaste"
  expect absent_in("Manual de uso no incluido") == "manual uso"
  expect absent_in("Sin uso, frenos nuevos") == "uso"
}

table Unused | text: Str                | lacks: Str {
  no_use     | "Sin uso"                | "uso"
  hardly     | "Sin apenas uso"         | "uso"
  lack       | "Vendo por falta de uso" | "uso"
  not_using  | "Vendo por no usar"      | "usar"
  brand_new  | "SIN ESTRENAR"           | "estrenar"
  last       | "Sin golpes ni uso"      | "golpes uso"
  manual     | "No incluye guía de uso" | "guia uso"
}

type Affirmed = bicicleta | orbea | de | la | para | talla

test "nothing that runs on after saying that it's unused is denied" (
  sayings: List<(Unused, List<Affirmed>)>,
) {
  texts = sayings.map(((unused, after)) => {
    "{unused.text} {after.map(word => "{word.name}").join(" ")}"
  })

  expect absent_in(texts.join(" ")) == sayings.map(((unused, _)) => unused.lacks).join(" ")
}

test "each way to say “not included” denies what's before it" {
  saying = each(
    "incluidas",
    "se incluyen",
    "va incluida",
    "van incluidas",
    "está incluida",
    "están incluidas",
  )
  expect absent_in("Luces no {saying}") == "luces"
}

test "a thing is absent whatever it's said not to be included in" {
  expect verdict("casco", "El casco no se incluye en la venta") == :by_accident
  expect verdict("casco", "El casco no viene incluido en el precio") == :by_accident

  text = "Vendo Orbea. Casco no incluido con la bicicleta"
  expect verdict("casco", text) == :by_accident and verdict("bicicleta", text) == :found
}

test "“no incluido” in brackets denies the thing before them" {
  text = "Bici roja con casco (no incluido)"
  expect verdict("casco", text) == :by_accident and verdict("bici roja", text) == :found
}

test "a bracket doesn't turn “no incluido” on to the wrong thing" {
  text = "Bici. Casco no incluido (talla M)"
  expect verdict("casco", text) == :by_accident and verdict("talla", text) == :found
  expect verdict("orbea", "Bici Orbea (precio no incluido)") == :found
}

test "a bicycle that includes nothing else isn't absent itself" {
  expect verdict("bici", "Bici roja - No se incluye ningún accesorio") == :found
}

test "a thing that it doesn't come with is absent" {
  expect absent_in("No viene incluida con pedales") == "pedales"
  expect absent_in("Orbea - no viene incluida con pedales").ends_with("pedales")
}

table Saying | text: Str {
  bare       | "no incluidas"
  reflexive  | "no se incluyen"
  goes       | "no van incluidas"
  is_not     | "NO ESTÁN INCLUIDAS"
  comes      | "no vienen incluidas"
}

table Wrapping | opens: Str | closes: Str {
  run_on       | " "        | ""
  colon        | ": "       | ""
  dash         | " - "      | ""
  long_dash    | "—"        | ""
  emoji        | " ❌ "     | ""
  brackets     | " ("       | ")"
  square       | " ["       | "]"
}

fn Wrapping.around(self, remark: Str) -> Text { "{@opens}{remark}{@closes}" }

// What a thing isn't included in, or with. None of this is absent.
table Scope | text: Str {
  unsaid    | ""
  price     | " en el precio"
  sale      | " en la venta"
  bicycle   | " con la bicicleta"
  its_price | " en el precio de la bici"
  package   | " en el precio del lote"
  standard  | " de serie"
}

test "what's before “no incluido” is absent, and what it isn't included in is not" {
  remark = each(Saying.all).text + each(Scope.all).text
  expect absent_in("Bici roja. Luces de freno{each(Wrapping.all).around(remark)}") == "luces freno"
}

test "what's before “no incluido” is absent however its scope goes on" {
  scope = each("en el precio final", "con la bici roja", "en este anuncio", "por ser muy caras")
  remark = "{each(Saying.all).text} {scope}"
  expect absent_in("Luces{each(Wrapping.all).around(remark)}").starts_with("luces")
}

test "a thing that's named after “no incluido” is absent, in place of what's before it" {
  remark = "{each(Saying.all).text}{each(Scope.all).text} las luces de freno"
  expect absent_in("Bici roja{each(Wrapping.all).around(remark)}") == "luces freno"
}

test "“las de carbono” is another thing, and not what something isn't included in" {
  remark = "{each(Saying.all).text} las {each("de", "para el")} carbono"
  expect absent_in("Ruedas Mavic{each(Wrapping.all).around(remark)}") == "carbono"
}

test "what a second negation names is absent, in place of what's before the first" {
  wrapping = each(Wrapping.all)
  expect absent_in("Bici{wrapping.around("no se incluye {each("ningún", "nada de")} casco")}")
    == "casco"
  expect absent_in("Bici{wrapping.around("no se incluye nada más")}") == ""
  expect absent_in("Casco{wrapping.around("no se incluye en ningún caso")}").starts_with("casco")
}

test "no other denial reaches out of its brackets, or into them" {
  remark = each(Remark.all)
  expect absent_in("Orbea ({remark.text}) aluminio") == remark.lacks
  expect absent_in("Orbea (no se incluyen ni casco ni luces)") == "casco luces"
  expect absent_in("Sin golpes (frenos nuevos)") == "golpes"
}

test "“no incluido” crosses only a bracket that's straight before it" {
  saying = each(Saying.all).text
  expect absent_in("Luces {saying}{each(Scope.all).text} (talla M)") == "luces"
  expect absent_in("Orbea ({each("precio", "el precio", "que")} {saying})") == ""
}
