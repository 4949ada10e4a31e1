// The pieces of Spanish that the tests of denials share.

pub type Token =
  | no
  | sin
  | ni
  | incluido
  | incluye
  | la
  | se
  | y
  | con
  | casco
  | comma
  | colon
  | dash

pub fn spell(tokens: [Token]) -> Text {
  tokens
    .map(token => "{token.name}")
    .join(" ")
    .replace("comma", ",")
    .replace("colon", ":")
    .replace("dash", "-")
}

// Each kind of opener has its own rule for what may come before it and after it.
pub type Kind = active | reflexive | participle

// Every opener is here. The tests put each in every setting that it opens a list in.
pub table Opening | text: Str        | kind: Kind {
  it              | "No incluye"     | :active
  they            | "NO INCLUYEN"    | :active
  i               | "no incluyo"     | :active
  reflexive       | "No se incluye"  | :reflexive
  plural          | "no se incluyen" | :reflexive
  masculine       | "No incluido"    | :participle
  feminine        | "NO INCLUIDA"    | :participle
  masculines      | "no incluidos"   | :participle
  feminines       | "No incluidas"   | :participle
}

pub table Remark | text: Str                    | lacks: Str {
  bicycle        | "Bici roja"                  | ""
  pair           | "frenos y ruedas"            | ""
  included       | "Incluye timbre y bomba"     | ""
  knocks         | "Sin golpes"                 | "golpes"
  joined         | "sin luces/porta-bultos"     | "luces porta bultos"
  not_even       | "ni un rasguño"              | "rasguño"
  unclosed       | "Sin óxido, talla M"         | "oxido"
  list           | "No incluye casco y candado" | "casco candado"
  open_list      | "No incluye cesta, talla M"  | "cesta"
  announced      | "No incluye: ❌ cesta"       | "cesta"
  backwards      | "Casco no incluido"          | "casco"
  dashed         | "Cesta - no incluida"        | "cesta"
  long_dash      | "Bomba — no incluida"        | "bomba"
  answered       | "Luces: no"                  | "luces"
}
