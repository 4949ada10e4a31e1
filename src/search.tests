fn describe_term(term: Term) -> Text {
  match term {
    :wants(phrase) => phrase.join("+")
    :wants_without(phrase) => "without:{phrase.join("+")}"
    :excludes(phrase) => "not:{phrase.join("+")}"
    :price(comparison, amount) => "{comparison.sign}{amount}"
  }
}

fn terms_of(text: Str) -> Text {
  parse(text, 1).clauses.map(clause => describe_term(clause.term)).join(" ")
}

test terms_of {
  "Bicis  eléctricas"        => "bici electrica"
  `bici "de montaña"`        => "bici de+montaña"
  "bici “de montaña”"        => "bici de+montaña"
  "mountain-bike"            => "mountain+bik"
  `bici -niño -"de paseo"`   => "bici not:niño not:de+paseo"
  `rueda 26" - roja`         => "rueda 26 roja"
  "bici >100 <=1.200,50€"    => "bici >100.00 <=1200.50"
  "bici<300"                 => "bici <300.00"
  "bici\u{a0}-roja"          => "bici not:roja"
  ">= 50 euros bici"         => ">=50.00 bici"
  "bici bicis BICI <9 <9,00" => "bici <9.00"
  "bici sin cambios"         => "bici sin without:cambio"
  `bici "sin cambios"`       => "bici without:sin+cambio"
  "sin uso orbea"            => "sin without:uso orbea"
  "cambios sin cambios"      => "cambio sin"
}

expect terms_of(`bici "de montaña`) fails Problem.unclosed_quote
expect terms_of("bici <barata") fails Problem.bad_limit
expect terms_of("bici <-5") fails Problem.bad_limit
expect terms_of("bici <") fails Problem.bad_limit
expect terms_of(`- "" ?`) fails Problem.no_terms

test "any text is a search with no repeated term, or is refused" (text: Text) {
  search = parse("bici {text}", 1) catch _ { return }
  expect Set.of(search.clauses.map(clause => clause.term)).size == search.clauses.size
}

test "every space that ends a token is skipped" {
  for code in 0..0x3100 {
    if Char.of(u32(code)) is some(char) and char.is_space() {
      expect terms_of("bici{char}-roja") == "bici not:roja"
    }
  }
}

test "a denial reaches into a phrase, and no further than a mark or another kind of term" {
  expect terms_of(`sin "doble suspensión" roja`) == "sin without:dobl+suspension roja"
  expect terms_of(`sin casco "de paseo"`) == "sin without:casco de+paseo"
  expect terms_of("sin doble suspensión") == "sin without:dobl suspension"
  expect terms_of("sin casco, luces ni cesta") == "sin without:casco luc ni without:cesta"
  mark = each(",", ".", ";", " -", " /", " ✅", " <9", " -niño", ` -"de paseo"`)
  expect terms_of("sin casco{mark} roja").ends_with(" roja")
}

// These all point forwards. Without its full stop, "no se incluyen" could point back.
table Denial | text: Str {
  without    | "sin"
  nor        | "ni"
  has_no     | "que no lleva"
  not_any    | "sin ningún"
  list       | "no incluye"
  reflexive  | ". No se incluyen:"
  titled     | ". No incluidos:"
}

// Each @ stands for a thing, and each of these is one term.
table Named   | text: Str {
  word        | "@"
  article     | "la @"
  hyphened    | "@-@"
  phrase      | `"@ de @"`
  listed      | "@,"
  closing     | "y @"
  alternative | "o @"
}

test "of the things after each denial, no more than the first is wanted absent" (
  denials: List<(Denial, List<Named>)>,
) {
  var text = "bici", count = 0, firsts = Set<Text>()
  for (denial, things) in denials {
    text.add(" {denial.text}")
    for at, thing in things {
      count += 1
      text.add(" {thing.text.replace("@", "{count}")}")
      if at == 0 { firsts.add("{count}") }
    }
  }

  for clause in parse(text, 1).clauses {
    if clause.term is :wants_without(phrase) { expect firsts.has(phrase[0]) }
  }
}

test "a denial passes over grammar and limits, and stops at any term that names something" {
  expect terms_of("sin el casco rojo") == "sin el without:casco rojo"
  expect terms_of("sin - <9 -de casco rojo") == "sin <9.00 not:de without:casco rojo"
  expect terms_of("sin porta-bultos rojo") == "sin without:porta+bulto rojo"
  expect terms_of(`"bici sin" casco rojo`) == "bici+sin without:casco rojo"
  expect terms_of("sin-casco rojo") == "without:sin+casco rojo"
  expect terms_of("sin -casco rojo") == "sin not:casco rojo"
}

test "a denial that points backwards covers all that an ad's would" {
  expect terms_of("casco rojo -niño no incluido")
    == "without:casco without:rojo not:niño no incluido"
}

table Mark   | plain: Str | typeset: Str {
  opening    | `"`        | "“"
  closing    | `"`        | "”"
  en_dash    | "-"        | "–"
  long_dash  | "-"        | "—"
  minus      | "-"        | "−"
  at_most    | "<="       | "≤"
  at_least   | ">="       | "≥"
  apostrophe | "'"        | "’"
}

test "a typeset mark reads as the plain one, anywhere in a search" {
  mark = each(Mark.all)
  text = each("bici @niño", "bici@300", "@ 27@5 €", "bici -@de paseo@ @\"sin uso\" roja", "<1@200")
  expect (terms_of(text.replace("@", mark.typeset)) catch _ { "refused" })
    == (terms_of(text.replace("@", mark.plain)) catch _ { "refused" })
}

test "a buyer wants her exception to a lack, and any other exception absent" {
  expect terms_of("sin cesta, salvo casco") == "sin without:cesta salvo casco"
  expect terms_of("todo salvo casco") == "todo salvo without:casco"
}

test "“siguiente” is the first thing after a buyer's denial, like any other heading" {
  expect terms_of("no se incluye lo siguiente: casco").ends_with(" lo without:siguient casco")
}
