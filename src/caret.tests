import ./helpers { audience_of, texts_of }

const searches = """
  9 bici
  8 bici roja
  7 "frenos de disco"
  6 bici -paseo
  5 bici <200
  4 bici casco
  3 bici roja plegable
  2 casco -paseo
  """

// The bar in `text` is the caret.
fn dependents(text: Str) -> Text { dependents_without(text, []) }

fn dependents_without(text: Str, dismissed: [Text]) -> Text {
  caret = text.find('|') else panic("there's no caret")
  live = audience_of(searches, text.replace("|", ""), dismissed)
  found = report(live, caret) else return "no word"
  groups = [
    ("loses", found.if_deleted.lost),
    ("gains", found.if_deleted.gained),
    ("attracts", found.if_deleted.gained_by_accident),
    ("keeps", found.said_elsewhere),
  ]
  lines = groups.filter_map(((name, group)) => {
    if group.ids.is_empty() { none } else { "{name} {texts_of(live, group).join(", ")}" }
  })

  lines.join("; ")
}

test dependents {
  "|"                          => "no word"
  "Bici, | roja"               => "no word"
  "Bici |roja"                 => "loses bici roja"
  "Bici ro|ja"                 => "loses bici roja"
  "Bici roja|."                => "loses bici roja"
  "Bici roja, muy roja|"       => "keeps bici roja"
  "Bici muy| roja"             => ""
  "Frenos de| disco, de acero" => `loses "frenos de disco"`
  "Frenos de disco, de| acero" => `keeps "frenos de disco"`
  "Frenos buenos| de disco"    => `gains "frenos de disco"`
  "Bici 15|0 €"                => "loses bici <200"
  "Bici 150|€"                 => "loses bici <200"
  "Bici sin casco|"            => "loses bici casco, casco -paseo"
  "Bici de paseo| sin casco"   => "gains bici -paseo; attracts casco -paseo"
}

test dependents_without {
  "Bici sin casco|", ["bici casco"]            => "loses casco -paseo"
  "Bici con casco|", ["bici casco"]            => "loses bici casco, casco -paseo"
  "Bici roja, muy roja|", ["bici roja"]        => "keeps bici roja"
  "Bici sin casco. Sin casco|", ["bici casco"] => "keeps casco -paseo"
  "Bici sin casco. Con casco|", ["bici casco"] => "keeps bici casco, casco -paseo"
  "Bici de paseo| sin casco", ["bici -paseo"]  => "gains bici -paseo; attracts casco -paseo"
  "Bici de paseo| sin casco", ["casco -paseo"] => "gains bici -paseo"
}
