fn absent_in(text: Str) -> Text {
  all_words = words.split(text)
  var absent = List<Text>()
  for at, is_absent in find_absent(all_words) {
    if is_absent { absent.push(all_words[at].plain) }
  }

  absent.join(" ")
}

test absent_in {
  "Bici con casco"                           => ""
  "Bici sin cambios"                         => "cambios"
  "No es eléctrica. Tiene luces"             => "electrica"
  "No es para niño"                          => "niño"
  "No viene con el casco"                    => "casco"
  "Le falta el sillín"                       => "sillin"
  "No tiene ningún golpe"                    => "golpe"
  "Precio no negociable"                     => "negociable"
  "Sin frenos de disco"                      => "frenos disco"
  "Sin pedales para niño"                    => "pedales"
  "Sin golpes y con luces"                   => "golpes"
  "Sin casco pero tiene candado"             => "casco"
  "Sin golpes, frenos nuevos"                => "golpes"
  "Sin golpes\nFrenos nuevos"                => "golpes"
  "Sin golpes: frenos nuevos"                => "golpes"
  "Sin golpes, frenos nuevos, ni un rasguño" => "golpes rasguño"
  "Sin golpes, frenos nuevos, no trae casco ni luces" => "golpes casco luces"
  "No incluye: casco, luces ni candado"      => "casco luces candado"
  "Bici roja. Casco y luces no incluidos"    => "casco luces"
  "Bici con casco no incluido en el precio"  => "casco"
  "Bici roja, el casco no se incluye"        => "casco"
  "Luces: sí. Casco: no. Candado: sí"        => "casco"
  "Bici roja no incluido casco"              => "casco"
  "Bici roja no incluye"                     => ""
  "No solo ligera sino rápida"               => ""
  "Sin embargo frena bien"                   => ""
  "Nada más comprarla"                       => ""
  "No dudes en llamar"                       => ""
  "no"                                       => ""
}

type Token = no | sin | ni | incluido | se | y | con | casco | comma | colon

test "a denial stays inside its sentence" (first: List<Token>, second: List<Token>) {
  (before, after) = (spell(first), spell(second))
  apart = find_absent(words.split(before)) + find_absent(words.split(after))
  expect find_absent(words.split("{before}. {after}")) == apart
}

fn spell(tokens: [Token]) -> Text {
  tokens.map(token => "{token.name}").join(" ").replace("comma", ",").replace("colon", ":")
}

test "an idiom doesn't run across a full stop" { expect absent_in("Casco: no. Dudes") == "casco" }
