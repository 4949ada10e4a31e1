import ./denial_samples { Token, spell }
import ./helpers { absences, absent_in, verdict }

test absent_in {
  "Bici con casco"                           => ""
  "Bici sin cambios"                         => "cambios"
  "No es eléctrica. Tiene luces"             => "electrica"
  "No es para niño"                          => "niño"
  "No viene con el casco"                    => "casco"
  "Le falta el sillín"                       => "sillin"
  "No tiene ningún golpe"                    => "golpe"
  "Precio no negociable"                     => "negociable"
  "Sin frenos de disco"                      => "frenos disco"
  "Sin pedales para niño"                    => "pedales"
  "Sin golpes y con luces"                   => "golpes"
  "Sin casco pero tiene candado"             => "casco"
  "Sin golpes, frenos nuevos"                => "golpes"
  "Sin golpes\nFrenos nuevos"                => "golpes"
  "Sin golpes: frenos nuevos"                => "golpes"
  "Sin golpes, frenos nuevos, ni un rasguño" => "golpes rasguño"
  "Sin golpes, frenos nuevos, no trae casco ni luces" => "golpes casco luces"
  "No incluye: casco, luces ni candado"      => "casco luces candado"
  "Bici roja. Casco y luces no incluidos"    => "casco luces"
  "Bici con casco no incluido en el precio"  => "casco"
  "Bici roja, el casco no se incluye"        => "casco"
  "Luces: sí. Casco: no. Candado: sí"        => "casco"
  "Bici roja no incluido casco"              => "casco"
  "Bici roja no incluye"                     => ""
  "No solo ligera sino rápida"               => ""
  "Sin embargo frena bien"                   => ""
  "Nada más comprarla"                       => ""
  "No dudes en llamar"                       => ""
  "no"                                       => ""
}

test "a denial stays inside its sentence" (first: List<Token>, second: List<Token>) {
  (before, after) = (spell(first), spell(second))
  apart = find_absent(words.split(before)) + find_absent(words.split(after))
  expect find_absent(words.split("{before}. {after}")) == apart
}

test "a bicycle that's no e-bike isn't a real find for one" {
  expect verdict("e-bike", each("Bici urbana. No es una e-bike", "Bici (no E-Bike)"))
    == :by_accident
  expect verdict("e-bike", "Vendo e-bike sin casco") == :found
}

test "a compound is read alike whatever letter it begins with" (
  before: List<Token>,
  after: List<Token>,
) {
  expected = absences("{spell(before)} porta-bultos {spell(after)}")
  for letter in "aeouyEOUY".chars {
    expect absences("{spell(before)} {letter}-bike {spell(after)}") == expected
  }
}

test "both spellings of a conjunction deny the same things" (
  before: List<Token>,
  after: List<Token>,
) {
  left = "{spell(before)} {each("casco", "no incluye cesta, casco", "sin uso")}"
  right = "{each("", "no incluidos")} {spell(after)}"
  for (usual, other, thing) in [
    ("y", "e", "inflador"),
    ("o", "u", "óxido"),
    ("o", "U", "horquilla"),
  ] {
    expect absences("{left} {other} {thing} {right}") == absences("{left} {usual} {thing} {right}")
  }
}

// Only a close mark lets "salvo" make an exception to the word before it.
table Joint | text: Str  | is_close: Bool {
  space     | " "        | true
  spaces    | "\t\u{a0}" | true
  comma     | ", "       | true
  bracket   | " ("       | true
  both      | " , ( "    | true
  colon     | ": "       | false
  stop      | ". "       | false
  line      | ",\n"      | false
  dash      | " - "      | false
  tight     | " -"       | false
  long_dash | ", — "     | false
  emoji     | " ❌ "     | false
  square    | " ["       | false
  closing   | "), "      | false
  quote     | "», "      | false
}

// "Pero" ends a denial and starts none, and "nunca" is a negation wherever it is.
test "“salvo” denies nothing just after a lack, and is a negation anywhere else" (
  before: List<Token>,
  joint: Joint,
  after: List<Token>,
) {
  last = each("", " cesta", " sin cesta", "\nNo incluye:\n- cesta")
  lead = spell(before).trim_chars(ascii_set(" ,:-")) + last
  rest = "{spell(after)} luces"
  denying = absences("{lead}{joint.text}nunca {rest}")
  follows_lack = denying[..words.split(lead).size].last() == true
  expect absences("{lead}{joint.text}{each("salvo", "EXCEPTO")} {rest}")
    == if follows_lack and joint.is_close {
      absences("{lead}{joint.text}pero {rest}")
    } else {
      denying
    }
}
