fn keys(text: Str) -> List<Text> { split(text).map(word => word.key) }

fn plain_words(text: Str) -> Text { split(text).map(word => word.plain).join(" ") }

fn are_same_word(first: Str, second: Str) -> Bool { keys(first) == keys(second) }

test plain_words {
  "¡Vendo BICI eléctrica!"      => "vendo bici electrica"
  "mountain-bike, 21v, 150€"    => "mountain bike 21 v 150 €"
  "27,5 27.5 27'5"              => "27.5 27.5 27.5"
  "1.200 1,200 1.200,50"        => "1200 1200 1200.50"
  "talla 54. 2 luces, 3"        => "talla 54 2 luces 3"
  "MONTAÑA montan\u{303}a 🚲 ü" => "montaña montaña u"
  "1\u{fe0f}\u{20e3} luzℹ 2"    => "luz 2"
  ""                            => ""
}

test are_same_word {
  "bici", "Bicis"           => true
  "pedal", "pedales"        => true
  "llave", "llaves"         => true
  "luz", "luces"            => true
  "sillín", "SILLINES"      => true
  "sillín", "silli\u{301}n" => true
  "gris", "grises"          => true
  "mes", "meses"            => true
  "eje", "ejes"             => true
  "€", "euros"              => true
  "EUR", "euro"             => true
  "mes", "me"               => false
  "año", "ano"              => false
  "niño", "niña"            => false
  "bici", "bicicleta"       => false
}

test "the words of any text are in order, and each reads the same by itself" (text: Text) {
  var previous_end = 0
  for word in split(text) {
    expect previous_end <= word.start < word.end
    expect keys(text[word.start..word.end]) == [word.key]
    previous_end = word.end
  }
}
