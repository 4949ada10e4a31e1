import ./helpers { verdict }

const bicycle = "Bicicleta de montaña, frenos de disco. No es eléctrica. Sin casco. 150 €"

fn for_bicycle(text: Str) -> Verdict { verdict(text, bicycle) }

test for_bicycle {
  "MONTAÑA bicicletas"       => :found
  `"freno de discos"`        => :found
  `"disco de freno"`         => :near
  "bicicleta roja"           => :near
  "bicicleta roja rojas"     => :near
  "bicicleta roja plegable"  => :missed
  "bicicleta -plegable"      => :found
  "bicicleta -disco"         => :near
  `bicicleta -"de paseo"`    => :found
  "bicicleta -electrica"     => :near
  "bicicleta electrica"      => :by_accident
  "bicicleta electrica roja" => :near
  `"es eléctrica"`           => :by_accident
  "bicicleta sin casco"      => :found
  `"sin casco"`              => :found
  "<150"                     => :near
  "<150,01"                  => :found
  "<=150"                    => :found
  "<=149,99"                 => :near
  ">=150"                    => :found
  ">150"                     => :near
  "roja >150"                => :missed
}

test verdict {
  "casco", "Sin casco de adulto. Con casco de niño" => :found
  `"casco de adulto"`, "Sin casco de adulto. Con casco de niño" => :by_accident
  "bici de montaña", "Bici montaña, no es de paseo" => :found
  "bici <300", "Bici"                               => :near
  "bici >=0", "Bici"                                => :near
  `"bici roja"`, "Bici. Roja"                       => :found
  `"bici roja"`, "roja bici"                        => :near
  "-bici", ""                                       => :found
}

test "asking for one absence doesn't excuse another" {
  text = "Bici sin golpes. No es eléctrica"
  asked = each(`"sin golpes" eléctrica`, "sin golpes, eléctrica", "sin golpes -niño eléctrica")
  expect verdict("bici {asked}", text) == :by_accident
}

test "the marks that a phone or a word processor puts in mean what the plain ones do" {
  expect verdict("bici <100", "Bici por 199’99 €") == :near
  expect verdict("bici <100", "Bici. Precio: 1’200 €") == :near
  expect verdict("27,5", "Ruedas de 27´5") == :found
  expect verdict("bici –niño", "Bici de niño") == :near
  expect verdict("bici ≤300", "Bici. Precio: 250 €") == :found
}

test "a buyer's “sin” covers only the first term that names something" {
  text = "Bici sin golpes ni óxido. No es eléctrica"
  expect verdict("bici sin golpes eléctrica", text) == :by_accident
  expect verdict("bici sin golpes ni óxido", text) == :found

  rigid = "Bici sin doble suspensión"
  expect verdict(`sin "doble suspensión"`, rigid) == :found
  expect verdict("sin doble suspensión", rigid) == :by_accident
}
