import ./helpers { verdict }

const bicycle = "Bicicleta de montaña, frenos de disco. No es eléctrica. Sin casco. 150 €"

fn for_bicycle(text: Str) -> Verdict { verdict(text, bicycle) }

test for_bicycle {
  "MONTAÑA bicicletas"       => :found
  `"freno de discos"`        => :found
  `"disco de freno"`         => :near
  "bicicleta roja"           => :near
  "bicicleta roja rojas"     => :near
  "bicicleta roja plegable"  => :missed
  "bicicleta -plegable"      => :found
  "bicicleta -disco"         => :near
  `bicicleta -"de paseo"`    => :found
  "bicicleta -electrica"     => :near
  "bicicleta electrica"      => :misled
  "bicicleta electrica roja" => :near
  `"es eléctrica"`           => :misled
  "bicicleta sin casco"      => :found
  `"sin casco"`              => :found
  "<150"                     => :near
  "<150,01"                  => :found
  "<=150"                    => :found
  "<=149,99"                 => :near
  ">=150"                    => :found
  ">150"                     => :near
  "roja >150"                => :missed
}

test verdict {
  "casco", "Sin casco de adulto. Con casco de niño" => :found
  `"casco de adulto"`, "Sin casco de adulto. Con casco de niño" => :misled
  "bici de montaña", "Bici montaña, no es de paseo" => :found
  "bici <300", "Bici"                               => :near
  "bici >=0", "Bici"                                => :near
  `"bici roja"`, "Bici. Roja"                       => :found
  `"bici roja"`, "roja bici"                        => :near
  "-bici", ""                                       => :found
}

test "a denial ends at a dash, a slash or an emoji, and a phrase doesn't" {
  text = "Bici sin golpes - Frenos de disco / Sin óxido ✅ Talla M"
  expect verdict(each("frenos", `"talla M"`), text) == :found
  expect verdict(each("golpes", "óxido", `"golpes frenos"`), text) == :misled
}

test "a denial reaches back as far as a dash, and through a joined word" {
  text = "Bici roja - Casco no incluido. Cesta - no incluida. Sin porta-bultos. Sin luces/candado"
  expect verdict("bici roja", text) == :found
  expect verdict(each("casco", "cesta", "bultos", "candado"), text) == :misled
}

test "saying that it's unused doesn't make the bicycle absent" {
  unused = "Vendo por falta de uso bicicleta sin estrenar Orbea"
  expect verdict(each("bicicleta", "orbea"), unused) == :found
  expect verdict("uso", unused) == :misled
  expect verdict(`"bicicleta de montaña"`, "Vendo por no usar bicicleta de montaña") == :found
}

test "a thing is absent whatever it's said not to be included in" {
  expect verdict("casco", "El casco no se incluye en la venta") == :misled
  expect verdict("casco", "El casco no viene incluido en el precio") == :misled

  text = "Vendo Orbea. Casco no incluido con la bicicleta"
  expect verdict("casco", text) == :misled and verdict("bicicleta", text) == :found
}

test "a bicycle that's no e-bike isn't a real find for one" {
  expect verdict("e-bike", each("Bici urbana. No es una e-bike", "Bici (no E-Bike)")) == :misled
  expect verdict("e-bike", "Vendo e-bike sin casco") == :found
}

test "“no incluido” in brackets denies the thing before them" {
  text = "Bici roja con casco (no incluido)"
  expect verdict("casco", text) == :misled and verdict("bici roja", text) == :found
}

test "a bicycle that includes nothing else isn't absent itself" {
  expect verdict("bici", "Bici roja - No se incluye ningún accesorio") == :found
}

test "asking for one absence doesn't excuse another" {
  text = "Bici sin golpes. No es eléctrica"
  asked = each(`"sin golpes" eléctrica`, "sin golpes, eléctrica", "sin golpes -niño eléctrica")
  expect verdict("bici {asked}", text) == :misled
}

test "the marks that a phone or a word processor puts in mean what the plain ones do" {
  expect verdict("bici <100", "Bici por 199’99 €") == :near
  expect verdict("bici <100", "Bici. Precio: 1’200 €") == :near
  expect verdict("27,5", "Ruedas de 27´5") == :found
  expect verdict("bici –niño", "Bici de niño") == :near
  expect verdict("bici ≤300", "Bici. Precio: 250 €") == :found
}

test "a bracket doesn't turn “no incluido” on to the wrong thing" {
  text = "Bici. Casco no incluido (talla M)"
  expect verdict("casco", text) == :misled and verdict("talla", text) == :found
  expect verdict("orbea", "Bici Orbea (precio no incluido)") == :found
}

test "“no se incluyen” and “No incluidas:” open lists of what isn't included" {
  text =
    "Bici. No se incluyen el casco, luces y candado. No incluidas: cesta, bomba o parrilla. Talla M"
  expect verdict(each("bici", "talla"), text) == :found
  expect verdict(each("casco", "luces", "candado", "cesta", "bomba", "parrilla"), text) == :misled
}

test "what a thing isn't included in begins no list" {
  text = "El casco no se incluye en la venta y las luces son nuevas"
  expect verdict("luces", text) == :found and verdict("casco", text) == :misled
}

test "a buyer's “sin” covers only the first term that names something" {
  text = "Bici sin golpes ni óxido. No es eléctrica"
  expect verdict("bici sin golpes eléctrica", text) == :misled
  expect verdict("bici sin golpes ni óxido", text) == :found

  rigid = "Bici sin doble suspensión"
  expect verdict(`sin "doble suspensión"`, rigid) == :found
  expect verdict("sin doble suspensión", rigid) == :misled
}
