const bicycle = "Bicicleta de montaña, frenos de disco. No es eléctrica. Sin casco. 150 €"

fn for_bicycle(text: Str) -> Verdict { verdict(text, bicycle) }

fn verdict(text: Str, ad_text: Str) -> Verdict { judge(search.parse(text, 1), Ad.read(ad_text)) }

test for_bicycle {
  "MONTAÑA bicicletas"       => :found
  `"freno de discos"`        => :found
  `"disco de freno"`         => :near
  "bicicleta roja"           => :near
  "bicicleta roja rojas"     => :near
  "bicicleta roja plegable"  => :missed
  "bicicleta -plegable"      => :found
  "bicicleta -disco"         => :near
  `bicicleta -"de paseo"`    => :found
  "bicicleta -electrica"     => :near
  "bicicleta electrica"      => :misled
  "bicicleta electrica roja" => :near
  `"es eléctrica"`           => :misled
  "bicicleta sin casco"      => :found
  `"sin casco"`              => :found
  "<150"                     => :near
  "<150,01"                  => :found
  "<=150"                    => :found
  "<=149,99"                 => :near
  ">=150"                    => :found
  ">150"                     => :near
  "roja >150"                => :missed
}

test verdict {
  "casco", "Sin casco de adulto. Con casco de niño" => :found
  `"casco de adulto"`, "Sin casco de adulto. Con casco de niño" => :misled
  "bici de montaña", "Bici montaña, no es de paseo" => :found
  "bici <300", "Bici"                               => :near
  "bici >=0", "Bici"                                => :near
  `"bici roja"`, "Bici. Roja"                       => :found
  `"bici roja"`, "roja bici"                        => :near
  "-bici", ""                                       => :found
}

test "limits are judged by the labelled price" {
  with_helmet = "Bici. Precio: 250 negociables. Casco aparte por 20 €"
  expect verdict("bici >=200", with_helmet) == :found
  expect verdict("bici <100", with_helmet) == :near

  fixed = "Bici, precio 250 no negociable"
  expect verdict("bici <300", fixed) == :found
  expect verdict("negociable", fixed) == :misled
}
