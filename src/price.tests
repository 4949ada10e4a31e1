import ./helpers { price_in }

test price_in {
  "Bici de 26 pulgadas"                         => "none"
  "Bici de 26 pulgadas, 150€"                   => "150 €"
  "1.200,50 euros"                              => "1200.50 €"
  "99,5 EUR"                                    => "99.50 €"
  "0 €"                                         => "0 €"
  "talla 26 €150"                               => "150 €"
  "Talla 54. Euros o cambio"                    => "none"
  "Precio: 150"                                 => "150 €"
  "Buen precio 21 velocidades"                  => "none"
  "Buen precio. 2019"                           => "none"
  "Casco por 20 €. Precio 150 €"                => "150 €"
  "Precio original: 600 €. La vendo por 250 €"  => "250 €"
  "Me costó 600 €, pido 250 €"                  => "250 €"
  "Me costó 600 € — pido 250 €"                 => "250 €"
  "Precio — 250. Casco por 20 €"                => "250 €"
  "Precio: € 250. Casco por 20 €"               => "250 €"
  "Precio: €. 21 velocidades"                   => "none"
  "250 € o 270 € con casco"                     => "250 €"
  "Nueva vale 600 €, la dejo en 250 €"          => "600 €"
  "Nueva vale 600 €\nPrecio: 250 €"             => "250 €"
  "Bici con envío 200 €"                        => "200 €"
  "99999999999999999999 €"                      => "none"
  "1.2.3 €"                                     => "none"
  "Casco a buen precio 20 €. Precio: 250"       => "250 €"
  "Precio: 250 fijo. Casco, precio 20 €"        => "250 €"
  "Precio a convenir. Casco por 20 €"           => "20 €"
  "Precio: 99999999999999999999. Casco 20 €"    => "none"
  "Casco por 20 €. Bici a buen precio 250"      => "250 €"
  "Precio: € 1 200"                             => "1 €"
  "La vendo por 1 200 €"                        => "200 €"
  "Precio: 2 mil"                               => "2 €"
  "Gran calidad/precio 21 velocidades"          => "none"
  "La vendo por 250 €. Precio en tienda: 900 €" => "250 €"
  "Precio negociable 21 velocidades. 250 €"     => "250 €"
  "Precio: 500 €. Precio final: 450 €"          => "500 €"
}

test "an amount after any cue comes last" {
  cue = each(
    "Costó",
    "Costaba",
    "La compré por",
    "Original",
    "Antes",
    "Valorada en",
    "Valorado en",
    "Envío",
  )
  expect price_in("{cue} 600 €, pido 250 €") == "250 €"
}

test "groups are joined before just four spellings, though one number is in euros before others" {
  expect price_in("La vendo por 200 euross") == "200 €"
    and price_in("Precio: 1 200 euross") == "1 €"
  expect price_in("La vendo por 200 €150") == "150 €" and price_in("Precio: 1 200 €150") == "1200 €"
}
