// What a seller can say in place of each thing that she lacks.
import ./words { Word }

// Each wording says what a bicycle is or has, in place of what it lacks.
table Wording | text: Str                   | replaces: Str {
  pedals      | "Funciona solo a pedales"   | "eléctrica eléctrico motor batería"
  bare        | "Se vende solo lo descrito" | "casco candado cesta luces bomba accesorios"
  one_speed   | "De una sola velocidad"     | "cambios marchas"
  rigid_frame | "Cuadro rígido"             | "plegable"
  rigid_fork  | "Horquilla rígida"          | "suspensión amortiguador"
  adult       | "Talla de adulto"           | "niño niña infantil"
  undamaged   | "En buen estado"            | "golpes óxido arañazos rasguños averías"
  fixed_price | "Precio fijo"               | "negociable negocio regateo ofertas"
  pickup      | "Entrega en mano"           | "envíos"
}

pub fn suggest_wording(word: Word) -> Str? {
  wording = try Wording.all.first_where(each => {
    words.split(each.replaces).any(replaced => replaced.key == word.key)
  })

  wording.text
}
