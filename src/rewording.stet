// Helps to reword false attractions: finds the words that cause them, and offers other wordings.
import ./audience { Audience }
import ./catalog { SearchId }
import ./matching { standing }
import ./search { Term }
import ./words { Word }

// Returns the positions, among the ad's words, of all that attract a search in By accident.
pub fn lures(live: Audience) -> Set<Size> {
  var found = Set<Size>()
  for term, ids in live.catalog.users {
    if ids.any(id => live.is_listed(id, :misled)) { found.extend(lures_of(term, live)) }
  }

  found
}

// Returns the position of the first word that attracts this search by accident.
pub fn first_lure(live: Audience, id: SearchId) -> Size? {
  clause = try live.culprit(id)
  lures_of(clause.term, live).first()
}

fn lures_of(term: Term, live: Audience) -> List<Size> {
  :wants(phrase) = term else return []
  if standing(term, live.ad) is :met_falsely { live.ad.absent_words_in(phrase) } else { [] }
}

// Each wording says what a bicycle is or has, in place of what it lacks.
table Wording | text: Str                   | replaces: Str {
  pedals      | "Funciona solo a pedales"   | "eléctrica eléctrico motor batería"
  bare        | "Se vende solo lo descrito" | "casco candado cesta luces bomba accesorios"
  one_speed   | "De una sola velocidad"     | "cambios marchas"
  rigid_frame | "Cuadro rígido"             | "plegable"
  rigid_fork  | "Horquilla rígida"          | "suspensión amortiguador"
  adult       | "Talla de adulto"           | "niño niña infantil"
  undamaged   | "En buen estado"            | "golpes óxido arañazos rasguños averías"
  fixed_price | "Precio fijo"               | "negociable negocio regateo ofertas"
  pickup      | "Entrega en mano"           | "envíos"
}

pub fn suggest_wording(word: Word) -> Str? {
  wording = try Wording.all.first_where(each => {
    words.split(each.replaces).any(replaced => replaced.key == word.key)
  })

  wording.text
}
