import ./helpers { absent_in }

// The claims take the tables of words as given, so these tests name every word in them.
const negations = "sin no ni nunca jamás tampoco nada ningún ninguna ninguno excepto salvo carece carecen falta faltan"

const verbs = "es son está están va van ha he hay tiene tienen lleva llevan trae viene vienen incluye incluyen incluyo se le"

const other_verbs =
  "tengo traen dispone monta funciona funcionan vendo regalo entrego doy dejo te me"

const other_fillers = "el la los las un una unos unas a al de del o que lo su apenas muy precio incluido incluida incluidos incluidas"

test "each negation starts a denial, which passes over each word of grammar" {
  for negation in negations.words() {
    for filler in "{verbs} {other_fillers}".words() {
      expect absent_in("Bici. {negation} {filler} casco") == "casco"
    }
  }
}

test "each conjunction and preposition ends a denial" {
  for word in "y e pero sino aunque porque pues solo con para por en".words() {
    expect absent_in("Sin casco {word} luces") == "casco"
  }
}

test "each common verb ends a list, even with a word leading in" {
  lead = each("", "también", "además", "sí", "la", "lo")
  for verb in "{verbs} {other_verbs}".words() {
    expect absent_in("No incluye casco, cesta y {lead} {verb} luces") == "casco cesta"
  }
}

test "no idiom denies anything" {
  idiom = each("Sin embargo", "Sin duda", "Sin compromiso", "No dude", "No dudes", "No obstante")
  expect absent_in("{idiom} frena bien") == ""
}

test "an idiom doesn't run across a full stop" { expect absent_in("Casco: no. Dudes") == "casco" }
