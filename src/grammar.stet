// The small words of Spanish, and the part that each plays in a denial.
import ./words { Word }

pub type Role =
  | negation     // starts a denial
  | conjunction  // ends one
  | preposition  // ends one once it has named something, as in "sin pedales para niño"
  | filler       // names nothing
  | content

pub table role_of(plain: Str) -> Role {
  "sin" or "no" or "ni" or "nunca" or "jamas" or "tampoco" or "nada" => :negation
  "ningun" or "ninguna" or "ninguno" or "excepto" or "salvo" => :negation
  "carece" or "carecen" or "falta" or "faltan" => :negation
  "y" or "e" or "pero" or "sino" or "aunque" or "porque" or "pues" or "solo" => :conjunction
  "con" or "para" or "por" or "en"             => :preposition
  "el" or "la" or "los" or "las" or "un" or "una" or "unos" or "unas" => :filler
  "a" or "al" or "de" or "del" or "o" or "que" or "se" or "le" or "lo" or "su" => :filler
  "es" or "son" or "esta" or "estan" or "va" or "van" or "ha" or "he" or "hay" => :filler
  "tiene" or "tienen" or "lleva" or "llevan" or "trae" or "viene" or "vienen" => :filler
  "incluye" or "incluyen" or "incluyo" or "apenas" or "muy" or "precio" => :filler
  "incluido" or "incluida" or "incluidos" or "incluidas" => :filler
  else                                         => :content
}

pub fn is_negation(word: Word) -> Bool { role_of(word.plain) is :negation }

pub fn names_something(word: Word) -> Bool { role_of(word.plain) is :content }

pub fn is_exception_word(word: Word) -> Bool { word.plain is "salvo" | "excepto" }

// These begin with a negation, but deny nothing.
table is_idiom(negation: Str, next: Str) -> Bool {
  "sin"  | "embargo" or "duda" or "compromiso" => true
  "no"   | "dude" or "dudes" or "obstante"     => true
  "nada" | "mas"                               => true
  _      | _                                   => false
}

pub fn begins_idiom(text: [Word], at: Size) -> Bool {
  text.get(at + 1) is some(next)
    and next.gap.pause is :space
    and is_idiom(text[at].plain, next.plain)
}

// What comes straight after these is the thing that's unused: "sin estrenar Orbea".
pub fn is_about_use(word: Word) -> Bool { word.plain is "uso" | "usar" | "estrenar" }

pub fn is_article(word: Word) -> Bool {
  word.plain is "el" | "la" | "los" | "las" | "un" | "una" | "unos" | "unas"
}

pub fn takes_object(word: Word) -> Bool {
  role_of(word.plain) is :preposition or word.plain is "de" | "del"
}

pub fn closes_list(word: Word) -> Bool { word.plain is "y" | "e" | "o" | "ni" }

pub table begins_verb(plain: Str) -> Bool {
  "es" or "son" or "esta" or "estan" or "va" or "van" or "ha" or "he" or "hay" => true
  "tiene" or "tienen" or "tengo" or "lleva" or "llevan" or "trae" or "traen" => true
  "viene" or "vienen" or "incluye" or "incluyen" or "incluyo" or "dispone" or "monta" => true
  "funciona" or "funcionan" or "vendo" or "regalo" or "entrego" or "doy" or "dejo" => true
  "se" or "le" or "te" or "me" => true
  else                         => false
}
