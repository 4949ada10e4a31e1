// A model of ads and buyers, written from SPEC.md and NOTES.md. It knows what each text that it
// writes means, and calls nothing of the program's, so it checks the reading of the text too.
import ./matching { Verdict }

pub table Thing | singular: Str | plural: Str {
  light         | "luz"         | "LUCES"
  saddle        | "sillín"      | "sillines"
  brake         | "Freno"       | "frenos"
  key           | "llave"       | "Llaves"
}

// A word as it's written, and a name that all of its spellings share.
pub data Token { text: Text, name: Text, is_absent: Bool = false }

fn grammar(text: Str) -> Token {
  Token { text, name: text.trim_chars(ascii_set(",:.")).lower_ascii() }
}

pub data Spelled { thing: Thing, is_plural: Bool }

fn Spelled.token(self, is_absent: Bool) -> Token {
  Token {
    text: if @is_plural { @thing.plural } else { @thing.singular },
    name: @thing.name,
    is_absent,
  }
}

pub type Item = one(Spelled) | two(Spelled, Spelled) | part_of(Spelled, Spelled)

pub fn Item.tokens(self, is_absent: Bool = false) -> List<Token> {
  match self {
    :one(word) => [word.token(is_absent)]
    :two(first, second) => [first.token(is_absent), second.token(is_absent)]
    :part_of(first, second) => [first.token(is_absent), grammar("de"), second.token(is_absent)]
  }
}

pub fn written(tokens: [Token]) -> Text { tokens.map(token => token.text).join(" ") }

pub table Amount | text: Str  | spaced: Str | cents: Int {
  low            | "99,5"     | "99,5"      | 9950
  middle         | "1200"     | "1200"      | 120_000
  grouped        | "1.200"    | "1 200"     | 120_000
  high           | "1.200,01" | "1 200,01"  | 120_001
}

// How surely an amount is the price, from the most to the least.
pub type Evidence = labelled | in_euros | when_new | no_amount

// HAS stands for a thing that's there, LACKS for one that's absent, and AMOUNT for a number.
// SPACED is that number with a space in its thousands, and BULLET begins a line of a list.
pub table Form | template: Str                                | evidence: Evidence {
  has          | "HAS"                                        | :no_amount
  has_both     | "con HAS y HAS"                              | :no_amount
  lacks        | "sin LACKS"                                  | :no_amount
  lacks_verb   | "No tiene LACKS, HAS"                        | :no_amount
  lacks_but    | "sin LACKS pero con HAS"                     | :no_amount
  lacks_and    | "le falta LACKS y HAS"                       | :no_amount
  lacks_for    | "sin LACKS para HAS"                         | :no_amount
  lacks_all    | "sin LACKS, LACKS ni LACKS"                  | :no_amount
  lacks_except | "sin LACKS, salvo HAS"                       | :no_amount
  list_except  | "No incluye LACKS excepto HAS y HAS"         | :no_amount
  has_except   | "HAS, excepto LACKS"                         | :no_amount
  unused       | "sin estrenar HAS"                           | :no_amount
  list         | "No incluye LACKS, LACKS y LACKS"            | :no_amount
  list_or      | "no incluyo: el LACKS o la LACKS"            | :no_amount
  list_for     | "No incluyen LACKS para HAS ni LACKS"        | :no_amount
  list_then    | "No incluye LACKS e LACKS y tiene HAS"       | :no_amount
  passive_list | "No se incluyen LACKS, LACKS y la LACKS"     | :no_amount
  titled_list  | "HAS. No incluidas: LACKS o LACKS"           | :no_amount
  line_list    | "No incluye: BULLET LACKS para HAS BULLET LACKS" | :no_amount
  announced    | "HAS no se incluye lo siguiente: LACKS, HAS" | :no_amount
  announces    | "No incluye lo siguiente: BULLET LACKS BULLET LACKS" | :no_amount
  open_list    | "No incluye LACKS, HAS"                      | :no_amount
  backwards    | "HAS, LACKS y LACKS no incluidos"            | :no_amount
  reflexive    | "HAS con LACKS no se incluye"                | :no_amount
  dashed       | "LACKS - no incluido"                        | :no_amount
  answered     | "LACKS: no"                                  | :no_amount
  costs        | "AMOUNT €"                                   | :in_euros
  cost_new     | "me costó AMOUNT euros."                     | :when_new
  labelled     | "Precio: AMOUNT HAS"                         | :labelled
  label_spaced | "Precio: SPACED euros HAS"                   | :labelled
  label_final  | "Precio final: AMOUNT HAS"                   | :labelled
  label_sale   | "Precio de venta SPACED € HAS"               | :labelled
  shop_price   | "Precio en tienda: AMOUNT €"                 | :in_euros
  no_label     | "Precio fijo AMOUNT HAS"                     | :no_amount
  label_sign   | "precio € AMOUNT sin LACKS"                  | :labelled
}

pub table Ending | text: Str {
  stop           | ". "
  line           | "\n"
  dash           | " - "
  long_dash      | " — "
  emoji          | " ✅ "
}

pub data Sentence { form: Form, items: [Item; 3], amount: Amount, ending: Ending }

fn Sentence.tokens(self) -> List<Token> {
  var tokens = List<Token>(), used = 0
  for part in @form.template.words() {
    slot = part.trim_chars(ascii_set(",:."))
    if slot is "HAS" | "LACKS" {
      tokens.append(@items[used].tokens(is_absent: slot == "LACKS"))
      tokens[tokens.size - 1].text += part[slot.size..]
      used += 1
    } else if part == "-" {
      tokens[tokens.size - 1].text += " -"
    } else if part == "BULLET" {
      tokens[tokens.size - 1].text += "\n-"
    } else if part == "SPACED" {
      for group in @amount.spaced.words() { tokens.push(grammar(group)) }
    } else if part is "estrenar" | "siguiente:" {
      tokens.push(Token { ..grammar(part), is_absent: true })
    } else {
      tokens.push(grammar(part.replace("AMOUNT", @amount.text)))
    }
  }

  tokens
}

pub data Draft { text: Text, tokens: List<Token>, cents: Int? }

pub fn Draft.of(sentences: [Sentence]) -> Draft {
  priced = sentences.filter(sentence => sentence.form.evidence is not :no_amount)
  Draft {
    text: sentences.map(sentence => written(sentence.tokens()) + sentence.ending.text).join(""),
    tokens: sentences.flat_map(sentence => sentence.tokens()),
    cents: priced.min_by(sentence => Int(sentence.form.evidence)).map(best => best.amount.cents),
  }
}

pub fn names(tokens: [Token]) -> List<Text> { tokens.map(token => token.name) }

// Returns the position of each place that has these words in a row.
fn Draft.places(self, phrase: [Token]) -> List<Int> {
  var places = List<Int>()
  for at in 0..@tokens.size {
    if names(@tokens[at..].first_items(phrase.size)) == names(phrase) { places.push(at) }
  }

  places
}

fn Draft.only_denies(self, phrase: [Token]) -> Bool {
  places = @places(phrase)
  not places.is_empty()
    and places.all(at => @tokens[at..at + phrase.size].any(token => token.is_absent))
}

pub table Sign | text: Str {
  below        | "<"
  at_most      | "<="
  above        | ">"
  at_least     | ">="
}

// `without` is written `sin luz` or `sin "luz de freno"`, and `without_phrase` is `"sin luz"`.
pub type Ask =
  | word(Spelled)
  | phrase(Item)
  | excludes(Item)
  | limit(Sign, Amount)
  | without(Item)
  | without_phrase(Item)

fn quoted(tokens: [Token]) -> Text {
  if tokens.size == 1 { written(tokens) } else { "\"{written(tokens)}\"" }
}

// Returns each word or phrase that the ad has to have.
fn Ask.phrases(self) -> List<List<Token>> {
  match self {
    :word(word) => [[word.token(false)]]
    :phrase(item) => [item.tokens()]
    :without(item) => [[grammar("sin")], item.tokens()]
    :without_phrase(item) => [[grammar("sin")] + item.tokens()]
    :excludes(_) | :limit(..) => []
  }
}

fn Ask.text(self) -> Text {
  match self {
    :excludes(item) => "-{quoted(item.tokens())}"
    :limit(sign, amount) => "{sign.text}{amount.text}"
    else => @phrases().map(phrase => quoted(phrase)).join(" ")
  }
}

// Returns a name for each term that the ad doesn't meet.
fn Ask.unmet(self, draft: Draft) -> List<Text> {
  match self {
    :excludes(item) => if draft.places(item.tokens()).is_empty() {
      []
    } else {
      ["-{names(item.tokens())}"]
    }
    :limit(sign, amount) => {
      is_met = draft.cents is some(cents) and match sign {
        :below => cents < amount.cents
        :at_most => cents <= amount.cents
        :above => cents > amount.cents
        :at_least => cents >= amount.cents
      }

      if is_met { [] } else { ["{sign.text}{amount.cents}"] }
    }
    else =>
      @phrases().filter(phrase => draft.places(phrase).is_empty()).map(phrase => "{names(phrase)}")
  }
}

pub type Asks = List<Ask> where 1 <= it.size <= 3
pub data Buyer { asks: Asks, popularity: u8 }
pub type Buyers = List<Buyer> where it.size <= 10

pub fn Buyer.text(self) -> Text { @asks.map(ask => ask.text()).join(" ") }

pub fn searches_of(buyers: [Buyer]) -> Text {
  buyers.map(buyer => "{buyer.popularity} {buyer.text()}\n").join("")
}

// Returns the searches of the buyers at these positions, for the seller to dismiss.
pub fn picked(buyers: [Buyer], positions: [u8]) -> List<Text> {
  positions.filter_map(at => buyers.get(at % 10).map(buyer => buyer.text()))
}

pub fn undismissed(buyers: [Buyer], dismissed: [Text]) -> List<Buyer> {
  buyers.filter(buyer => not dismissed.has(buyer.text()))
}

// Returns the things that she wants the bicycle to have. The one term straight after a "sin"
// she wants absent, even if she names it again.
fn Buyer.wishes(self) -> List<List<Token>> {
  var wishes = List<List<Token>>(), unwanted = Set<List<Text>>()
  for ask in @asks {
    for phrase in ask.phrases() {
      if ask is :without(_) | :without_phrase(_) { unwanted.add(names(phrase)) }
      if not unwanted.has(names(phrase)) { wishes.push(phrase) }
    }
  }

  wishes
}

pub fn Buyer.verdict(self, draft: Draft) -> Verdict {
  match Set.of(@asks.flat_map(ask => ask.unmet(draft))).size {
    0 => if @wishes().any(wish => draft.only_denies(wish)) { :by_accident } else { :found }
    1 => :near
    else => :missed
  }
}

// Returns the positions of the absent words that attract this buyer by accident.
pub fn Buyer.lures(self, draft: Draft) -> List<Int> {
  var lures = List<Int>()
  for wish in @wishes() {
    if @verdict(draft) is not :by_accident or not draft.only_denies(wish) { continue }
    for start in draft.places(wish) {
      for at in start..start + wish.size {
        if draft.tokens[at].is_absent { lures.push(at) }
      }
    }
  }

  lures
}

// Returns the thing that she wants and is all that the ad lacks, unless the ad only denies one of
// its words.
pub fn Buyer.suggestion(self, draft: Draft) -> List<Token>? {
  if @verdict(draft) is not :near { return none }

  lacked = try @wishes().first_where(wish => draft.places(wish).is_empty())
  if lacked.any(token => draft.only_denies([token])) { none } else { copy lacked }
}

pub fn Draft.with_line(self, line: [Token]) -> Draft {
  start = if @text.is_empty() or @text.ends_with("\n") { "" } else { "\n" }
  Draft { text: "{@text}{start}{written(line)}", tokens: @tokens + line, cents: @cents }
}
