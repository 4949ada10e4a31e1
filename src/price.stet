// Finds the asking price among an ad's words.
import ./words { Word, euro_key }

pub type Euros = Decimal(2)

// `at` is the position of the number among the words.
pub data Price { amount: Euros, at: Size }

// An amount that follows one of these in its clause is probably not what the seller is asking.
const other_amount_cues: List<Text> = [
  "costo", "costaba", "compre", "original", "antes", "valorada", "valorado", "envio",
]

// How surely an amount is the asking price, from the most to the least.
type Evidence = after_precio | in_euros | probably_other

// Nothing but spaces, colons, dashes and the like is between this word and the one before it.
spec fn is_joined(word: Word) -> Bool { word.gap_before is not :comma | :bracket | :stop }

spec fn is_label(text: [Word], at: Int) -> Bool {
  0 <= at < text.size and text[at].plain == "precio" and text[at].is_set_apart
}

// The word is a number that's straight after a label, or after a label and a €.
pub spec fn is_labelled(text: [Word], at: Int) -> Bool {
  1 <= at < text.size
    and text[at].plain.get(0) is some('0'..='9')
    and is_joined(text[at])
    and (is_label(text, at - 1)
      or (is_label(text, at - 2) and text[at - 1].plain == "€" and is_joined(text[at - 1])))
}

pub spec fn is_first_labelled(text: [Word], at: Int) -> Bool {
  is_labelled(text, at) and every earlier in 0..at { not is_labelled(text, earlier) }
}

// Returns the labelled price, or else the first of the amounts that have the best evidence.
pub fn find(text: [Word]) -> Price? {
  claim every at, word in text {
    if is_first_labelled(text, at) { result?.amount == Euros.read(word.plain) }
  }

  // A price is never made up: it's the amount of one of the ad's words.
  claim if result is some(asked) {
    asked.at < text.size and Euros.read(text[asked.at].plain) == asked.amount
  }

  // If the labelled number isn't a valid amount, no other may stand in for it.
  if labelled_number(text) is some(at) {
    return Price { amount: try Euros.read(text[at].plain), at }
  }

  var candidates = List<(Evidence, Price)>(), follows_cue = false
  for at, word in text {
    if word.gap_before is :long_dash | :comma | :bracket | :stop { follows_cue = false }
    if other_amount_cues.has(word.plain) { follows_cue = true }

    amount = Euros.read(word.plain) else continue
    has_currency = is_in_euros(text, at)
    if follows_precio(text, at) and (has_currency or next_in_clause(text, at) is none) {
      candidates.push((:after_precio, Price { amount, at }))
    } else if has_currency {
      candidates.push((if follows_cue { :probably_other } else { :in_euros }, Price { amount, at }))
    }
  }

  (_, price) = try candidates.min_by(((evidence, _)) => Int(evidence))
  price
}

pub fn describe(amount: Euros) -> Text { "{amount.text().trim_suffix(".00")} €" }

// Returns the position of the first number that's straight after a label. "Precio" is a label where
// it's set apart, and so not in "a buen precio 21 velocidades".
fn labelled_number(text: [Word]) -> Size? {
  claim match result {
    some(at) => is_first_labelled(text, at)
    none => every at in 0..text.size { not is_labelled(text, at) }
  }

  for at in 1..text.size {
    if not follows_precio(text, at) or not text[at - 1].is_set_apart { continue }
    has_sign = text[at].plain == "€" and text.get(at + 1) is some(next) and runs_on(next)
    number = if has_sign { at + 1 } else { at }
    if text[number].plain[0].is_digit() { return number }
  }

  none
}

fn follows_precio(text: [Word], at: Size) -> Bool {
  runs_on(text[at]) and at > 0 and text[at - 1].plain == "precio"
}

fn runs_on(word: Word) -> Bool { word.gap_before is :space | :colon | :long_dash }

fn next_in_clause(text: [Word], at: Size) -> read Word? {
  next = try text.get(at + 1)
  if next.gap_before is :space { next } else { none }
}

fn is_in_euros(text: [Word], at: Size) -> Bool {
  if at > 0 and is_prefix_sign(text, at - 1) { return true }
  next_in_clause(text, at) is some(next)
    and next.key == euro_key
    and not is_prefix_sign(text, at + 1)
}

// The sign in "talla 26 €150" belongs to the number that it touches.
fn is_prefix_sign(text: [Word], at: Size) -> Bool {
  text[at].plain == "€"
    and text.get(at + 1) is some(next)
    and next.start == text[at].end
    and next.plain[0].is_digit()
}
