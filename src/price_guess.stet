// Guesses the price of an ad that has no label for it.
import ./currency
import ./price { Price, amount_of }
import ./words { Word, next_in_clause }

// An amount that follows one of these in its clause is probably not what the seller is asking.
const other_amount_cues: List<Text> = [
  "costo", "costaba", "compre", "original", "antes", "valorada", "valorado", "envio",
]

// How surely an amount is the asking price, from the most to the least.
type Evidence = after_precio | in_euros | probably_other

// Returns the first of the amounts that have the best evidence.
pub fn guess(text: [Word]) -> Price? {
  claim if result is some(asked) {
    asked.end == asked.start + 1 <= text.size
      and amount_of(text[asked.start..asked.end]) == asked.amount
  }

  var candidates = List<(Evidence, Price)>(), follows_cue = false
  for at, word in text {
    invariant every candidate in candidates {
      (_, earlier) = candidate
      earlier.end == earlier.start + 1 <= text.size
        and amount_of(text[earlier.start..earlier.end]) == earlier.amount
    }

    if word.gap.pause is :long_dash | :comma | :bracket | :stop { follows_cue = false }
    if other_amount_cues.has(word.plain) { follows_cue = true }

    amount = amount_of(text[at..at + 1]) else continue
    price = Price { amount, start: at, end: at + 1 }
    has_currency = currency.is_in_euros(text, at)
    if follows_precio(text, at) and (has_currency or next_in_clause(text, at) is none) {
      candidates.push((:after_precio, price))
    } else if has_currency {
      candidates.push((if follows_cue { :probably_other } else { :in_euros }, price))
    }
  }

  (_, price) = try candidates.min_by(((evidence, _)) => Int(evidence))
  price
}

fn follows_precio(text: [Word], at: Size) -> Bool {
  text[at].gap.pause.joins() and at > 0 and text[at - 1].plain == "precio"
}
