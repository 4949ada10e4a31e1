// Finds the asking price among an ad's words.
import ./labelled_price { is_first_labelled, is_spaced_amount, is_whole_amount }
import ./price_guess
import ./price_label { amount_end, labelled_number }
import ./words { Word }

pub type Euros = Decimal(2)

// The amount is written in the words `start..end`. That's one word, unless it's like "1 200".
pub data Price { amount: Euros, start: Size, end: Size }

// Returns the labelled price, or else a guess.
pub fn find(text: [Word]) -> Price? {
  claim every start in 0..text.size {
    every end in 0..=text.size {
      if is_first_labelled(text, start) and is_whole_amount(text, start, end) {
        result?.amount == amount_of(text[start..end])
      }
    }
  }

  // A price is never made up: it's the amount of one of the ad's words, or of a label's groups.
  claim if result is some(asked) {
    asked.start < asked.end <= text.size
      and amount_of(text[asked.start..asked.end]) == asked.amount
      and (asked.end == asked.start + 1
        or (is_first_labelled(text, asked.start)
          and is_spaced_amount(text, asked.start, asked.end)))
  }

  // If the labelled number isn't a valid amount, no other may stand in for it.
  if labelled_number(text) is some(start) {
    end = amount_end(text, start)
    return Price { amount: try amount_of(text[start..end]), start, end }
  }

  price_guess.guess(text)
}

pub fn amount_of(groups: [Word]) -> Euros? {
  claim if groups.size == 1 { result == Euros.read(groups[0].plain) }

  Euros.read(groups.map(group => group.plain).join(""))
}

pub fn describe(amount: Euros) -> Text { "{amount.text().trim_suffix(".00")} €" }
