// Recognizes that a number is in euros. `at` is the position of the number, or of its last group.
import ./words { Word, euro_key, next_in_clause }

pub fn is_in_euros(text: [Word], at: Size) -> Bool {
  (at > 0 and is_prefix_sign(text, at - 1)) or follows(text, at)
}

// This takes any word that a search for `euro` would match, unless it's another number's sign.
pub fn follows(text: [Word], at: Size) -> Bool {
  next_in_clause(text, at) is some(next)
    and next.key == euro_key
    and not is_prefix_sign(text, at + 1)
}

// The rule for joining "1 200" into one amount names four spellings, and makes no exception for a
// sign. So unlike `follows`, this refuses a slip such as "euross", and takes the € of "1 200 €150".
pub fn closes_groups(text: [Word], at: Size) -> Bool {
  next_in_clause(text, at) is some(next) and next.plain is "€" | "euro" | "euros" | "eur"
}

// The sign in "talla 26 €150" belongs to the number that it touches.
fn is_prefix_sign(text: [Word], at: Size) -> Bool {
  text[at].plain == "€"
    and text.get(at + 1) is some(next)
    and next.start == text[at].end
    and next.plain[0].is_digit()
}
