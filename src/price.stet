// Finds the asking price among an ad's words.
import ./gap
import ./words { Word, euro_key }

pub type Euros = Decimal(2)

// The amount is written in the words `start..end`. That's one word, unless it's like "1 200".
pub data Price { amount: Euros, start: Size, end: Size }

// An amount that follows one of these in its clause is probably not what the seller is asking.
const other_amount_cues: List<Text> = [
  "costo", "costaba", "compre", "original", "antes", "valorada", "valorado", "envio",
]

// How surely an amount is the asking price, from the most to the least.
type Evidence = after_precio | in_euros | probably_other

// What's between a label and the word after it.
type Link =
  | no_colon     // spaces, dashes and the like
  | colon        // those and a colon
  | after_break  // those, a colon, and then a "¡" or one line break
  | broken

// Which numbers a label makes the price. It's not the 21 of "Precio negociable 21 velocidades".
type Counted = any_number | euros

// Nothing but spaces, colons, dashes and the like is between this word and the one before it.
spec fn is_joined(word: Word) -> Bool { word.gap.pause is not :comma | :bracket | :stop }

spec fn is_label(text: [Word], at: Int) -> Bool {
  0 <= at < text.size
    and text[at].plain == "precio"
    and text[at].gap.separation is :apart | :divider
}

// The words `start..end` are a label such as "Precio final" or "Precio (de venta)".
spec fn is_longer_label(text: [Word], start: Int, end: Int) -> Bool {
  is_label(text, start)
    and start + 1 < end <= text.size
    and text[start + 1].gap.marks is "" | "("
    and ((end == start + 2 and text[start + 1].plain is "final" | "fijo" | "negociable")
      or (end == start + 3
        and text[start + 2].gap.marks == ""
        and (text[start + 1].plain, text[start + 2].plain) is ("de", "venta")
          | ("no", "negociable")))
}

// The word at `at` begins an amount that's straight after a label, and that the label counts for.
spec fn follows_label(text: [Word], at: Int, has_currency: Bool) -> Bool {
  0 < at < text.size
    and ((is_label(text, at - 1)
        and (is_joined(text[at])
          or (has_currency and link_before(text[at], false) is :after_break)))
      or any start in 0..at {
        is_longer_label(text, start, at)
          and match link_before(text[at], text[start + 1].gap.marks == "(") {
            :colon => true
            :no_colon | :after_break => has_currency
            :broken => false
          }
      })
}

// The currency comes straight after the whole amount, and isn't the sign of another, as in "€150".
spec fn ends_in_currency(text: [Word], start: Int) -> Bool {
  any end in start + 1..text.size {
    is_whole_amount(text, start, end)
      and text[end].gap.pause is :space
      and text[end].key == euro_key
      and not (text[end].plain == "€"
        and end + 1 < text.size
        and text[end + 1].start == text[end].end
        and text[end + 1].plain.get(0) is some('0'..='9'))
  }
}

// The word is a number that's straight after a label, or after a label and a €.
pub spec fn is_labelled(text: [Word], at: Int) -> Bool {
  1 <= at < text.size
    and text[at].plain.get(0) is some('0'..='9')
    and (follows_label(text, at, ends_in_currency(text, at))
      or (text[at - 1].plain == "€" and is_joined(text[at]) and follows_label(text, at - 1, true)))
}

pub spec fn is_first_labelled(text: [Word], at: Int) -> Bool {
  is_labelled(text, at) and every earlier in 0..at { not is_labelled(text, earlier) }
}

// The words `start..end` are the whole of the amount that begins at `start`.
pub spec fn is_whole_amount(text: [Word], start: Int, end: Int) -> Bool {
  is_spaced_amount(text, start, end)
    or (0 <= start < text.size
      and end == start + 1
      and every other in 0..text.size { not is_spaced_amount(text, start, other) })
}

// Up to three digits, groups of three and then the currency, as in "12 500,50 euros".
spec fn is_spaced_amount(text: [Word], start: Int, end: Int) -> Bool {
  0 <= start
    and start + 1 < end < text.size
    and text[start].plain.size <= 3
    and starts_with_digits(text[start], text[start].plain.size)
    and (every at in start + 1..end {
      text[at].gap.separation is :one_space
        and starts_with_digits(text[at], 3)
        and (text[at].plain.size == 3 or (at == end - 1 and text[at].plain[3] == '.'))
    })
    and text[end].gap.pause is :space
    and text[end].plain is "€" | "euro" | "euros" | "eur"
}

spec fn starts_with_digits(word: Word, count: Int) -> Bool {
  count <= word.plain.size and every at in 0..count { word.plain[at] is '0'..='9' }
}

// Returns the labelled price, or else the first of the amounts that have the best evidence.
pub fn find(text: [Word]) -> Price? {
  claim every start in 0..text.size {
    every end in 0..=text.size {
      if is_first_labelled(text, start) and is_whole_amount(text, start, end) {
        result?.amount == amount_of(text[start..end])
      }
    }
  }

  // A price is never made up: it's the amount of one of the ad's words, or of a label's groups.
  claim if result is some(asked) {
    asked.start < asked.end <= text.size
      and amount_of(text[asked.start..asked.end]) == asked.amount
      and (asked.end == asked.start + 1
        or (is_first_labelled(text, asked.start)
          and is_spaced_amount(text, asked.start, asked.end)))
  }

  // If the labelled number isn't a valid amount, no other may stand in for it.
  if labelled_number(text) is some(start) {
    end = amount_end(text, start)
    return Price { amount: try amount_of(text[start..end]), start, end }
  }

  var candidates = List<(Evidence, Price)>(), follows_cue = false
  for at, word in text {
    invariant every candidate in candidates {
      (_, earlier) = candidate
      earlier.end == earlier.start + 1 <= text.size
        and amount_of(text[earlier.start..earlier.end]) == earlier.amount
    }

    if word.gap.pause is :long_dash | :comma | :bracket | :stop { follows_cue = false }
    if other_amount_cues.has(word.plain) { follows_cue = true }

    amount = amount_of(text[at..at + 1]) else continue
    price = Price { amount, start: at, end: at + 1 }
    has_currency = is_in_euros(text, at)
    if follows_precio(text, at) and (has_currency or next_in_clause(text, at) is none) {
      candidates.push((:after_precio, price))
    } else if has_currency {
      candidates.push((if follows_cue { :probably_other } else { :in_euros }, price))
    }
  }

  (_, price) = try candidates.min_by(((evidence, _)) => Int(evidence))
  price
}

pub fn amount_of(groups: [Word]) -> Euros? {
  claim if groups.size == 1 { result == Euros.read(groups[0].plain) }

  Euros.read(groups.map(group => group.plain).join(""))
}

pub fn describe(amount: Euros) -> Text { "{amount.text().trim_suffix(".00")} €" }

// Returns the position of the first number that a label counts for.
fn labelled_number(text: [Word]) -> Size? {
  claim match result {
    some(at) => is_first_labelled(text, at)
    none => every at in 0..text.size { not is_labelled(text, at) }
  }

  for at in 1..text.size {
    if not text[at].plain[0].is_digit() { continue }
    has_sign = text[at - 1].plain == "€" and text[at].gap.pause.joins()
    counted = label_before(text, if has_sign { at - 1 } else { at }) else continue
    if counted is :any_number or has_sign or is_before_currency(text, amount_end(text, at) - 1) {
      return at
    }
  }

  none
}

// Returns what the label that's just before this word counts for, if there is one.
fn label_before(text: [Word], at: Size) -> Counted? {
  claim follows_label(text, at, true) == (result is not none)
  claim follows_label(text, at, false) == (result is some(:any_number))

  qualifier = at - qualifier_size(text[..at])
  precio = try text.get(qualifier - 1)

  // It has to be set apart, and so isn't a label in "a buen precio 21 velocidades".
  if precio.plain != "precio" or not precio.gap.sets_apart() { return none }
  if qualifier == at {
    if text[at].gap.pause.joins() { return :any_number }
    return if link_before(text[at], is_in_brackets: false) is :after_break { :euros } else { none }
  }

  opening = text[qualifier].gap.marks[..]
  if opening is not "" | "(" { return none }
  match link_before(text[at], is_in_brackets: opening == "(") {
    :colon => :any_number
    :no_colon | :after_break => :euros
    :broken => none
  }
}

// Returns how many of the last words could go on a label, as "de venta" does.
fn qualifier_size(before: [Word]) -> Size {
  match before.last_items(2) {
    [first, last]
      if last.gap.marks == ""
        and (first.plain[..], last.plain[..]) is ("de", "venta") | ("no", "negociable") => 2
    [.., last] if last.plain is "final" | "fijo" | "negociable" => 1
    else => 0
  }
}

// A label that has opened a bracket has to close it first.
fn link_before(word: Word, is_in_brackets: Bool) -> Link {
  marks = word.gap.marks.strip_prefix(if is_in_brackets { ")" } else { "" }) else return :broken
  if gap.pause_in(marks).joins() {
    return if marks.has(':') { :colon } else { :no_colon }
  }

  (lead, some(rest)) = marks.cut(':') else return :broken
  others = lead + rest.replace("¡", "").replace("\n", "")
  if rest.count("\n") <= 1 and gap.pause_in(others).joins() { :after_break } else { :broken }
}

// Spaces group thousands only if the currency comes next, and so not in "Precio: 250 700c".
fn amount_end(text: [Word], start: Size) -> Size {
  claim is_whole_amount(text, start, result)

  leading = text[start].plain
  if leading.size > 3 or not is_digits(leading.bytes) { return start + 1 }
  for at in start + 1..text.size {
    group = text[at].plain.bytes
    if text[at].gap.separation is not :one_space or group.size < 3 or not is_digits(group[..3]) {
      break
    }

    has_decimals = group.size > 3
    if has_decimals and group[3] != '.' { break }
    if next_in_clause(text, at) is some(next) and is_currency(next) { return at + 1 }
    if has_decimals { break }
  }

  start + 1
}

fn is_digits(bytes: [u8]) -> Bool { bytes.all(byte => byte.is_digit()) }

fn is_currency(word: Word) -> Bool { word.plain is "€" | "euro" | "euros" | "eur" }

fn follows_precio(text: [Word], at: Size) -> Bool {
  text[at].gap.pause.joins() and at > 0 and text[at - 1].plain == "precio"
}

fn next_in_clause(text: [Word], at: Size) -> read Word? {
  next = try text.get(at + 1)
  if next.gap.pause is :space { next } else { none }
}

fn is_in_euros(text: [Word], at: Size) -> Bool {
  (at > 0 and is_prefix_sign(text, at - 1)) or is_before_currency(text, at)
}

fn is_before_currency(text: [Word], at: Size) -> Bool {
  next_in_clause(text, at) is some(next)
    and next.key == euro_key
    and not is_prefix_sign(text, at + 1)
}

// The sign in "talla 26 €150" belongs to the number that it touches.
fn is_prefix_sign(text: [Word], at: Size) -> Bool {
  text[at].plain == "€"
    and text.get(at + 1) is some(next)
    and next.start == text[at].end
    and next.plain[0].is_digit()
}
