// Finds the amount that a label such as "Precio final:" makes the price.
import ./currency
import ./gap
import ./labelled_price { follows_label, is_first_labelled, is_labelled, is_whole_amount }
import ./words { Word }

// What's between a label and the word after it.
pub type Link =
  | no_colon     // spaces, dashes and the like
  | colon        // those and a colon
  | after_break  // those, a colon, and then a "¡" or one line break
  | broken

// Which numbers a label makes the price. It's not the 21 of "Precio negociable 21 velocidades".
type Counted = any_number | euros

// Returns the position of the first number that a label counts for.
pub fn labelled_number(text: [Word]) -> Size? {
  claim match result {
    some(at) => is_first_labelled(text, at)
    none => every at in 0..text.size { not is_labelled(text, at) }
  }

  for at in 1..text.size {
    if not text[at].plain[0].is_digit() { continue }
    has_sign = text[at - 1].plain == "€" and text[at].gap.pause.joins()
    counted = label_before(text, if has_sign { at - 1 } else { at }) else continue
    if counted is :any_number or has_sign or currency.follows(text, amount_end(text, at) - 1) {
      return at
    }
  }

  none
}

// Returns what the label that's just before this word counts for, if there is one.
fn label_before(text: [Word], at: Size) -> Counted? {
  claim follows_label(text, at, true) == (result is not none)
  claim follows_label(text, at, false) == (result is some(:any_number))

  qualifier = at - qualifier_size(text[..at])
  precio = try text.get(qualifier - 1)

  // It has to be set apart, and so isn't a label in "a buen precio 21 velocidades".
  if precio.plain != "precio" or not precio.gap.sets_apart() { return none }
  if qualifier == at {
    if text[at].gap.pause.joins() { return :any_number }
    return if link_before(text[at], is_in_brackets: false) is :after_break { :euros } else { none }
  }

  opening = text[qualifier].gap.marks[..]
  if opening is not "" | "(" { return none }
  match link_before(text[at], is_in_brackets: opening == "(") {
    :colon => :any_number
    :no_colon | :after_break => :euros
    :broken => none
  }
}

// Returns how many of the last words could go on a label, as "de venta" does.
fn qualifier_size(before: [Word]) -> Size {
  match before.last_items(2) {
    [first, last]
      if last.gap.marks == ""
        and (first.plain[..], last.plain[..]) is ("de", "venta") | ("no", "negociable") => 2
    [.., last] if last.plain is "final" | "fijo" | "negociable" => 1
    else => 0
  }
}

// A label that has opened a bracket has to close it first.
pub fn link_before(word: Word, is_in_brackets: Bool) -> Link {
  marks = word.gap.marks.strip_prefix(if is_in_brackets { ")" } else { "" }) else return :broken
  if gap.pause_in(marks).joins() {
    return if marks.has(':') { :colon } else { :no_colon }
  }

  (lead, some(rest)) = marks.cut(':') else return :broken
  others = lead + rest.replace("¡", "").replace("\n", "")
  if rest.count("\n") <= 1 and gap.pause_in(others).joins() { :after_break } else { :broken }
}

// Spaces group thousands only if the currency comes next, and so not in "Precio: 250 700c".
pub fn amount_end(text: [Word], start: Size) -> Size {
  claim is_whole_amount(text, start, result)

  leading = text[start].plain
  if leading.size > 3 or not is_digits(leading.bytes) { return start + 1 }
  for at in start + 1..text.size {
    group = text[at].plain.bytes
    if text[at].gap.separation is not :one_space or group.size < 3 or not is_digits(group[..3]) {
      break
    }

    has_decimals = group.size > 3
    if has_decimals and group[3] != '.' { break }
    if currency.closes_groups(text, at) { return at + 1 }
    if has_decimals { break }
  }

  start + 1
}

fn is_digits(bytes: [u8]) -> Bool { bytes.all(byte => byte.is_digit()) }
