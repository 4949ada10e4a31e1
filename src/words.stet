// Splits Spanish text into words, and gives each a key that ignores case, accents and plurals.
// Ads and searches both go through here, so they always agree on what a word is.
import unicode
import ./gap { Gap }

pub data Word {
  // The word in lower case and without accents. A number has a point for decimals, as in 1200.50.
  // The "e" of "e-bike" keeps its hyphen, so that it isn't taken for the conjunction, and the
  // "u" of "luces u otros" is an "o".
  plain: Text,
  // Two words match if their keys are equal.
  key: Text,
  // Where the word is in its text, in bytes.
  start: Size,
  end: Size,
  // What's between this word and the one before it, or the start of the text.
  gap: Gap,
}

pub const euro_key = "euro"

// Shorter words keep their endings, so that "mes" isn't "me", and "los" isn't "lo".
const min_stem_chars = 3

// A word is a run of letters, a number or a euro sign. So "150€" and "21v" are two words each.
pub fn split(text: Str) -> List<Word> {
  var words = List<Word>(), at = 0
  while text.bytes.decode_char(at) is some((char, size)) {
    end = if char.is_digit() and not is_keycap(text[at..]) {
      number_end(text, at)
    } else if is_letter(char) {
      letters_end(text, at)
    } else if char == '€' {
      at + size
    } else {
      at += size
      continue
    }

    plain = if char.is_digit() { plain_number(text[at..end]) } else { plain_letters(text[at..end]) }
    between = text[(words.last()?.end else 0)..at]
    words.push(Word {
      plain: if begins_compound(text[at..]) { "{plain}-" } else { plain },
      key: key_of(plain),
      start: at,
      end,
      gap: Gap.read(between, begins_text: words.is_empty()),
    })

    at = end
  }

  for next in 1..words.size {
    if words[next - 1].plain == "u" and turns_o_to_u(words[next]) { words[next - 1].plain = "o" }
  }

  words
}

// Before any other word, a "u" is the letter, as in "candado U".
fn turns_o_to_u(word: Word) -> Bool {
  not word.gap.sets_apart() and (word.plain.starts_with("o") or word.plain.starts_with("ho"))
}

// This recognizes one letter that a hyphen joins to a word.
fn begins_compound(rest: Str) -> Bool {
  [letter, '-', next, ..] = rest.bytes else return false
  letter.is_letter() and next.is_letter()
}

fn is_keycap(from_digit: Str) -> Bool {
  from_digit[1..].trim_prefix("\u{fe0f}").starts_with("\u{20e3}")
}

// Unicode calls this one emoji a letter.
fn is_letter(char: Char) -> Bool { unicode.is_letter(char) and char != 'ℹ' }

fn is_accent(char: Char) -> Bool { char is '\u{300}'..='\u{36f}' }

fn letters_end(text: Str, start: Size) -> Size {
  (letters, _) = unicode.split_prefix_where(text[start..], c => is_letter(c) or is_accent(c))
  start + letters.size
}

const digits = ascii_set("0123456789")

// Phones curl an apostrophe, and on a Spanish keyboard an accent often stands for one.
fn is_number_separator(char: Char) -> Bool { char is '.' | ',' | '\'' | '’' | '‘' | '´' | '`' }

fn number_end(text: Str, start: Size) -> Size {
  var end = text.skip(start, digits)
  while text.bytes.decode_char(end) is some((char, size)) and is_number_separator(char) {
    if text.get(end + size) is not some('0'..='9') { break }
    end = text.skip(end + size, digits)
  }

  end
}

// Spanish has both 1.200,50 and 1,200.50, so it's the three digits after a separator that show
// that it groups thousands.
fn plain_number(number: Str) -> Text {
  var plain = ""
  for group in unicode.split_where(number, is_number_separator) {
    if not plain.is_empty() and group.size != 3 { plain.add(".") }
    plain.add(group)
  }

  plain
}

// The tilde stays on an ñ, which is a letter of its own.
fn plain_letters(letters: Str) -> Text {
  if letters.is_ascii() { return letters.lower_ascii() }

  var plain = ""
  for char in unicode.nfd(unicode.lower(letters)).chars {
    if char == '\u{303}' and plain.ends_with("n") {
      _ = plain.pop()
      plain.add("ñ")
    } else if not is_accent(char) {
      plain.push_char(char)
    }
  }

  plain
}

// Without a dictionary there's no telling whether "-es" or "-s" made a plural ("pedal-es",
// "llave-s"), or whether a last s is one at all ("gris"). So the singular loses those letters too.
fn key_of(plain: Str) -> Text {
  if plain == "€" or plain == "eur" { return euro_key }

  var key = copy plain, chars = plain.char_count()
  while chars > min_stem_chars and (key.ends_with("s") or key.ends_with("e")) {
    _ = key.pop()
    chars -= 1
  }

  // "Luz" has the plural "luces".
  if chars >= min_stem_chars and key.strip_suffix("z") is some(stem) { "{stem}c" } else { key }
}

// Returns the word after the one at `at`, unless there's a pause between them.
pub fn next_in_clause(text: [Word], at: Size) -> read Word? {
  next = try text.get(at + 1)
  if next.gap.pause is :space { next } else { none }
}
