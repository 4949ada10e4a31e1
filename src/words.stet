// Splits Spanish text into words, and gives each a key that ignores case, accents and plurals.
// Ads and searches both go through here, so they always agree on what a word is.
import unicode

// The punctuation between two words, from the weakest to the strongest. A long dash ends a clause
// as a stop does, unless the clause is still waiting for its point, as in "Precio — 250".
// `bracket` is an opening one, which doesn't end the sentence in "Casco (no incluido)".
pub type Gap = space | colon | long_dash | comma | bracket | stop

pub data Word {
  // The word in lower case and without accents. A number has a point for decimals, as in 1200.50.
  // The "e" of "e-bike" keeps its hyphen, so that it isn't taken for the conjunction, and the
  // "u" of "luces u otros" is an "o".
  plain: Text,
  // Two words match if their keys are equal.
  key: Text,
  // Where the word is in its text, in bytes.
  start: Size,
  end: Size,
  gap_before: Gap,
  // All that's between this word and the one before it, without spaces. Each line break is a "\n".
  marks_before: Text,
  // The word begins the text or a line, or follows punctuation or a symbol of any kind.
  is_set_apart: Bool,
  // The word follows an emoji, or a dash, a slash or an asterisk that has spaces on both sides.
  follows_divider: Bool,
  // There's a colon before the word, even if stronger punctuation is there too.
  follows_colon: Bool,
  // Just one space, which may be a no-break one, is between this word and the one before it.
  follows_one_space: Bool,
  layout: Layout,
}

// What the lines that begin between two words look like. A bullet is a "-", "*" or "•" that begins
// a line, after any spaces.
pub data Layout {
  // The first word ends its line with a colon. Any blank lines come next, and then only lines with
  // a bullet, down to the second word's.
  starts_bullets: Bool = false,
  // One of the lines has no bullet.
  ends_bullets: Bool = false,
  // If the second word's line has a bullet, this is the punctuation between them.
  gap_after_bullet: Gap? = none,
}

pub const euro_key = "euro"

// Shorter words keep their endings, so that "mes" isn't "me", and "los" isn't "lo".
const min_stem_chars = 3

// A word is a run of letters, a number or a euro sign. So "150€" and "21v" are two words each.
pub fn split(text: Str) -> List<Word> {
  var words = List<Word>(), gap = Gap.stop, at = 0
  while text.bytes.decode_char(at) is some((char, size)) {
    end = if char.is_digit() and not is_keycap(text[at..]) {
      number_end(text, at)
    } else if is_letter(char) {
      letters_end(text, at)
    } else if char == '€' {
      at + size
    } else {
      gap = gap.with_char(char)
      at += size
      continue
    }

    plain = if char.is_digit() { plain_number(text[at..end]) } else { plain_letters(text[at..end]) }
    between = text[(words.last()?.end else 0)..at]
    follows_divider = has_divider(between, mark => mark == '*' or is_dash_or_slash(mark))
    words.push(Word {
      plain: if begins_compound(text[at..]) { "{plain}-" } else { plain },
      key: key_of(plain),
      start: at,
      end,
      gap_before: gap,
      marks_before: marks_in(between),
      is_set_apart: gap is not :space or follows_divider or has_punctuation(between),
      follows_divider,
      follows_colon: between.has(':'),
      follows_one_space: between is " " | "\u{a0}" | "\u{202f}",
      layout: layout_of(between),
    })

    (gap, at) = (:space, end)
  }

  for next in 1..words.size {
    if words[next - 1].plain == "u" and turns_o_to_u(words[next]) { words[next - 1].plain = "o" }
  }

  words
}

table gap_of(char: Char) -> Gap {
  ':'               => :colon
  '—'               => :long_dash
  ','               => :comma
  '('               => :bracket
  '.' or ';' or '!' or '¡' or '?' or '¿' or '…' => :stop
  ')' or '•' or '|' => :stop
  '\n' or '\r'      => :stop
  else              => :space
}

fn Gap.with_char(self, char: Char) -> Gap {
  if Int(gap_of(char)) > Int(self) { gap_of(char) } else { self }
}

// Returns the strongest of these marks.
pub fn gap_in(marks: Str) -> Gap {
  var gap = Gap.space
  for char in marks.chars { gap = gap.with_char(char) }
  gap
}

fn marks_in(between: Str) -> Text {
  var marks = ""
  for char in between.replace("\r\n", "\n").chars {
    if char is '\r' | '\n' { marks.add("\n") } else if not char.is_space() { marks.push_char(char) }
  }

  marks
}

const line_breaks = ascii_set("\r\n")

fn layout_of(between: Str) -> Layout {
  line_end = between.find_in(line_breaks) else return Layout {}
  later = between[line_end..].replace("\r\n", "\n")
  lines = later[1..].split_in(line_breaks).map(unicode.trim)
  first_filled = lines.find_where(line => not line.is_empty())
  Layout {
    starts_bullets: unicode.trim(between[..line_end]) == ":"
      and first_filled is some(top)
      and lines[top..].all(has_bullet),
    ends_bullets: not lines.all(has_bullet),
    gap_after_bullet: gap_after_bullet(lines[lines.size - 1]),
  }
}

fn has_bullet(line: Str) -> Bool { gap_after_bullet(line) is not none }

fn gap_after_bullet(line: Str) -> Gap? {
  some(('-' | '*' | '•', size)) = line.bytes.decode_char(0) else return none
  gap_in(line[size..])
}

// Before any other word, a "u" is the letter, as in "candado U".
fn turns_o_to_u(word: Word) -> Bool {
  not word.is_set_apart and (word.plain.starts_with("o") or word.plain.starts_with("ho"))
}

// This recognizes one letter that a hyphen joins to a word.
fn begins_compound(rest: Str) -> Bool {
  [letter, '-', next, ..] = rest.bytes else return false
  letter.is_letter() and next.is_letter()
}

// The hyphen or slash inside "calidad-precio" joins its words, and doesn't count.
fn has_punctuation(between: Str) -> Bool {
  between != "-" and between != "/" and between.chars.any(unicode.is_punctuation_or_symbol)
}

// This is where an offer cuts a passage. Unlike a denial, a clause goes on past an asterisk.
pub fn cuts_clause(between: Str) -> Bool {
  between.has(',')
    or between.find_in(line_breaks) is not none
    or has_divider(between, is_dash_or_slash)
}

fn has_divider(between: Str, is_mark: fn(Char) -> Bool) -> Bool {
  if between.chars.any(is_emoji) { return true }
  if between.size < " - ".size { return false }

  parts = unicode.split_where(between, c => c.is_space())
  parts.size > 2
    and parts[1..parts.size - 1].any(marks => not marks.is_empty() and marks.chars.all(is_mark))
}

fn is_dash_or_slash(char: Char) -> Bool {
  char is '/' | '−' or unicode.category(char) is :dash_punctuation
}

// The first and last code point of each range, in order.
const emoji_ranges: List<Int> = unicode.property_ranges("Emoji") else panic("Unicode has emoji")

// Unicode also lists the digits and the ® of "Shimano®", which are emoji only with a selector or a
// keycap after them.
fn is_emoji(char: Char) -> Bool {
  if Int(char) < 0x80 or char is '©' | '®' | '™' { return false }
  if char is '\u{fe0f}' | '\u{20e3}' { return true }

  // An odd position is the end of a range.
  at = emoji_ranges.partition_point(code => code < Int(char))
  at % 2 == 1 or emoji_ranges.get(at) == Int(char)
}

fn is_keycap(from_digit: Str) -> Bool {
  from_digit[1..].trim_prefix("\u{fe0f}").starts_with("\u{20e3}")
}

// Unicode calls this one emoji a letter.
fn is_letter(char: Char) -> Bool { unicode.is_letter(char) and char != 'ℹ' }

fn is_accent(char: Char) -> Bool { char is '\u{300}'..='\u{36f}' }

fn letters_end(text: Str, start: Size) -> Size {
  (letters, _) = unicode.split_prefix_where(text[start..], c => is_letter(c) or is_accent(c))
  start + letters.size
}

const digits = ascii_set("0123456789")

// Phones curl an apostrophe, and on a Spanish keyboard an accent often stands for one.
fn is_number_separator(char: Char) -> Bool { char is '.' | ',' | '\'' | '’' | '‘' | '´' | '`' }

fn number_end(text: Str, start: Size) -> Size {
  var end = text.skip(start, digits)
  while text.bytes.decode_char(end) is some((char, size)) and is_number_separator(char) {
    if text.get(end + size) is not some('0'..='9') { break }
    end = text.skip(end + size, digits)
  }

  end
}

// Spanish has both 1.200,50 and 1,200.50, so it's the three digits after a separator that show
// that it groups thousands.
fn plain_number(number: Str) -> Text {
  var plain = ""
  for group in unicode.split_where(number, is_number_separator) {
    if not plain.is_empty() and group.size != 3 { plain.add(".") }
    plain.add(group)
  }

  plain
}

// The tilde stays on an ñ, which is a letter of its own.
fn plain_letters(letters: Str) -> Text {
  if letters.is_ascii() { return letters.lower_ascii() }

  var plain = ""
  for char in unicode.nfd(unicode.lower(letters)).chars {
    if char == '\u{303}' and plain.ends_with("n") {
      _ = plain.pop()
      plain.add("ñ")
    } else if not is_accent(char) {
      plain.push_char(char)
    }
  }

  plain
}

// Without a dictionary there's no telling whether "-es" or "-s" made a plural ("pedal-es",
// "llave-s"), or whether a last s is one at all ("gris"). So the singular loses those letters too.
fn key_of(plain: Str) -> Text {
  if plain == "€" or plain == "eur" { return euro_key }

  var key = copy plain, chars = plain.char_count()
  while chars > min_stem_chars and (key.ends_with("s") or key.ends_with("e")) {
    _ = key.pop()
    chars -= 1
  }

  // "Luz" has the plural "luces".
  if chars >= min_stem_chars and key.strip_suffix("z") is some(stem) { "{stem}c" } else { key }
}
