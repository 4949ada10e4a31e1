// Reads what lies between two words: spaces, punctuation, emoji and line breaks.
import unicode

pub data Gap {
  // All that's in it, without spaces. Each line break is a "\n".
  marks: Text,
  pause: Pause,
  separation: Separation,
  layout: Layout,
}

// The strongest punctuation in a gap, from the weakest to the strongest. A long dash ends a clause
// as a stop does, unless the clause is still waiting for its point, as in "Precio — 250".
// `bracket` is an opening one, which doesn't end the sentence in "Casco (no incluido)".
pub type Pause = space | colon | long_dash | comma | bracket | stop

// How far apart a gap sets its words to the eye, whatever the pause.
pub type Separation =
  | one_space  // just one space, which may be a no-break one
  | close      // nothing, other spaces, or the hyphen or slash inside "calidad-precio"
  | apart      // the start of the text or a line, or punctuation or a symbol of any kind
  | divider    // an emoji, or a dash, a slash or an asterisk that has spaces on both sides

// What the lines that begin in a gap look like. A bullet is a "-", "*" or "•" that begins a line,
// after any spaces.
pub data Layout {
  // The first word ends its line with a colon. Any blank lines come next, and then only lines with
  // a bullet, down to the second word's.
  starts_bullets: Bool = false,
  // One of the lines has no bullet.
  ends_bullets: Bool = false,
  // If the second word's line has a bullet, this is the punctuation between them.
  pause_after_bullet: Pause? = none,
}

// A text's first word is read as if it followed a stop.
pub fn Gap.read(between: Str, begins_text: Bool) -> Gap {
  marks = marks_in(between)
  pause: Pause = if begins_text { :stop } else { pause_in(marks) }
  Gap { marks, pause, separation: separation_of(between, pause), layout: layout_of(between) }
}

// This is true even if stronger punctuation is there too.
pub fn Gap.has_colon(self) -> Bool { @marks.has(':') }

pub fn Gap.is_divider(self) -> Bool { @separation is :divider }

pub fn Gap.sets_apart(self) -> Bool { @separation is :apart | :divider }

// Nothing in it could end a denial.
pub fn Gap.is_unbroken(self) -> Bool { @pause is :space and not @is_divider() }

// What follows can still be the point of what came before, as in "Precio: 250" or "Precio — 250".
pub fn Pause.joins(self) -> Bool { self is :space | :colon | :long_dash }

pub fn is_line_break(char: Char) -> Bool { char is '\n' | '\r' }

const line_breaks = ascii_set_where(byte => is_line_break(Char(byte)))

// Returns the pause that these marks make together. Each line break has to be a "\n".
pub fn pause_in(marks: Str) -> Pause {
  var pause = Pause.space
  for char in marks.chars {
    if Int(pause_of(char)) > Int(pause) { pause = pause_of(char) }
  }

  pause
}

table pause_of(mark: Char) -> Pause {
  ':'                       => :colon
  '—'                       => :long_dash
  ','                       => :comma
  '('                       => :bracket
  '.' or ';' or '!' or '¡' or '?' or '¿' or '…' => :stop
  ')' or '•' or '|' or '\n' => :stop
  else                      => :space
}

// This is where an offer cuts a passage. Unlike a denial, a clause goes on past an asterisk.
pub fn cuts_clause(between: Str) -> Bool {
  between.has(',')
    or between.find_in(line_breaks) is not none
    or has_divider(between, is_dash_or_slash)
}

fn marks_in(between: Str) -> Text {
  var marks = ""
  for char in between.replace("\r\n", "\n").chars {
    if is_line_break(char) { marks.add("\n") } else if not char.is_space() { marks.push_char(char) }
  }

  marks
}

fn separation_of(between: Str, pause: Pause) -> Separation {
  if has_divider(between, mark => mark == '*' or is_dash_or_slash(mark)) { return :divider }
  if pause is not :space or has_punctuation(between) { return :apart }
  if between is " " | "\u{a0}" | "\u{202f}" { :one_space } else { :close }
}

fn has_punctuation(between: Str) -> Bool {
  between != "-" and between != "/" and between.chars.any(unicode.is_punctuation_or_symbol)
}

fn has_divider(between: Str, is_mark: fn(Char) -> Bool) -> Bool {
  if between.chars.any(is_emoji) { return true }
  if between.size < " - ".size { return false }

  parts = unicode.split_where(between, c => c.is_space())
  parts.size > 2
    and parts[1..parts.size - 1].any(marks => not marks.is_empty() and marks.chars.all(is_mark))
}

fn is_dash_or_slash(char: Char) -> Bool {
  char is '/' | '−' or unicode.category(char) is :dash_punctuation
}

// The first and last code point of each range, in order.
const emoji_ranges: List<Int> = unicode.property_ranges("Emoji") else panic("Unicode has emoji")

// Unicode also lists the digits and the ® of "Shimano®", which are emoji only with a selector or a
// keycap after them.
fn is_emoji(char: Char) -> Bool {
  if Int(char) < 0x80 or char is '©' | '®' | '™' { return false }
  if char is '\u{fe0f}' | '\u{20e3}' { return true }

  // An odd position is the end of a range.
  at = emoji_ranges.partition_point(code => code < Int(char))
  at % 2 == 1 or emoji_ranges.get(at) == Int(char)
}

fn layout_of(between: Str) -> Layout {
  line_end = between.find_in(line_breaks) else return Layout {}
  later = between[line_end..].replace("\r\n", "\n")
  lines = later[1..].split_in(line_breaks).map(unicode.trim)
  first_filled = lines.find_where(line => not line.is_empty())
  Layout {
    starts_bullets: unicode.trim(between[..line_end]) == ":"
      and first_filled is some(top)
      and lines[top..].all(has_bullet),
    ends_bullets: not lines.all(has_bullet),
    pause_after_bullet: pause_after_bullet(lines[lines.size - 1]),
  }
}

fn has_bullet(line: Str) -> Bool { pause_after_bullet(line) is not none }

fn pause_after_bullet(line: Str) -> Pause? {
  some(('-' | '*' | '•', size)) = line.bytes.decode_char(0) else return none
  pause_in(line[size..])
}
