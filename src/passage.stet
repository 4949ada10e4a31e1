// Finds the part of an ad that's reworded as a whole: a sentence, or a list in lines.
import unicode
import ./ad { Ad }
import ./denial_list
import ./gap { is_line_break }

// It has the bytes `start..end` of its ad, and the words `first_word..end_word`.
pub data Passage { start: Size, end: Size, first_word: Size, end_word: Size }

// Returns the passage that has the word at this position.
pub fn around(draft: Ad, at: Size) -> Passage {
  require at < draft.words.size
  claim result.first_word <= at < result.end_word <= draft.words.size

  is_in_lines = denial_list.find_lists_in_lines(draft.words)
  var first_word = at, end_word = at + 1
  while first_word > 0 and continues_passage(draft, is_in_lines, first_word) { first_word -= 1 }
  while end_word < draft.words.size and continues_passage(draft, is_in_lines, end_word) {
    end_word += 1
  }

  last = end_word - 1
  after = draft.text[draft.words[last].end..(draft.words.get(end_word)?.start else draft.text.size)]
  Passage {
    start: draft.words[first_word].start - opening(draft.text_before(first_word)).size,
    end: draft.words[last].end + closing(after, takes_line: is_in_lines[last]).size,
    first_word,
    end_word,
  }
}

// A point in a number is part of its word, and so ends nothing.
fn continues_passage(draft: Ad, is_in_lines: [Bool], at: Size) -> Bool {
  is_in_lines[at] or not draft.text_before(at).chars.any(ends_sentence)
}

// Returns the end of `before` that belongs to the sentence after it, such as a "¡" or a bullet.
fn opening(before: Str) -> Str {
  (ended, rest) = unicode.split_suffix_where(before, char => not ends_sentence(char))
  begins_line = ended.chars.last().map(is_line_break) else true
  own = if begins_line { rest } else { unicode.split_prefix_where(rest, is_closing_mark).1 }
  unicode.split_prefix_where(own, char => is_space(char) or char == '\u{feff}').1
}

// Returns the start of `after` that belongs to the sentence, or the line, before it.
fn closing(after: Str, takes_line: Bool) -> Str {
  (line, _) = unicode.split_prefix_where(after, char => not is_line_break(char))
  (unended, rest) = unicode.split_prefix_where(line, char => takes_line or not ends_sentence(char))
  (marks, _) = unicode.split_prefix_where(rest, is_closing_mark)
  unicode.split_suffix_where(line[..unended.size + marks.size], is_space).0
}

fn is_space(char: Char) -> Bool { char.is_space() and not is_line_break(char) }

fn is_stop(char: Char) -> Bool { char is '.' | ';' | '!' | '?' | '…' }

fn ends_sentence(char: Char) -> Bool { is_stop(char) or is_line_break(char) }

fn is_closing_mark(char: Char) -> Bool {
  is_stop(char) or char is ')' | ']' | '}' | '"' | '”' | '»'
}

pub fn Passage.text_in(self, text: Str) -> Str { text[@start..@end] }

// Returns `text` with `wording` in place of the passage.
pub fn Passage.replaced(self, text: Str, wording: Str) -> Text {
  // Unless the wording is empty, nothing else changes.
  claim wording.is_empty() or result == text[..@start] + wording + text[@end..]

  after = text[@end..]
  kept = if wording.is_empty() { unicode.split_prefix_where(after, is_space).1 } else { after }
  text[..@start] + wording + kept
}
