// A buyer's search, and how it's written: bici "de montaña" -eléctrica <=300
import unicode
import ./denial
import ./grammar
import ./price { Euros }
import ./words

// The keys of one or more words that have to come in a row.
pub type Phrase = List<Text> where it.size > 0

// A sign comes before any other that it starts with.
pub table Comparison | sign: Str {
  at_most            | "<="
  at_least           | ">="
  below              | "<"
  above              | ">"
}

pub type Term =
  | wants(Phrase)
  // The buyer wants something that's absent, as with the last word of "bici sin cambios".
  | wants_without(Phrase)
  | excludes(Phrase)
  | price(Comparison, Euros)

pub data Clause {
  term: Term,
  // The term as the buyer wrote it, without quotes or a minus sign.
  spelling: Text,
  // This is false for mere grammar, such as "de" or "con el".
  names_something: Bool,
}

pub data Search { text: Text, popularity: Popularity, clauses: List<Clause> }

pub type Popularity = Int where it >= 0

pub table Problem | message: LogLine {
  no_terms        | "the search has no words and no price limit"
  unclosed_quote  | "a quote isn't closed"
  bad_limit       | "a price limit has to be like <300 or >=99,50"
}

// A piece of a search that makes one term.
type Piece = wanted(Text) | quoted(Text) | excluded(Text) | limit(Comparison, Text)

// A phrase is one term whether it's wanted or wanted absent.
pub spec fn is_repeat(first: Term, second: Term) -> Bool {
  match first {
    :wants(phrase) | :wants_without(phrase) =>
      second is :wants(other) | :wants_without(other) and other == phrase
    :excludes(_) | :price(..) => second == first
  }
}

pub spec fn has_no_repeats(clauses: [Clause]) -> Bool {
  every i in 0..clauses.size {
    every j in 0..i { not is_repeat(clauses[j].term, clauses[i].term) }
  }
}

// A term that's repeated is kept once.
pub fn parse(text: Str, popularity: Popularity) -> Search {
  claim if succeeds { result.text == text and result.popularity == popularity }
  claim if succeeds {
    not result.clauses.is_empty() and has_no_repeats(result.clauses)
  }

  pieces = split_pieces(with_plain_marks(text))
  unwanted = find_unwanted(pieces)

  var clauses = List<Clause>()
  for at, piece in pieces {
    match piece {
      :wanted(spelling) | :quoted(spelling) => {
        phrase = phrase_of(spelling) else continue
        term: Term = if unwanted.has(at) { :wants_without(phrase) } else { :wants(phrase) }
        add_if_new(edit clauses, term, spelling)
      }
      :excluded(spelling) => {
        phrase = phrase_of(spelling) else continue
        add_if_new(edit clauses, :excludes(phrase), spelling)
      }
      :limit(comparison, digits) => {
        amount = read_amount(digits) else fail Problem.bad_limit
        add_if_new(edit clauses, :price(comparison, amount), "{comparison.sign}{digits}")
      }
    }
  }

  if clauses.is_empty() { fail Problem.no_terms }
  Search { text, popularity, clauses }
}

fn add_if_new(edit clauses: List<Clause>, take term: Term, spelling: Str) {
  claim if has_no_repeats(old clauses) { has_no_repeats(clauses) }
  claim (old clauses).is_prefix_of(clauses)
  claim any clause in clauses { is_repeat(clause.term, old term) }

  if not clauses.any(clause => asks_the_same(clause.term, term)) {
    clauses.push(Clause { term, spelling, names_something: names_something(spelling) })
  }
}

fn names_something(spelling: Str) -> Bool { words.split(spelling).any(grammar.names_something) }

fn asks_the_same(first: Term, second: Term) -> Bool {
  match (first, second) {
    (:wants(a) | :wants_without(a), :wants(b) | :wants_without(b)) => a == b
    else => first == second
  }
}

// Returns the positions of the pieces that the buyer wants absent. A search can't show how far its
// "sin" reaches, so of the terms after it, a denial covers only the first that names something.
fn find_unwanted(pieces: [Piece]) -> Set<Size> {
  var unwanted = Set<Size>()
  said = words.split(pieces.map(as_said).join(" "))
  if not said.any(grammar.is_negation) { return unwanted }

  // This has the position of each word's piece.
  var piece_of = List<Size>()
  for at, piece in pieces { piece_of.grow_by(words.split(as_said(piece)).size, at) }

  is_absent = denial.find_absent(said)
  for negation in 0..said.size {
    if not denial.starts_denial(said, is_absent, negation) { continue }
    for at in denial.denied_by(said, negation) {
      is_too_far = at > negation
        and (said[negation..at].any(grammar.names_something)
          or pieces[piece_of[negation]..piece_of[at]].any(excludes_something))
      if not is_too_far { unwanted.add(piece_of[at]) }
    }
  }

  unwanted
}

fn excludes_something(piece: Piece) -> Bool {
  piece is :excluded(spelling) and names_something(spelling)
}

// The wanted words are read as one sentence. A slash stands for each quote and each other term, so
// that the denial in `"sin golpes" eléctrica` ends there.
fn as_said(piece: Piece) -> Text {
  match piece {
    :wanted(spelling) => spelling
    :quoted(spelling) => "/ {spelling} /"
    :excluded(_) | :limit(..) => "/"
  }
}

fn phrase_of(spelling: Str) -> Phrase? { Phrase.of(words.split(spelling).map(word => word.key)) }

fn read_amount(digits: Str) -> Euros? {
  match words.split(digits) {
    [number] if number.start == 0 => Euros.read(number.plain)
    [number, unit] if number.start == 0 and unit.key == words.euro_key => Euros.read(number.plain)
    else => none
  }
}

// A word processor puts these marks in, in place of those that were typed.
fn with_plain_marks(text: Str) -> Text {
  var plain = ""
  for char in text.chars {
    match char {
      '“' | '”' => plain.add(`"`)
      '–' | '—' | '−' => plain.add("-")
      '≤' => plain.add("<=")
      '≥' => plain.add(">=")
      else => plain.push_char(char)
    }
  }

  plain
}

fn split_pieces(text: Str) -> List<Piece> {
  var pieces = List<Piece>(), rest = unicode.trim(text)
  while not rest.is_empty() {
    if Comparison.all.first_where(each => rest.starts_with(each.sign)) is some(comparison) {
      (digits, after) = cut_token(rest.trim_prefix(comparison.sign).trim_start())
      pieces.push(:limit(comparison, digits))

      // The currency in "<300 €" isn't a word to look for.
      (unit, after_unit) = cut_token(after)
      rest = if phrase_of(unit) == [words.euro_key] { after_unit } else { after }
    } else {
      (spelling, after) = cut_word_or_phrase(rest.trim_prefix("-"))
      pieces.push(match rest[0] {
        '-' => :excluded(spelling)
        '"' => :quoted(spelling)
        else => :wanted(spelling)
      })

      rest = after
    }
  }

  pieces
}

// Only a quote at the start opens a phrase, so 26" can be a wheel size.
fn cut_word_or_phrase(text: Str) -> (Str, Str) {
  quoted = text.strip_prefix(`"`) else return cut_token(text)
  (phrase, some(rest)) = quoted.cut('"') else fail Problem.unclosed_quote
  (phrase, unicode.trim(rest))
}

fn cut_token(text: Str) -> (Str, Str) {
  (token, rest) = unicode.split_prefix_where(text, c => not c.is_space() and c is not '<' | '>')
  (token, unicode.trim(rest))
}
