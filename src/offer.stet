// Rewords a passage so that it says what there is, in place of what's absent.
import unicode
import ./ad { Ad }
import ./denial
import ./gap
import ./grammar
import ./passage { Passage }
import ./wording { suggest_wording }
import ./words

// The words `first..end` are a run of clauses, and these wordings take their place.
data Run { first: Size, end: Size, wordings: List<Text> }

// Returns the whole passage as it would be, or none if it can't be reworded safely.
pub fn for_passage(draft: Ad, found: Passage) -> Text? {
  // A passage with a lack that has no wording gets no offer.
  claim if result is not none {
    every at in found.first_word..found.end_word {
      if draft.is_absent[at] { suggest_wording(draft.words[at]) is not none }
    }
  }

  // Nor does one in which she makes an exception, however that's read.
  claim if result is not none {
    every at in found.first_word..found.end_word { not grammar.is_exception_word(draft.words[at]) }
  }

  // Nor does one with a colon after its last word, which would make the wording a heading.
  claim if result is not none {
    every at in draft.words[found.end_word - 1].end..found.end { draft.text[at] != ':' }
  }

  if draft.words[found.first_word..found.end_word].any(grammar.is_exception_word) { return none }
  if draft.text[draft.words[found.end_word - 1].end..found.end].has(':') { return none }

  runs = try find_runs(draft, found)
  if runs.is_empty() or runs.any(run => may_hide_a_lack(draft, found, run)) { return none }

  partners = pair_brackets(draft.text)
  var text = "", done = found.start
  for run in runs {
    (start, end, replacement) = splice_for(draft, run, partners)
    text.add(draft.text[done..start] + replacement)
    done = end
  }

  text.add(draft.text[done..found.end])

  // A negation that stays could deny a wording, as under "La bici no incluye:".
  if denial.find_absent(words.split(text)).has(true) { none } else { text }
}

fn is_present(draft: Ad, at: Size) -> Bool {
  grammar.names_something(draft.words[at]) and not draft.is_absent[at]
}

spec fn is_lack_or_grammar(draft: Ad, at: Int) -> Bool {
  0 <= at < draft.words.size
    and (draft.is_absent[at] or not grammar.names_something(draft.words[at]))
}

spec fn Run.rewords(self, draft: Ad, at: Int) -> Bool {
  @first <= at < @end and has_wording(@wordings, draft, at)
}

spec fn has_wording(wordings: [Text], draft: Ad, at: Int) -> Bool {
  0 <= at < draft.words.size
    and suggest_wording(draft.words[at]) is some(wording)
    and wordings.has(wording)
}

// Returns none if an absent word has no wording, or shares its clause with a thing that's present.
fn find_runs(draft: Ad, found: Passage) -> List<Run>? {
  // No thing that's there is replaced.
  claim if result is some(runs) {
    every run in runs {
      every at in run.first..run.end { is_lack_or_grammar(draft, at) }
    }
  }

  // Each lack has a wording, and it's among those that replace the lack.
  claim if result is some(runs) {
    every at in found.first_word..found.end_word {
      if draft.is_absent[at] {
        any run in runs { run.rewords(draft, at) }
      }
    }
  }

  var runs = List<Run>(), first = found.first_word
  while first < found.end_word {
    end = run_end(draft, first, found.end_word)
    wordings = try wordings_for(draft, first, end)
    if not wordings.is_empty() { runs.push(Run { first, end, wordings }) }

    // The next clause, if there is one, names something that's present.
    first = clause_end(draft, end, found.end_word)
    if draft.is_absent[end..first].has(true) { return none }
  }

  runs
}

// Returns the end of the clauses from `first` on that name nothing present. There may be none.
fn run_end(draft: Ad, first: Size, limit: Size) -> Size {
  claim every at in first..result { is_lack_or_grammar(draft, at) }

  var end = first
  for at in first..limit {
    if gap.cuts_clause(draft.text_before(at)) { end = at }
    if is_present(draft, at) { return end }
  }

  limit
}

fn clause_end(draft: Ad, first: Size, limit: Size) -> Size {
  for at in first + 1..limit {
    if gap.cuts_clause(draft.text_before(at)) { return at }
  }

  limit
}

fn wordings_for(draft: Ad, first: Size, end: Size) -> List<Text>? {
  claim if result is some(wordings) {
    every at in first..end {
      if draft.is_absent[at] { has_wording(wordings, draft, at) }
    }
  }

  var wordings = List<Text>()
  for at in first..end {
    if draft.is_absent[at] { wordings.push_unique(try suggest_wording(draft.words[at])) }
  }

  wordings
}

// A negation that's read as denying nothing may still state a lack: "Silla, no incluida", "no va".
fn may_hide_a_lack(draft: Ad, found: Passage, run: Run) -> Bool {
  var first = run.first
  while first < run.end {
    end = clause_end(draft, first, run.end)
    follows_a_thing = first == run.first and first > found.first_word
    is_telling = follows_a_thing or draft.words[first..end].any(word => word.plain is "va" | "van")
    opens_lines = end < run.end and draft.words[end].gap.layout.starts_bullets
    if is_telling and not opens_lines and is_idle_denial(draft, first, end) { return true }
    first = end
  }

  false
}

fn is_idle_denial(draft: Ad, first: Size, end: Size) -> Bool {
  var has_negation = false
  for at in first..end {
    if not grammar.is_negation(draft.words[at]) { continue }
    if not denial.denied_by(draft.words, at).is_empty() { return false }
    has_negation = true
  }

  has_negation
}

fn phrasing(draft: Ad, run: Run) -> Text {
  lower = unicode.lower(run.wordings.join(", "))
  rest = draft.text[draft.words[run.first].start..]
  has_capital = rest.bytes.decode_char(0) is some((initial, _)) and unicode.is_upper(initial)
  if has_capital { unicode.upper(lower[..1]) + lower[1..] } else { lower }
}

// Returns the bytes that a run takes up, and what goes there. If it has only one of a pair of
// brackets, it takes the other too if that's next to it, and otherwise leaves its own behind.
fn splice_for(draft: Ad, run: Run, partners: Map<Size, Size>) -> (Size, Size, Text) {
  text = draft.text[..]
  (from, to) = (draft.words[run.first].start, draft.words[run.end - 1].end)
  var start = from, end = to, closing = "", opening = ""
  for at in from..to {
    if partners.get(at) is some(other) and other < start {
      if are_spaces(text[other + 1..start]) { start = other } else { closing.add(text[at..=at]) }
    }
  }

  for at in reverse from..to {
    if partners.get(at) is some(other) and other >= end {
      if are_spaces(text[end..other]) { end = other + 1 } else { opening.insert(0, text[at..=at]) }
    }
  }

  said = phrasing(draft, run)
  (start, end, if opening.is_empty() { said + closing } else { closing + opening + said })
}

fn are_spaces(text: Str) -> Bool { text.bytes.all(byte => byte == ' ') }

// Returns the position of each bracket's partner, by its own, if it has one.
fn pair_brackets(text: Str) -> Map<Size, Size> {
  var partners = Map<Size, Size>(), unclosed = List<Size>()
  for at, byte in text.bytes {
    if byte is '(' | '[' | '{' {
      unclosed.push(at)
    } else if unclosed.last() is some(open)
        and (text[open], byte) is ('(', ')') | ('[', ']') | ('{', '}') {
      _ = unclosed.pop()
      partners[open] = at
      partners[at] = open
    }
  }

  partners
}
