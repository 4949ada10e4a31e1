// An ad, read into the form that searches are matched against.
import ./denial
import ./price { Price }
import ./search { Phrase }
import ./words { Word }

pub type Ad {
  pub readonly text: Text,
  pub readonly words: List<Word>,
  // For each word, whether the ad says that the thing is absent.
  pub readonly is_absent: List<Bool>,
  pub readonly price: Price?,
  // The positions of the words that have each key.
  places: Map<Text, List<Size>>,
}
  // Everything here comes from the whole of the text, so none of it can be stale.
  claim @words == words.split(@text)
  claim @is_absent == denial.find_absent(@words) and @price == price.find(@words)
  claim @is_absent.size == @words.size
  claim every at, word in @words { @places.get(word.key) is some(found) and found.has(at) }

// `only_absent` means that every place that has the phrase says that part of it is absent.
pub type Mention = nowhere | only_absent | present

pub fn Ad.read(text: Str) -> Ad {
  claim result.text == text

  all_words = words.split(text)
  var places = Map<Text, List<Size>>()
  for at, word in all_words { places.get_or_insert(word.key, []).push(at) }

  Ad {
    text,
    words: all_words,
    is_absent: denial.find_absent(all_words),
    price: price.find(all_words),
    places,
  }
}

pub spec fn Ad.says_at(self, phrase: [Text], at: Int) -> Bool {
  0 <= at <= @words.size - phrase.size
    and every i in 0..phrase.size { @words[at + i].key == phrase[i] }
}

pub spec fn Ad.affirms_at(self, phrase: [Text], at: Int) -> Bool {
  @says_at(phrase, at) and every i in at..at + phrase.size { not @is_absent[i] }
}

pub spec fn Ad.says(self, phrase: [Text]) -> Bool {
  any at in 0..@words.size { @says_at(phrase, at) }
}

pub spec fn Ad.affirms(self, phrase: [Text]) -> Bool {
  any at in 0..@words.size { @affirms_at(phrase, at) }
}

pub fn Ad.mention(self, phrase: Phrase) -> Mention {
  claim (result is not :nowhere) == @says(phrase)
  claim (result is :present) == @affirms(phrase)

  starts = @places.get(phrase[0]) else return :nowhere
  var mention = Mention.nowhere
  for done, start in starts {
    invariant (mention is :nowhere) == every tried in starts[..done] { not @says_at(phrase, tried) }

    if not @has_phrase_at(phrase, start) { continue }
    if not @is_absent[start..start + phrase.size].has(true) { return :present }
    mention = :only_absent
  }

  mention
}

// Returns the positions of the words that are said to be absent, wherever the ad has this phrase.
pub fn Ad.absent_words_in(self, phrase: Phrase) -> List<Size> {
  starts = @places.get(phrase[0]) else return []
  var positions = List<Size>()
  for start in starts {
    if not @has_phrase_at(phrase, start) { continue }
    for at in start..start + phrase.size {
      if @is_absent[at] { positions.push(at) }
    }
  }

  positions
}

// Returns all that's between this word and the one before it, or the start of the text.
pub fn Ad.text_before(self, at: Size) -> Str {
  @text[(@words[..at].last()?.end else 0)..@words[at].start]
}

fn Ad.has_phrase_at(self, phrase: Phrase, at: Size) -> Bool {
  claim result == @says_at(phrase, at)

  if at + phrase.size > @words.size { return false }
  for i, key in phrase {
    if @words[at + i].key != key { return false }
  }

  true
}
