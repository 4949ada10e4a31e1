// Which searches depend on the word at the caret.
import ./audience { Audience }
import ./catalog { Group }
import ./effect { Effect }
import ./search { Search }
import ./words { Word }

pub data WordReport {
  // The word's position among the ad's words.
  at: Size,
  if_deleted: Effect,
  // These match and use the word, but would still match without it, since it's said elsewhere too.
  said_elsewhere: Group,
}

// Returns none unless the caret, which is a byte offset, is in a word or at either end of one.
pub fn report(live: Audience, caret: Size) -> WordReport? {
  claim (result is not none) == live.ad.words.any(word => word.start <= caret <= word.end)
  claim if result is some(found) {
    live.ad.words[found.at].start <= caret <= live.ad.words[found.at].end
      and found.if_deleted.is_exact(live)
  }

  at = try live.ad.words.find_last_where(word => word.start <= caret <= word.end)
  word = live.ad.words[at]

  // A space takes its place, so that its neighbors aren't joined into a new word.
  if_deleted = effect.of_text(live, "{live.ad.text[..word.start]} {live.ad.text[word.end..]}")

  var is_kept = live.verdicts.map(verdict => verdict.is_match)
  for id in if_deleted.lost.ids { is_kept[id] = false }
  said_elsewhere = live.catalog.group(id => is_kept[id] and wants(live.catalog.searches[id], word))
  WordReport { at, if_deleted, said_elsewhere }
}

fn wants(wanted: Search, word: Word) -> Bool {
  wanted.clauses.any(clause => {
    clause.term is :wants(phrase) | :wants_without(phrase) and phrase.has(word.key)
  })
}
