// Which searches depend on the word at the caret. One that's dismissed is left out, unless it's in
// Found or would be without the word.
import ./ad { Ad }
import ./audience { Audience }
import ./catalog { Group }
import ./effect { Effect }
import ./matching { judge }
import ./search { Search }
import ./trial { Trial }
import ./words { Word }

pub data WordReport {
  // The word's position among the ad's words.
  at: Size,
  if_deleted: Effect,
  // These match and use the word, but would still match without it, since it's said elsewhere too.
  said_elsewhere: Group,
}

pub spec fn asks_for(wanted: Search, key: Text) -> Bool {
  any clause in wanted.clauses {
    match clause.term {
      :wants(phrase) | :wants_without(phrase) => any each in phrase { each == key }
      :excludes(_) | :price(..) => false
    }
  }
}

// Returns none unless the caret, which is a byte offset, is in a word or at either end of one.
pub fn report(live: Audience, caret: Size) -> WordReport? {
  claim (result is not none) == live.ad.words.any(word => word.start <= caret <= word.end)
  claim if result is some(found) {
    live.ad.words[found.at].start <= caret <= live.ad.words[found.at].end
      and found.if_deleted.is_exact(live, :heeded)
  }

  // The text that's tried is the ad with a space for that word, and no other change.
  claim if result is some(found) {
    deleted = live.ad.words[found.at]
    found.if_deleted.draft.text == live.ad.text[..deleted.start] + " " + live.ad.text[deleted.end..]
  }

  claim if result is some(found) {
    live.catalog.counts_once(found.said_elsewhere) and every id, wanted in live.catalog.searches {
      (before, after) = (judge(wanted, live.ad), judge(wanted, found.if_deleted.draft))
      found.said_elsewhere.ids.has(id)
        == (asks_for(wanted, live.ad.words[found.at].key)
          and (not live.dismissed.has(id) or before is :found or after is :found)
          and before.is_match
          and after.is_match)
    }
  }

  // She's shown every search in Found that would stop matching without the word.
  claim if result is some(found) {
    every id, wanted in live.catalog.searches {
      if live.is_listed(id, :found) and not judge(wanted, found.if_deleted.draft).is_match {
        found.if_deleted.lost.ids.has(id)
      }
    }
  }

  // She's never told that a word is said elsewhere unless the rest of the ad has it.
  claim if result is some(found) and not found.said_elsewhere.ids.is_empty() {
    any other in found.if_deleted.draft.words { other.key == live.ad.words[found.at].key }
  }

  at = try live.ad.words.find_last_where(word => word.start <= caret <= word.end)
  word = live.ad.words[at]

  // A space takes its place, so that its neighbors aren't joined into a new word.
  shortened = "{live.ad.text[..word.start]} {live.ad.text[word.end..]}"
  trial = Trial.new(live, shortened, :heeded)
  said_elsewhere = trial.group(change => {
    change.now.is_match and change.then.is_match and wants(live.catalog.searches[change.id], word)
  })

  if_deleted = effect.of_trial(trial)

  // A search that asks for the word and still matches shows that the rest of the ad has it.
  proof if said_elsewhere.ids.first() is some(id) {
    matches_only_if_said(live.catalog.searches[id], if_deleted.draft, word.key)
  }

  WordReport { at, if_deleted, said_elsewhere }
}

fn wants(wanted: Search, word: Word) -> Bool {
  claim result == asks_for(wanted, word.key)

  wanted.clauses.any(clause => {
    clause.term is :wants(phrase) | :wants_without(phrase) and phrase.has(word.key)
  })
}

proof fn matches_only_if_said(wanted: Search, draft: Ad, key: Text) {
  require asks_for(wanted, key) and judge(wanted, draft).is_match
  claim any word in draft.words { word.key == key }
}
