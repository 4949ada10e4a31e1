// Suggests words and phrases to add: those that near misses lack.
import ./ad { Ad }
import ./audience { Audience }
import ./catalog { SearchId }
import ./effect { Effect }
import ./trial { Trial }

// `example` is the most popular search that lacks only this term, and `popularity` is the total of
// all that do. Neither takes in a dismissed search.
pub data Suggestion { example: SearchId, popularity: Int }

// Returns the suggestions, with the one that would bring the most popularity first.
pub fn suggest(live: Audience) -> List<Suggestion> {
  var suggestions = List<Suggestion>()
  for term, ids in live.catalog.users {
    :wants(phrase) = term else continue
    example = ids.first_where(id => live.is_listed(id, :near)) else continue
    if live.ad.mention(phrase) is not :nowhere or contradicts(live.ad, phrase) { continue }

    clauses = live.catalog.searches[example].clauses
    if not clauses.any(clause => clause.term == term and clause.names_something) { continue }

    popularity = ids.sum(id => {
      if live.is_listed(id, :near) { live.catalog.searches[id].popularity } else { 0 }
    })

    suggestions.push(Suggestion { example, popularity })
  }

  suggestions.sort_by_int(suggestion => -suggestion.popularity)
  suggestions
}

// An ad that says "sin casco" shouldn't be told to add "con casco".
fn contradicts(draft: Ad, phrase: [Text]) -> Bool {
  phrase.any(key => draft.mention([key]) is :only_absent)
}

pub fn Suggestion.spelling(self, live: Audience) -> Text {
  lacked = live.culprit(@example) else panic("a suggestion's example is a near miss")
  lacked.spelling
}

// Returns what goes at the end of `text`. It has a line of its own, so no denial reaches it unless
// the buyer spelled it with a bullet.
pub fn ending(text: Str, spelling: Str) -> Text {
  // Nothing is added but the spelling, and it begins a line.
  claim result == spelling or result == "\n" + spelling
  claim text.is_empty() or (text + result).ends_with("\n" + spelling)

  if text.is_empty() or text.ends_with("\n") { spelling } else { "\n{spelling}" }
}

// The text that a preview tries, and that accepting it gives.
pub fn added_to(text: Str, spelling: Str) -> Text { text + ending(text, spelling) }

// She's shown all that she would lose and gain, even a search that she has dismissed.
pub spec fn is_preview(shown: Effect, live: Audience, spelling: Str) -> Bool {
  shown.is_exact(live, :all_searches) and shown.draft.text == added_to(live.ad.text, spelling)
}

pub fn preview(live: Audience, spelling: Str) -> Effect {
  claim is_preview(result, live, spelling)

  effect.of_trial(Trial.new(live, added_to(live.ad.text, spelling), :all_searches))
}
