// Decides whether a search finds an ad.
import ./ad { Ad }
import ./labelled_price
import ./missing_list
import ./price { Euros }
import ./search { Clause, Comparison, Phrase, Search, Term }

// `met_by_accident` means that the term matches only something that the ad says is absent.
pub type Standing = met | met_by_accident | unmet

pub table Verdict | is_match: Bool {
  found           | true
  by_accident     | true   // It matches, but only thanks to something that's absent.
  near            | false  // It misses by exactly one term.
  missed          | false
}

pub fn standing(term: Term, draft: Ad) -> Standing {
  claim (result is not :unmet) == satisfies(draft, term)
  claim (result is :met_by_accident) == is_met_by_accident(draft, term)

  match term {
    :wants(phrase) => match draft.mention(phrase) {
      :present => :met
      :only_absent => :met_by_accident
      :nowhere => :unmet
    }
    :wants_without(phrase) => met_if(draft.mention(phrase) is not :nowhere)
    // A search engine doesn't understand "no", so even "no es eléctrica" trips `-eléctrica`.
    :excludes(phrase) => met_if(draft.mention(phrase) is :nowhere)
    :price(comparison, limit) => {
      met_if(draft.price is some(asked) and is_within(asked.amount, comparison, limit))
    }
  }
}

fn met_if(condition: Bool) -> Standing {
  if condition { :met } else { :unmet }
}

fn is_within(amount: Euros, comparison: Comparison, limit: Euros) -> Bool {
  match comparison {
    :at_most => amount <= limit
    :at_least => amount >= limit
    :below => amount < limit
    :above => amount > limit
  }
}

pub fn judge(wanted: Search, draft: Ad) -> Verdict {
  claim result.is_match == every clause in wanted.clauses { satisfies(draft, clause.term) }
  claim (result is :near)
    == (wanted.clauses.count(clause => not satisfies(draft, clause.term)) == 1)
  claim (result is :by_accident)
    == (result.is_match and any clause in wanted.clauses { is_met_by_accident(draft, clause.term) })

  var unmet = 0, is_by_accident = false
  for clause in wanted.clauses {
    match standing(clause.term, draft) {
      :met => {}
      :met_by_accident => is_by_accident = true
      :unmet => unmet += 1
    }
  }

  match unmet {
    0 => if is_by_accident { :by_accident } else { :found }
    1 => :near
    else => :missed
  }
}

// These two say what the rules are, with no index and none of the helpers above.
pub spec fn satisfies(draft: Ad, term: Term) -> Bool {
  match term {
    :wants(phrase) | :wants_without(phrase) => draft.says(phrase)
    :excludes(phrase) => not draft.says(phrase)
    :price(:at_most, limit) => draft.price is some(asked) and asked.amount <= limit
    :price(:at_least, limit) => draft.price is some(asked) and asked.amount >= limit
    :price(:below, limit) => draft.price is some(asked) and asked.amount < limit
    :price(:above, limit) => draft.price is some(asked) and asked.amount > limit
  }
}

pub spec fn is_met_by_accident(draft: Ad, term: Term) -> Bool {
  term is :wants(phrase) and draft.says(phrase) and not draft.affirms(phrase)
}

// A buyer is never said to find an ad that has a word she excluded.
pub proof fn exclusions_are_respected(wanted: Search, draft: Ad, clause: Clause, at: Size) {
  require wanted.clauses.has(clause) and at < draft.words.size
  require clause.term is :excludes(phrase) and phrase == [draft.words[at].key]
  claim not judge(wanted, draft).is_match
}

// A buyer who wants a thing is never a real find unless the ad names it without denying it.
pub proof fn absent_things_are_not_found(wanted: Search, draft: Ad, clause: Clause, key: Text) {
  require wanted.clauses.has(clause) and clause.term is :wants(phrase) and phrase == [key]
  require every at, word in draft.words { word.key != key or draft.is_absent[at] }
  claim judge(wanted, draft) is not :found
}

// A buyer whose limit the labelled price breaks is never said to find the ad, whatever other
// amounts it has.
pub proof fn labelled_price_is_respected(
  wanted: Search,
  draft: Ad,
  clause: Clause,
  start: Size,
  end: Size,
) {
  require wanted.clauses.has(clause) and labelled_price.is_first_labelled(draft.words, start)
  require labelled_price.is_whole_amount(draft.words, start, end)
  claim if judge(wanted, draft).is_match and clause.term is :price(comparison, limit) {
    price.amount_of(draft.words[start..end]) is some(asked) and match comparison {
      :at_most => asked <= limit
      :at_least => asked >= limit
      :below => asked < limit
      :above => asked > limit
    }
  }
}

// A buyer who wants a word or a phrase is never a real find if, wherever the ad has it, some of it
// is in a list of what isn't included.
pub proof fn listed_things_are_not_found(
  wanted: Search,
  draft: Ad,
  clause: Clause,
  phrase: Phrase,
) {
  require wanted.clauses.has(clause) and clause.term == :wants(phrase)
  require every start in 0..draft.words.size {
    if draft.says_at(phrase, start) {
      any at in start..start + phrase.size { missing_list.is_listed_missing(draft.words, at) }
    }
  }

  claim judge(wanted, draft) is not :found
}
