// Finds the lures: the absent words that attract a search by accident. The screen shows them in
// red.
import ./audience { Audience }
import ./catalog { SearchId }
import ./matching { standing }
import ./search { Term }

// Returns the positions, among the ad's words, of all that attract a search in By accident.
pub fn lures(live: Audience) -> Set<Size> {
  var found = Set<Size>()
  for term, ids in live.catalog.users {
    if ids.any(id => live.is_listed(id, :by_accident)) { found.extend(lures_of(term, live)) }
  }

  found
}

// Returns the position of the first word that attracts this search by accident.
pub fn first_lure(live: Audience, id: SearchId) -> Size? {
  clause = try live.culprit(id)
  lures_of(clause.term, live).first()
}

fn lures_of(term: Term, live: Audience) -> List<Size> {
  :wants(phrase) = term else return []
  if standing(term, live.ad) is :met_by_accident { live.ad.absent_words_in(phrase) } else { [] }
}
