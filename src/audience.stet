// Every search's verdict on the draft, kept up to date as the draft changes.
import ./ad { Ad }
import ./catalog { Catalog, Group, SearchId }
import ./matching { Verdict, judge, standing }
import ./search { Clause }

pub type Audience {
  pub readonly catalog: Frozen<Catalog>,
  pub readonly ad: Ad,
  pub readonly verdicts: List<Verdict>,
  // The searches that she doesn't want to be bothered with. They're judged like any other.
  pub readonly dismissed: Frozen<Set<SearchId>>,
}
  // The live results are those from checking the whole ad afresh.
  claim @verdicts.size == @catalog.searches.size
  claim every id, wanted in @catalog.searches { @verdicts[id] == judge(wanted, @ad) }

pub fn Audience.new(take all_searches: Frozen<Catalog>, take draft: Ad) -> Audience {
  verdicts = all_searches.searches.map(wanted => judge(wanted, draft))
  Audience { catalog: all_searches, ad: draft, verdicts, dismissed: Frozen.of(Set<SearchId>()) }
}

// Returns the audience of another draft. An edit changes the standing of only a few terms, and
// just the searches that have those are judged again.
pub fn Audience.for_draft(self, take draft: Ad) -> Audience {
  claim identical(result.ad, draft) and identical(result.catalog, @catalog)
  claim identical(result.dismissed, @dismissed)

  is_affected = affected_searches(@catalog.value, @ad, draft)
  var verdicts = copy @verdicts
  for id, wanted in @catalog.searches {
    if is_affected[id] { verdicts[id] = judge(wanted, draft) }
  }

  Audience { catalog: @catalog, ad: draft, verdicts, dismissed: @dismissed }
}

pub fn Audience.with_dismissed(self, take dismissed: Set<SearchId>) -> Audience {
  Audience { ..copy self, dismissed: Frozen.of(dismissed) }
}

pub fn Audience.into_ad(take self) -> Ad { take @ad }

fn affected_searches(all_searches: Catalog, before: Ad, after: Ad) -> List<Bool> {
  claim result.size == all_searches.searches.size
  claim every id, wanted in all_searches.searches {
    result[id] or every clause in wanted.clauses {
      standing(clause.term, before) == standing(clause.term, after)
    }
  }

  var is_affected = List.filled(all_searches.searches.size, false)
  for term, ids in all_searches.users {
    invariant every done, marked in all_searches.users {
      if not _rest.has(done) and standing(done, before) != standing(done, after) {
        every id in marked { id < is_affected.size and is_affected[id] }
      }
    }

    if standing(term, before) != standing(term, after) { mark_all(edit is_affected, ids) }
  }

  is_affected
}

fn mark_all(edit marks: [Bool], ids: [SearchId]) {
  claim every id in ids { id < marks.size and marks[id] }
  claim every id in 0..marks.size {
    if (old marks)[id] { marks[id] }
  }

  for id in ids { marks[id] = true }
}

// A dismissed search is heeded only while it's in Found.
pub fn Audience.is_heeded(self, id: SearchId) -> Bool {
  @verdicts[id] is :found or not @dismissed.has(id)
}

// Returns true if the search is in the list for this verdict.
pub fn Audience.is_listed(self, id: SearchId, verdict: Verdict) -> Bool {
  @verdicts[id] == verdict and @is_heeded(id)
}

pub fn Audience.group(self, verdict: Verdict) -> Group {
  // Each search with this verdict is listed once, and its popularity is counted once. A dismissed
  // one is listed only as a real find.
  claim every id, wanted in @catalog.searches {
    is_left_out = @dismissed.has(id) and verdict is not :found
    result.ids.count(listed => listed == id)
      == if judge(wanted, @ad) == verdict and not is_left_out { 1 } else { 0 }
  }

  claim every id in result.ids { id < @catalog.searches.size }
  claim result.popularity == result.ids.sum(id => @catalog.searches[id].popularity)

  @catalog.group(id => @is_listed(id, verdict))
}

// Returns the term that a search meets by accident, or the only one that it misses by.
pub fn Audience.culprit(self, id: SearchId) -> Clause? {
  claim (result is not none) == (judge(@catalog.searches[id], @ad) is :by_accident | :near)
  claim if result is some(clause) {
    wanted = @catalog.searches[id]
    wanted.clauses.has(clause)
      and if judge(wanted, @ad).is_match {
        matching.is_met_by_accident(@ad, clause.term)
      } else {
        not matching.satisfies(@ad, clause.term)
      }
  }

  fault: matching.Standing = match @verdicts[id] {
    :by_accident => :met_by_accident
    :near => :unmet
    :found | :missed => return none
  }

  @catalog.searches[id].clauses.first_where(clause => standing(clause.term, @ad) == fault)
}
