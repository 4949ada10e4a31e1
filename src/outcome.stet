// What a rewording would do to Found and By accident. Unlike an Effect, it tells a real find from
// an accident in the ad that she has, too. A dismissed search is never in By accident, so it's
// shown only if it would enter or leave Found.
import ./ad { Ad }
import ./audience { Audience }
import ./catalog { Group }
import ./matching { judge }
import ./trial { Trial }

pub type Outcome {
  // The ad as it would be.
  pub readonly draft: Ad,
  pub readonly lost: Group,
  pub readonly attracted: Group,
  pub readonly promised: Group,
  pub readonly rid_of: Group,
  pub readonly gained: Group,
  // How many searches would then be in By accident, including those that are now.
  pub readonly accidents: Int,
}

// Nothing is left out of an outcome, nothing is made up, and nothing is counted twice.
pub spec fn Outcome.is_exact(self, live: Audience) -> Bool {
  live.catalog.counts_once(@lost)
    and live.catalog.counts_once(@attracted)
    and live.catalog.counts_once(@promised)
    and live.catalog.counts_once(@rid_of)
    and live.catalog.counts_once(@gained)
    and @accidents
      == range_list(0, live.catalog.searches.size).count(id => is_accident(live, @draft, id))
    and every id, wanted in live.catalog.searches {
      now = judge(wanted, live.ad)
      then = judge(wanted, @draft)
      is_heeded = not live.dismissed.has(id)
      @lost.ids.has(id) == (now is :found and not then.is_match)
        and @attracted.ids.has(id)
          == (now is not :by_accident and then is :by_accident and (is_heeded or now is :found))
        and @promised.ids.has(id) == (now is :by_accident and then is :found)
        and @rid_of.ids.has(id) == (now is :by_accident and not then.is_match and is_heeded)
        and @gained.ids.has(id) == (not now.is_match and then is :found)
    }
}

// By accident lists this search while the ad is `draft`.
pub spec fn is_accident(live: Audience, draft: Ad, id: Int) -> Bool {
  0 <= id < live.catalog.searches.size
    and judge(live.catalog.searches[id], draft) is :by_accident
    and not live.dismissed.has(id)
}

pub fn of_text(live: Audience, text: Str) -> Outcome {
  claim result.draft.text == text and result.is_exact(live)

  trial = Trial.new(live, text, :heeded)
  var accidents = 0
  for id in 0..live.verdicts.size {
    if trial.tried.is_listed(id, :by_accident) { accidents += 1 }
  }

  Outcome {
    lost: trial.group(change => change.now is :found and not change.then.is_match),
    attracted: trial.group(
      change => change.now is not :by_accident and change.then is :by_accident
    ),
    promised: trial.group(change => change.now is :by_accident and change.then is :found),
    rid_of: trial.group(change => change.now is :by_accident and not change.then.is_match),
    gained: trial.group(change => not change.now.is_match and change.then is :found),
    accidents,
    draft: trial.into_draft(),
  }
}

// A search is shown once if it would enter or leave Found or By accident, and otherwise not at all.
pub proof fn every_change_is_shown_once(shown: Outcome, live: Audience, id: Size) {
  require shown.is_exact(live) and id < live.catalog.searches.size
  claim {
    now = judge(live.catalog.searches[id], live.ad)
    then = judge(live.catalog.searches[id], shown.draft)
    moves = (now is :found) != (then is :found)
      or is_accident(live, live.ad, id) != is_accident(live, shown.draft, id)
    times_in(shown.lost, id)
        + times_in(shown.attracted, id)
        + times_in(shown.promised, id)
        + times_in(shown.rid_of, id)
        + times_in(shown.gained, id)
      == if moves { 1 } else { 0 }
  }
}

spec fn times_in(group: Group, id: Int) -> Int { group.ids.count(listed => listed == id) }
