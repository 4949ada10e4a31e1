// What would happen to the searches if the ad had another text.
import ./ad { Ad }
import ./audience { Audience }
import ./catalog { Group }
import ./matching { judge }
import ./trial { Scope, Trial }

pub type Effect {
  // The ad as it would be.
  pub readonly draft: Ad,
  pub readonly lost: Group,
  pub readonly gained: Group,
  // These would begin to match too, but only by something that the ad says is absent.
  pub readonly gained_by_accident: Group,
}

// An effect makes no search up, and counts none twice. It leaves out only what's out of scope.
pub spec fn Effect.is_exact(self, live: Audience, scope: Scope) -> Bool {
  live.catalog.counts_once(@lost)
    and live.catalog.counts_once(@gained)
    and live.catalog.counts_once(@gained_by_accident)
    and every id, wanted in live.catalog.searches {
      before = judge(wanted, live.ad)
      after = judge(wanted, @draft)
      counts =
        scope is :all_searches or not live.dismissed.has(id) or before is :found or after is :found
      @lost.ids.has(id) == (counts and before.is_match and not after.is_match)
        and @gained.ids.has(id) == (counts and not before.is_match and after is :found)
        and @gained_by_accident.ids.has(id)
          == (counts and not before.is_match and after is :by_accident)
    }
}

pub fn of_trial(take trial: Trial) -> Effect {
  claim result.draft.text == old trial.tried.ad.text
    and result.is_exact(old trial.live, old trial.scope)

  lost = trial.group(change => change.now.is_match and not change.then.is_match)
  gained = trial.group(change => not change.now.is_match and change.then is :found)
  gained_by_accident =
    trial.group(change => not change.now.is_match and change.then is :by_accident)
  Effect { draft: trial.into_draft(), lost, gained, gained_by_accident }
}
