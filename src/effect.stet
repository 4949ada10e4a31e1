// What would happen to the searches if the ad had another text.
import ./ad { Ad }
import ./audience { Audience }
import ./catalog { Group, SearchId }
import ./matching { judge }

pub type Effect {
  // The ad as it would be.
  pub readonly draft: Ad,
  pub readonly lost: Group,
  pub readonly gained: Group,
  // These would begin to match too, but only by something that the ad says is absent.
  pub readonly gained_by_accident: Group,
}

// An effect makes no search up, and counts none twice. It leaves out only those in `dismissed` that
// neither are nor would be in Found.
pub spec fn Effect.is_exact(self, live: Audience, dismissed: Set<SearchId>) -> Bool {
  live.catalog.counts_once(@lost)
    and live.catalog.counts_once(@gained)
    and live.catalog.counts_once(@gained_by_accident)
    and every id, wanted in live.catalog.searches {
      before = judge(wanted, live.ad)
      after = judge(wanted, @draft)
      counts = not dismissed.has(id) or before is :found or after is :found
      @lost.ids.has(id) == (counts and before.is_match and not after.is_match)
        and @gained.ids.has(id) == (counts and not before.is_match and after is :found)
        and @gained_by_accident.ids.has(id) == (counts and not before.is_match and after is :misled)
    }
}

pub fn of_text(live: Audience, text: Str, dismissed: Set<SearchId>) -> Effect {
  claim result.draft.text == text and result.is_exact(live, dismissed)

  tried = live.for_draft(Ad.read(text))
  (now, then) = (live.verdicts[..], tried.verdicts[..])
  Effect {
    draft: tried.ad,
    lost: live.catalog.group(
      id => now[id].is_match
        and not then[id].is_match
        and (now[id] is :found or not dismissed.has(id))
    ),
    gained: live.catalog.group(id => not now[id].is_match and then[id] is :found),
    gained_by_accident: live.catalog.group(
      id => not now[id].is_match and then[id] is :misled and not dismissed.has(id)
    ),
  }
}
