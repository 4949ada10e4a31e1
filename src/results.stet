// What the screen lists about a draft. It's worked out once for each change to the text.
import ./addition { Suggestion }
import ./audience { Audience }
import ./catalog { Group }
import ./lure

pub type Results {
  pub readonly audience: Audience,
  pub readonly found: Group,
  pub readonly accidents: Group,
  pub readonly near: Group,
  pub readonly suggestions: List<Suggestion>,
  pub readonly lures: Set<Size>,
}
  claim @found == @audience.group(:found)
  claim @accidents == @audience.group(:by_accident)
  claim @near == @audience.group(:near)
  claim @suggestions == addition.suggest(@audience)
  claim identical(@lures, lure.lures(@audience))

pub fn Results.new(take live: Audience) -> Results {
  claim identical(result.audience, live)

  (found, accidents, near) = (live.group(:found), live.group(:by_accident), live.group(:near))
  (suggestions, lures) = (addition.suggest(live), lure.lures(live))
  Results { audience: live, found, accidents, near, suggestions, lures }
}
