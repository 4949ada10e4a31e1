// What the screen lists about a draft. It's worked out once for each change to the text.
import ./addition { Suggestion }
import ./audience { Audience }
import ./catalog { Group }

pub type Results {
  pub readonly audience: Audience,
  pub readonly found: Group,
  pub readonly misled: Group,
  pub readonly near: Group,
  pub readonly suggestions: List<Suggestion>,
}
  claim @found == @audience.group(:found)
  claim @misled == @audience.group(:misled)
  claim @near == @audience.group(:near)
  claim @suggestions == addition.suggest(@audience)

pub fn Results.new(take live: Audience) -> Results {
  claim identical(result.audience, live)

  (found, misled, near) = (live.group(:found), live.group(:misled), live.group(:near))
  suggestions = addition.suggest(live)
  Results { audience: live, found, misled, near, suggestions }
}
