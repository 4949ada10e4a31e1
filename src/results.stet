// What the screen lists about a draft. It's worked out once for each change to the text.
import ./audience { Audience }
import ./catalog { Group }

pub type Results {
  pub readonly audience: Audience,
  pub readonly found: Group,
  pub readonly misled: Group,
  pub readonly near: Group,
}
  claim @found == @audience.group(:found)
  claim @misled == @audience.group(:misled)
  claim @near == @audience.group(:near)

pub fn Results.new(take live: Audience) -> Results {
  claim identical(result.audience, live)

  (found, misled, near) = (live.group(:found), live.group(:misled), live.group(:near))
  Results { audience: live, found, misled, near }
}
