// Tries another text on the searches. Every preview is made of a trial's groups, so this is the one
// place that says when a dismissed search counts in one.
import ./ad { Ad }
import ./audience { Audience }
import ./catalog { Group, SearchId }
import ./matching { Verdict }

// Which searches a preview is about. `heeded` leaves out a dismissed search, unless it's in Found
// or would be.
pub type Scope = all_searches | heeded

pub type Trial {
  pub readonly live: read Audience,
  pub readonly tried: Audience,
  pub readonly scope: Scope,
}
  // Both have the same searches, and the same ones are dismissed.
  claim identical(@tried.catalog, @live.catalog) and identical(@tried.dismissed, @live.dismissed)

// A search's verdict on the ad as it is, and on the text that's tried.
pub data Change { id: SearchId, now: Verdict, then: Verdict }

pub fn Trial.new(live: Audience, text: Str, scope: Scope) -> Trial {
  Trial { live, tried: live.for_draft(Ad.read(text)), scope }
}

// Returns the searches in scope whose change belongs in the group.
pub fn Trial.group(self, belongs: fn(Change) -> Bool) -> Group {
  // Giving the size here keeps two guards out of the pass over the searches.
  size = @live.catalog.searches.size
  (now, then) = (@live.verdicts[..size], @tried.verdicts[..size])
  @live.catalog.group(id => belongs(Change { id, now: now[id], then: then[id] }) and @has(id))
}

// Returns the ad as it would be, without copying it.
pub fn Trial.into_draft(take self) -> Ad { @tried.into_ad() }

fn Trial.has(self, id: SearchId) -> Bool {
  @scope is :all_searches or @live.is_heeded(id) or @tried.is_heeded(id)
}
