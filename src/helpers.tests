import ./ad { Ad }
import ./audience { Audience }
import ./catalog { Group }
import ./model { Buyer }

pub fn audience_of(searches: Str, text: Str, dismissed: [Text] = []) -> Audience {
  live = Audience.new(Frozen.of(catalog.parse(searches)), Ad.read(text))
  listed = live.catalog.group(id => dismissed.has(live.catalog.searches[id].text))
  live.with_dismissed(Set.of(listed.ids))
}

pub fn texts_of(live: Audience, group: Group) -> List<Text> {
  group.ids.map(id => live.catalog.searches[id].text)
}

// The group has just these buyers' searches, each once, and all of their popularity.
pub fn expect_buyers(live: Audience, group: Group, buyers: [Buyer]) {
  expect texts_of(live, group).sorted() == Set.of(buyers.map(buyer => buyer.text())).keys().sorted()
  expect group.popularity == buyers.sum(buyer => Int(buyer.popularity))
}
