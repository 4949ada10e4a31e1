import ./ad { Ad }
import ./audience { Audience }
import ./catalog { Group }

pub fn audience_of(searches: Str, text: Str) -> Audience {
  Audience.new(Frozen.of(catalog.parse(searches)), Ad.read(text))
}

pub fn texts_of(live: Audience, group: Group) -> List<Text> {
  group.ids.map(id => live.catalog.searches[id].text)
}
