import ./ad { Ad }
import ./audience { Audience }
import ./catalog { Group }
import ./denial
import ./matching { Verdict, judge }
import ./model { Buyer }
import ./price
import ./search
import ./words

pub fn audience_of(searches: Str, text: Str, dismissed: [Text] = []) -> Audience {
  live = Audience.new(Frozen.of(catalog.parse(searches)), Ad.read(text))
  listed = live.catalog.group(id => dismissed.has(live.catalog.searches[id].text))
  live.with_dismissed(Set.of(listed.ids))
}

pub fn texts_of(live: Audience, group: Group) -> List<Text> {
  group.ids.map(id => live.catalog.searches[id].text)
}

// The group has just these buyers' searches, each once, and all of their popularity.
pub fn expect_buyers(live: Audience, group: Group, buyers: [Buyer]) {
  expect texts_of(live, group).sorted() == Set.of(buyers.map(buyer => buyer.text())).keys().sorted()
  expect group.popularity == buyers.sum(buyer => Int(buyer.popularity))
}

// Returns the words that the text says are absent, without their capitals and accents.
pub fn absent_in(text: Str) -> Text {
  all_words = words.split(text)
  var absent = List<Text>()
  for at, is_absent in denial.find_absent(all_words) {
    if is_absent { absent.push(all_words[at].plain) }
  }

  absent.join(" ")
}

pub fn price_in(text: Str) -> Text {
  if price.find(words.split(text)) is some(asked) { price.describe(asked.amount) } else { "none" }
}

pub fn verdict(query: Str, text: Str) -> Verdict { judge(search.parse(query, 1), Ad.read(text)) }

// Returns which words are absent, without their spelling.
pub fn absences(text: Str) -> List<Bool> { denial.find_absent(words.split(text)) }
