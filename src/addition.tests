import ./helpers { audience_of, expect_buyers, texts_of }
import ./model {
  Buyer, Buyers, Draft, Item, Sentence, names, picked, searches_of, undismissed, written,
}

fn suggested(searches: Str, text: Str, dismissed: [Text] = []) -> List<Text> {
  live = audience_of(searches, text, dismissed)
  suggest(live).map(suggestion => "{suggestion.spelling(live)} {suggestion.popularity}")
}

test "a term is suggested once, as its most popular search spells it" {
  searches = "50 bici roja\n30 bici SILLINES\n40 sillín\n99 sillin de gel\n5 bici \"de paseo\""
  expect suggested(searches, "Bici") == ["sillín 70", "roja 50", "de paseo 5"]
}

test "nothing is suggested that's an exclusion, a price, a denial or mere grammar" {
  searches = "5 bici -roja\n5 bici <100\n5 bici sin golpes\n5 la bici"
  expect suggested(searches, "Bici roja sin casco").is_empty()
}

test "nothing is suggested that the ad says is absent" {
  expect suggested(`5 "con casco"`, "Bici sin casco").is_empty()
  expect suggested(`5 "con casco"`, "Bici y casco") == ["con casco 5"]
}

test "a dismissed search has no part in what's suggested, its order or its spelling" {
  searches = "50 bici roja\n40 sillín\n35 timbre\n30 bici SILLINES"
  expect suggested(searches, "Bici", ["bici roja", "sillín"]) == ["timbre 35", "SILLINES 30"]
}

test "an addition shows what it loses, gains and gains by accident, dismissed or not" {
  searches = "9 mtb\n8 bici -mtb\n7 mtb casco\n6 bici\n5 mtb -bici"
  live = audience_of(searches, "Bici sin casco", each([], ["mtb", "bici -mtb", "mtb casco"]))
  shown = preview(live, "mtb")
  expect shown.draft.text == "Bici sin casco\nmtb"
  expect texts_of(live, shown.gained) == ["mtb"]
  expect texts_of(live, shown.lost) == ["bici -mtb"]
  expect texts_of(live, shown.gained_by_accident) == ["mtb casco"]
}

test "an addition can lose a search by completing a phrase, or by changing the price" {
  live = audience_of("9 bici -\"bici roja\"\n8 <100", "90 €. Bici")
  expect texts_of(live, preview(live, "roja").lost) == [`bici -"bici roja"`]
  expect texts_of(live, preview(live, "precio 200").lost) == ["<100"]
}

test "the suggestions and their popularities agree with the model" (
  buyers: Buyers,
  sentences: List<Sentence>,
  picks: List<u8>,
) {
  draft = Draft.of(sentences)
  dismissed = each([], picked(buyers, picks))
  var expected = Map<List<Text>, Int>(), meanings = Map<Text, List<Text>>()
  for buyer in undismissed(buyers, dismissed) {
    lacked = buyer.suggestion(draft) else continue
    expected.get_or_insert(names(lacked), 0) += buyer.popularity
    meanings[written(lacked)] = names(lacked)
  }

  live = audience_of(searches_of(buyers), draft.text, dismissed)
  shown = suggest(live).map(each => (meanings[each.spelling(live)], each.popularity))
  expect shown.size == expected.size and Map.of_pairs(shown) == expected
  expect shown.map(((_, popularity)) => -popularity).is_sorted()
}

test "a preview agrees with the model" (buyers: Buyers, sentences: List<Sentence>, added: Item) {
  before = Draft.of(sentences)
  after = before.with_line(added.tokens())
  live = audience_of(searches_of(buyers), before.text)
  shown = preview(live, written(added.tokens()))
  expect shown.draft.text == after.text

  matched = buyers.filter(buyer => buyer.verdict(before).is_match)
  others = buyers.filter(buyer => not buyer.verdict(before).is_match)
  expect_buyers(live, shown.lost, matched.filter(buyer => not buyer.verdict(after).is_match))
  expect_buyers(live, shown.gained, others.filter(buyer => buyer.verdict(after) is :found))
  expect_buyers(
    live,
    shown.gained_by_accident,
    others.filter(buyer => buyer.verdict(after) is :by_accident),
  )
}
