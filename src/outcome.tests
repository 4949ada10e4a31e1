import ./helpers { audience_of, expect_buyers, texts_of }
import ./model { Buyers, Draft, Sentence, picked, searches_of, undismissed }

test "each search that moves is in the group for where it's from and where it goes" {
  searches = "9 bici\n8 roja\n7 luces\n6 timbre\n5 casco\n4 cesta\n3 azul\n2 bomba\n1 roja moto"
  live = audience_of(searches, "Bici roja con luces. Sin casco, cesta ni bomba")
  shown = of_text(live, "Bici azul con casco. Sin luces, timbre ni bomba")
  expect texts_of(live, shown.lost) == ["roja"]
  expect texts_of(live, shown.attracted) == ["luces", "timbre"]
  expect texts_of(live, shown.promised) == ["casco"]
  expect texts_of(live, shown.rid_of) == ["cesta"]
  expect texts_of(live, shown.gained) == ["azul"]
  expect shown.accidents == 3
}

test "a dismissed search is shown only if it would enter or leave Found" {
  all: List<Text> = ["roja", "luces", "timbre", "casco", "cesta", "azul", "bomba"]
  searches = all.map(query => "1 {query}").join("\n")
  live = audience_of(searches, "Bici roja con luces. Sin casco, cesta ni bomba", dismissed: all)
  shown = of_text(live, "Bici azul con casco. Sin luces, timbre ni bomba")
  expect texts_of(live, shown.lost) == ["roja"]
  expect texts_of(live, shown.attracted) == ["luces"]
  expect texts_of(live, shown.promised) == ["casco"]
  expect texts_of(live, shown.gained) == ["azul"]
  expect shown.rid_of.ids.is_empty() and shown.accidents == 0
}

test "an outcome agrees with the model" (
  buyers: Buyers,
  kept: List<Sentence>,
  removed: Sentence,
  written: List<Sentence>,
  picks: List<u8>,
) {
  dismissed = each([], picked(buyers, picks))
  (before, after) = (Draft.of(kept + [removed]), Draft.of(kept + written))
  live = audience_of(searches_of(buyers), before.text, dismissed)
  shown = of_text(live, after.text)

  found = buyers.filter(buyer => buyer.verdict(before) is :found)
  accidents = buyers.filter(buyer => buyer.verdict(before) is :by_accident)
  others = buyers.filter(buyer => not buyer.verdict(before).is_match)
  expect_buyers(live, shown.lost, found.filter(buyer => not buyer.verdict(after).is_match))
  expect_buyers(
    live,
    shown.attracted,
    (found + undismissed(others, dismissed)).filter(buyer => buyer.verdict(after) is :by_accident),
  )
  expect_buyers(live, shown.promised, accidents.filter(buyer => buyer.verdict(after) is :found))
  expect_buyers(
    live,
    shown.rid_of,
    undismissed(accidents, dismissed).filter(buyer => not buyer.verdict(after).is_match),
  )
  expect_buyers(live, shown.gained, others.filter(buyer => buyer.verdict(after) is :found))

  remaining = undismissed(buyers, dismissed).filter(buyer => buyer.verdict(after) is :by_accident)
  expect shown.accidents == Set.of(remaining.map(buyer => buyer.text())).size
}
