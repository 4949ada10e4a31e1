import ./helpers { audience_of, expect_buyers }
import ./model { Buyers, Draft, Sentence, searches_of }

type Edit = insert(u8, Sentence) | remove(u8)

test "after each edit, the live results agree with the model" (buyers: Buyers, edits: List<Edit>) {
  var live = audience_of(searches_of(buyers), ""), sentences = List<Sentence>()
  for change in edits {
    match change {
      :insert(at, sentence) => sentences.insert(at % (sentences.size + 1), sentence)
      :remove(at) => if not sentences.is_empty() { _ = sentences.remove(at % sentences.size) }
    }

    draft = Draft.of(sentences)
    live = live.for_draft(Ad.read(draft.text))
    for verdict in Verdict.all {
      expect_buyers(
        live,
        live.group(verdict),
        buyers.filter(buyer => buyer.verdict(draft) == verdict),
      )
    }
  }
}

test "repeating a word, in the ad or in the search, counts for nothing" {
  live = audience_of("10 bici\n5 bici bicis bici", "Bici, bici, bicis y más bicis")
  expect live.group(:found) == Group { ids: [0, 1], popularity: 15 }
}
