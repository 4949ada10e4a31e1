import ./helpers { audience_of, expect_buyers }
import ./model {
  Ask, Buyer, Buyers, Draft, Item, Sentence, Spelled, picked, searches_of, undismissed,
}

type Edit = insert(u8, Sentence) | remove(u8)

test "after each edit, the live results agree with the model" (
  buyers: Buyers,
  edits: List<Edit>,
  picks: List<u8>,
) {
  dismissed = each([], picked(buyers, picks))
  var live = audience_of(searches_of(buyers), "", dismissed), sentences = List<Sentence>()
  for change in edits {
    match change {
      :insert(at, sentence) => sentences.insert(at % (sentences.size + 1), sentence)
      :remove(at) => if not sentences.is_empty() { _ = sentences.remove(at % sentences.size) }
    }

    draft = Draft.of(sentences)
    live = live.for_draft(Ad.read(draft.text))
    for verdict in Verdict.all {
      listed = if verdict is :found { copy buyers } else { undismissed(buyers, dismissed) }
      expect_buyers(
        live,
        live.group(verdict),
        listed.filter(buyer => buyer.verdict(draft) == verdict),
      )
    }
  }
}

test "repeating a word, in the ad or in the search, counts for nothing" {
  live = audience_of("10 bici\n5 bici bicis bici", "Bici, bici, bicis y más bicis")
  expect live.group(:found) == Group { ids: [0, 1], popularity: 15 }
}

// Random buyers seldom match with three terms, and all of these do.
test "every kind of term can follow every other, when the ad denies all that they name" {
  light = Spelled { thing: :light, is_plural: false }
  brake = Spelled { thing: :brake, is_plural: false }
  key = Spelled { thing: :key, is_plural: false }
  both: Item = :two(light, brake)
  draft = Draft.of([Sentence { form: :label_sign, items: [both; 3], amount: :low, ending: :stop }])
  asks: List<Ask> = [
    :word(light),
    :word(brake),
    :phrase(both),
    :excludes(:one(key)),
    :limit(:below, :high),
    :without(:one(light)),
    :without(both),
    :without_phrase(both),
  ]
  buyer = Buyer { asks: [each(asks), each(asks), each(asks)], popularity: 1 }
  expect buyer.verdict(draft).is_match
  expect audience_of(searches_of([buyer]), draft.text).verdicts == [buyer.verdict(draft)]
}
