import ./helpers { audience_of }
import ./model { Buyers, Draft, Sentence, picked, searches_of, undismissed }

fn lures_in(text: Str) -> Text {
  live = audience_of("9 bici eléctrica\n8 casco\n7 \"de paseo\"\n6 candado rojo\n5 sin luz", text)
  lures(live).keys().sorted().map(at => "{at}:{live.ad.words[at].plain}").join(" ")
}

test lures_in {
  "Bici no eléctrica"                                => "2:electrica"
  "Moto no eléctrica"                                => ""
  "Sin casco ni candado ni luz. Cascos no incluidos" => "1:casco 6:cascos"
  "Sin casco. Regalo casco"                          => ""
  "De ciudad, no de paseo"                           => "4:paseo"
  "Sin paseo. No es de paseo"                        => "5:paseo"
}

test "the red words agree with the model" (
  buyers: Buyers,
  sentences: List<Sentence>,
  picks: List<u8>,
) {
  draft = Draft.of(sentences)
  dismissed = each([], picked(buyers, picks))
  red = lures(audience_of(searches_of(buyers), draft.text, dismissed))
  expected = undismissed(buyers, dismissed).flat_map(buyer => buyer.lures(draft))
  expect Set.of(red.map(at => Int(at))) == Set.of(expected)
}
