import ./helpers { audience_of }
import ./denial
import ./model { Buyers, Draft, Sentence, picked, searches_of, undismissed }

fn lures_in(text: Str) -> Text {
  live = audience_of("9 bici eléctrica\n8 casco\n7 \"de paseo\"\n6 candado rojo\n5 sin luz", text)
  lures(live).keys().sorted().map(at => "{at}:{live.ad.words[at].plain}").join(" ")
}

test lures_in {
  "Bici no eléctrica"                                => "2:electrica"
  "Moto no eléctrica"                                => ""
  "Sin casco ni candado ni luz. Cascos no incluidos" => "1:casco 6:cascos"
  "Sin casco. Regalo casco"                          => ""
  "De ciudad, no de paseo"                           => "4:paseo"
  "Sin paseo. No es de paseo"                        => "5:paseo"
}

test "the red words agree with the model" (
  buyers: Buyers,
  sentences: List<Sentence>,
  picks: List<u8>,
) {
  draft = Draft.of(sentences)
  dismissed = each([], picked(buyers, picks))
  red = lures(audience_of(searches_of(buyers), draft.text, dismissed))
  expected = undismissed(buyers, dismissed).flat_map(buyer => buyer.lures(draft))
  expect Set.of(red.map(at => Int(at))) == Set.of(expected)
}

fn wording_for(word: Str) -> Text { suggest_wording(words.split(word)[0]) else "none" }

test wording_for {
  "ELECTRICAS" => "Funciona solo a pedales"
  "luz"        => "Se vende solo lo descrito"
  "frenos"     => "none"
}

test "no wording denies anything, or uses a word that needs rewording" {
  for wording in Wording.all {
    said = words.split(wording.text)
    expect not denial.find_absent(said).has(true)
    expect said.all(word => suggest_wording(word) is none)
  }
}
