// The model here is written from the spec. It knows its few words by name, and calls nothing of
// the program's, so it checks the reading of the text too.
import ./helpers { audience_of, texts_of }

table Thing | singular: Str | plural: Str {
  light     | "luz"         | "LUCES"
  saddle    | "sillín"      | "sillines"
  brake     | "Freno"       | "frenos"
}

data Spelled { thing: Thing, is_plural: Bool }

fn Spelled.text(self) -> Text {
  if @is_plural { @thing.plural } else { @thing.singular }
}

type Amount = Int where 1 <= it <= 3
type Sentence = has(Spelled) | lacks(Spelled) | costs(Amount)
type Ask = word(Spelled) | pair(Spelled, Spelled) | not_word(Spelled) | under(Amount)

data Buyer { first: Ask, others: List<Ask>, popularity: u8 }

fn ad_text(sentences: [Sentence]) -> Text {
  texts = sentences.map(sentence => match sentence {
    :has(word) => word.text()
    :lacks(word) => "sin {word.text()}"
    :costs(amount) => "{amount} €"
  })

  texts.join(". ")
}

fn Buyer.asks(self) -> List<Ask> {
  var asks: List<Ask> = [@first]
  asks.extend(@others.first_items(2))
  asks
}

fn Buyer.text(self) -> Text {
  texts = @asks().map(ask => match ask {
    :word(word) => word.text()
    :pair(first, second) => "\"{first.text()} {second.text()}\""
    :not_word(word) => "-{word.text()}"
    :under(amount) => "<{amount}"
  })

  texts.join(" ")
}

fn has(sentence: Sentence, word: Spelled) -> Bool {
  sentence is :has(said) and said.thing == word.thing
}

fn names(sentence: Sentence, word: Spelled) -> Bool {
  sentence is :has(said) | :lacks(said) and said.thing == word.thing
}

// With `literally`, a thing counts even where the ad says that it's absent.
fn is_met(ask: Ask, sentences: [Sentence], literally: Bool) -> Bool {
  match ask {
    :word(word) => sentences.any(each => has(each, word) or (literally and names(each, word)))
    :pair(first, second) => {
      for at in 1..sentences.size {
        starts = has(sentences[at - 1], first) or (literally and names(sentences[at - 1], first))
        if starts and has(sentences[at], second) { return true }
      }

      false
    }
    :not_word(word) => not sentences.any(each => names(each, word))
    :under(limit) =>
      sentences.first_where(each => each is :costs(_)) is some(:costs(n)) and n < limit
  }
}

fn meaning(ask: Ask) -> Text {
  match ask {
    :word(word) => "{word.thing}"
    :pair(first, second) => "{first.thing} {second.thing}"
    :not_word(word) => "not {word.thing}"
    :under(amount) => "{amount}"
  }
}

fn model_verdict(buyer: Buyer, sentences: [Sentence]) -> Verdict {
  unmet = Set.of(buyer.asks().filter(ask => not is_met(ask, sentences, true)).map(meaning))
  if unmet.size > 1 { return :missed }
  if unmet.size == 1 { return :near }
  if buyer.asks().all(ask => is_met(ask, sentences, false)) { :found } else { :misled }
}

type Edit = insert(u8, Sentence) | remove(u8)

test "after each edit, the live results agree with the model" (
  buyers: List<Buyer>,
  edits: List<Edit>,
) {
  file = buyers.map(buyer => "{buyer.popularity} {buyer.text()}\n").join("")
  var live = audience_of(file, ""), sentences = List<Sentence>()
  for change in edits {
    match change {
      :insert(at, sentence) => sentences.insert(at % (sentences.size + 1), sentence)
      :remove(at) => if not sentences.is_empty() { _ = sentences.remove(at % sentences.size) }
    }

    live = live.for_draft(Ad.read(ad_text(sentences)))
    for verdict in Verdict.all {
      expected = buyers.filter(buyer => model_verdict(buyer, sentences) == verdict)
      group = live.group(verdict)
      expect texts_of(live, group).sorted()
        == Set.of(expected.map(buyer => buyer.text())).keys().sorted()
      expect group.popularity == expected.sum(buyer => Int(buyer.popularity))
    }
  }
}

test "repeating a word, in the ad or in the search, counts for nothing" {
  live = audience_of("10 bici\n5 bici bicis bici", "Bici, bici, bicis y más bicis")
  expect live.group(:found) == Group { ids: [0, 1], popularity: 15 }
}
