import ./model { Draft, Ending, Form, Item, Sentence, Spelled }

fn expect_read_as_meant(sentences: [Sentence]) {
  meant = Draft.of(sentences)
  seen = Ad.read(meant.text)
  expect seen.is_absent == meant.tokens.map(token => token.is_absent)
  expect seen.price.map(asked => "{asked.amount}")
    == meant.cents.map(cents => "{cents / 100}.{(cents % 100).zero_pad(2)}")
}

test "an ad with any number of lists, denials and prices is read as it's meant" (
  sentences: List<Sentence>,
) {
  expect_read_as_meant(sentences)
}

test "every form of sentence can follow every other, after any ending" {
  light: Item = :one(Spelled { thing: :light, is_plural: false })
  for ending in Ending.all {
    for first in Form.all {
      for second in Form.all {
        expect_read_as_meant([
          Sentence { form: first, items: [light; 3], amount: :low, ending },
          Sentence { form: second, items: [light; 3], amount: :high, ending },
        ])
      }
    }
  }
}
