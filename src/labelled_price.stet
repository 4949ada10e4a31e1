// Says which amount a label makes the price, for claims. It takes `link_before` as given, which
// reads the marks after a label, and shares nothing else with the code that finds the price.
import ./price_label { link_before }
import ./words { Word, euro_key }

pub spec fn is_first_labelled(text: [Word], at: Int) -> Bool {
  is_labelled(text, at) and every earlier in 0..at { not is_labelled(text, earlier) }
}

// The word is a number that's straight after a label, or after a label and a €.
pub spec fn is_labelled(text: [Word], at: Int) -> Bool {
  1 <= at < text.size
    and text[at].plain.get(0) is some('0'..='9')
    and (follows_label(text, at, ends_in_currency(text, at))
      or (text[at - 1].plain == "€" and is_joined(text[at]) and follows_label(text, at - 1, true)))
}

// The word at `at` begins an amount that's straight after a label, and that the label counts for.
pub spec fn follows_label(text: [Word], at: Int, has_currency: Bool) -> Bool {
  0 < at < text.size
    and ((is_label(text, at - 1)
        and (is_joined(text[at])
          or (has_currency and link_before(text[at], false) is :after_break)))
      or any start in 0..at {
        is_longer_label(text, start, at)
          and match link_before(text[at], text[start + 1].gap.marks == "(") {
            :colon => true
            :no_colon | :after_break => has_currency
            :broken => false
          }
      })
}

spec fn is_label(text: [Word], at: Int) -> Bool {
  0 <= at < text.size
    and text[at].plain == "precio"
    and text[at].gap.separation is :apart | :divider
}

// The words `start..end` are a label such as "Precio final" or "Precio (de venta)".
spec fn is_longer_label(text: [Word], start: Int, end: Int) -> Bool {
  is_label(text, start)
    and start + 1 < end <= text.size
    and text[start + 1].gap.marks is "" | "("
    and ((end == start + 2 and text[start + 1].plain is "final" | "fijo" | "negociable")
      or (end == start + 3
        and text[start + 2].gap.marks == ""
        and (text[start + 1].plain, text[start + 2].plain) is ("de", "venta")
          | ("no", "negociable")))
}

// Nothing but spaces, colons, dashes and the like is between this word and the one before it.
spec fn is_joined(word: Word) -> Bool { word.gap.pause is not :comma | :bracket | :stop }

// The currency comes straight after the whole amount, and isn't the sign of another, as in "€150".
spec fn ends_in_currency(text: [Word], start: Int) -> Bool {
  any end in start + 1..text.size {
    is_whole_amount(text, start, end)
      and text[end].gap.pause is :space
      and text[end].key == euro_key
      and not (text[end].plain == "€"
        and end + 1 < text.size
        and text[end + 1].start == text[end].end
        and text[end + 1].plain.get(0) is some('0'..='9'))
  }
}

// The words `start..end` are the whole of the amount that begins at `start`.
pub spec fn is_whole_amount(text: [Word], start: Int, end: Int) -> Bool {
  is_spaced_amount(text, start, end)
    or (0 <= start < text.size
      and end == start + 1
      and every other in 0..text.size { not is_spaced_amount(text, start, other) })
}

// Up to three digits, groups of three and then the currency, as in "12 500,50 euros".
pub spec fn is_spaced_amount(text: [Word], start: Int, end: Int) -> Bool {
  0 <= start
    and start + 1 < end < text.size
    and text[start].plain.size <= 3
    and starts_with_digits(text[start], text[start].plain.size)
    and (every at in start + 1..end {
      text[at].gap.separation is :one_space
        and starts_with_digits(text[at], 3)
        and (text[at].plain.size == 3 or (at == end - 1 and text[at].plain[3] == '.'))
    })
    and text[end].gap.pause is :space
    and text[end].plain is "€" | "euro" | "euros" | "eur"
}

spec fn starts_with_digits(word: Word, count: Int) -> Bool {
  count <= word.plain.size and every at in 0..count { word.plain[at] is '0'..='9' }
}
