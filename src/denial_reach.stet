// Says how far a denial may reach, for claims. It shares the tables of words with the code that
// reads denials, and nothing else.
import ./gap { Pause }
import ./grammar { is_exception_word, role_of }
import ./words { Word }

// Only round brackets count. This isn't where a passage ends, since a ")" or a "|" is a stop too.
pub spec fn stops_denials(pause: Pause) -> Bool { pause is :bracket | :stop }

// The word at `at` makes an exception to the lack that's just before it.
pub spec fn is_excepting(text: [Word], is_absent: [Bool], at: Int) -> Bool {
  0 < at < min(text.size, is_absent.size)
    and is_exception_word(text[at])
    and is_absent[at - 1]
    and every mark in text[at].gap.marks.bytes { mark is ',' | '(' }
}

// The word at `at` names something, and no stop, bracket or "salvo" is between it and the word at
// `other`. But a "no" reaches back past the bracket that it opens: "Casco (no incluido)".
pub spec fn is_thing_near(text: [Word], at: Int, other: Int) -> Bool {
  0 <= at < text.size
    and 0 <= other < text.size
    and role_of(text[at].plain) is :content
    and every next in min(at, other) + 1..=max(at, other) {
      not is_exception_word(text[next])
        and (not stops_denials(text[next].gap.pause)
          or (next == other and text[next].gap.pause is :bracket and text[next].plain == "no"))
    }
}
