// Says what a list of things that aren't included is, for claims. It shares the tables of words
// with the code that reads such a list, and nothing else.
import ./grammar { begins_verb, role_of }
import ./words { Word }

// The word at `at` names a thing in such a list.
pub spec fn is_listed_missing(text: [Word], at: Int) -> Bool {
  any start in 0..text.size {
    is_listed_after(text, start, at) or is_listed_in_line(text, start, at)
  }
}

pub spec fn is_listed_after(text: [Word], start: Int, at: Int) -> Bool {
  is_announced(text, start, at) or any first in 0..text.size {
    is_opening(text, start, first) and is_in_list(text, first, at)
  }
}

// Only grammar comes between the line's bullet and its first thing, as in "- el casco".
pub spec fn is_listed_in_line(text: [Word], start: Int, at: Int) -> Bool {
  begins_listed_line(text, start) and any first in 0..text.size {
    is_in_list(text, first, at) and match role_of(text[start].plain) {
      :content => first == start
      :filler => leads_to(text, start, first)
      :negation | :conjunction | :preposition => false
    }
  }
}

pub spec fn begins_listed_line(text: [Word], at: Int) -> Bool {
  is_under_opener(text, at)
    and text[at].gap.layout.pause_after_bullet is some(:space | :colon | :long_dash)
}

// An opener and a colon end a line, and once the bullets have begun, every line has had one.
pub spec fn is_under_opener(text: [Word], at: Int) -> Bool {
  at < text.size and any top in 0..=at {
    text[top].gap.layout.starts_bullets
      and (any start in 0..top {
        is_opener_in(text, start, top) or is_announced(text, start, top - 1)
      })
      and every later in top + 1..=at { not text[later].gap.layout.ends_bullets }
  }
}

pub spec fn is_in_list(text: [Word], first: Int, at: Int) -> Bool {
  is_named(text, first, at) and any end in at + 1..=text.size { is_list(text, first, end) }
}

// Only grammar comes between an opener and the first thing, as in "No incluye: el casco". After
// "no se incluye" it has to be an article, and "No incluidos" has to have its colon. If "lo
// siguiente" comes before the colon, the same goes for what's after that.
spec fn is_opening(text: [Word], start: Int, first: Int) -> Bool {
  if any last in 0..text.size { is_announced(text, start, last) } {
    return any last in 0..text.size {
      is_announced(text, start, last)
        and leads_to(text, last, first)
        and (not says_no_se_incluye(text, start) or are_articles(text, last + 1, first))
    }
  }

  leads_to(text, start, first)
    and (says_no_incluye(text, start)
      or (says_no_incluidos(text, start) and text[start + 2].gap.marks.has(':'))
      or (says_no_se_incluye(text, start) and are_articles(text, start + 3, first)))
}

spec fn are_articles(text: [Word], start: Int, end: Int) -> Bool {
  0 <= start and end <= text.size and every at in start..end {
    text[at].plain is "el" | "la" | "los" | "las" | "un" | "una" | "unos" | "unas"
  }
}

// The words `start..=last` are an opener and "lo siguiente", and a colon comes next.
pub spec fn is_announced(text: [Word], start: Int, last: Int) -> Bool {
  is_opener_in(text, start, last - 1)
    and is_adjacent(text, last - 1)
    and text[last - 1].plain == "lo"
    and is_adjacent(text, last)
    and text[last].plain == "siguiente"
    and last + 1 < text.size
    and text[last + 1].gap.marks.has(':')
}

pub spec fn is_opener_in(text: [Word], start: Int, end: Int) -> Bool {
  (end == start + 2 and (says_no_incluye(text, start) or says_no_incluidos(text, start)))
    or (end == start + 3 and says_no_se_incluye(text, start))
}

// `first` is the first thing that's named after `start`, with only grammar and colons between.
pub spec fn leads_to(text: [Word], start: Int, first: Int) -> Bool {
  0 <= start < first < text.size
    and (role_of(text[start].plain) is not :content or text[start].plain == "siguiente")
    and (every at in start + 1..=first {
      text[at].gap.pause is :space | :colon and text[at].gap.separation is not :divider
    })
    and (every at in start + 1..first { role_of(text[at].plain) is :filler })
    and role_of(text[first].plain) is :content
}

spec fn says_no_incluye(text: [Word], start: Int) -> Bool {
  says_no(text, start) and text[start + 1].plain is "incluye" | "incluyen" | "incluyo"
}

spec fn says_no_se_incluye(text: [Word], start: Int) -> Bool {
  says_no(text, start)
    and text[start + 1].plain == "se"
    and is_adjacent(text, start + 2)
    and text[start + 2].plain is "incluye" | "incluyen"
}

// This counts only where it begins a line or a sentence.
spec fn says_no_incluidos(text: [Word], start: Int) -> Bool {
  says_no(text, start)
    and text[start].gap.pause is :stop
    and text[start + 1].plain is "incluido" | "incluida" | "incluidos" | "incluidas"
}

spec fn says_no(text: [Word], at: Int) -> Bool {
  is_adjacent(text, at + 1) and text[at].plain == "no"
}

// The word follows the one before it, with no pause or divider.
spec fn is_adjacent(text: [Word], at: Int) -> Bool {
  0 < at < text.size and text[at].gap.pause is :space and text[at].gap.separation is not :divider
}

// Each comma or colon has a word after it that closes the list, and no "ni" before it. A colon ends
// only the first item, which is then a heading: "No incluye accesorios: casco y luces".
pub spec fn is_list(text: [Word], first: Int, end: Int) -> Bool {
  0 <= first < end <= text.size and every at in first + 1..end {
    belongs_in_list(text, at)
      and (if text[at].gap.pause is :comma | :colon {
        (any later in at..end { is_closer(text[later]) })
          and every earlier in first + 1..at { text[earlier].plain != "ni" }
      })
      and if text[at].gap.pause is :colon {
        every earlier in first + 1..at { not starts_item(text, earlier) }
      }
  }
}

spec fn belongs_in_list(text: [Word], at: Int) -> Bool {
  if not (0 < at < text.size) { return false }

  word = text[at]
  if word.gap.separation is :divider or word.gap.pause is not :space | :comma | :colon {
    return false
  }

  if is_closer(word) { return true }
  if not starts_item(text, at) {
    return word.plain == "sin" or role_of(word.plain) is not :negation | :conjunction
  }

  is_led_in = word.plain is "tambien" | "ademas" | "si" | "la" | "lo"
  role_of(word.plain) is :content | :filler
    and not affirms(word)
    and not (is_led_in and at + 1 < text.size and affirms(text[at + 1]))
}

// An item names things until it goes on to describe them, as in "soporte para móvil".
pub spec fn is_named(text: [Word], first: Int, at: Int) -> Bool {
  0 <= first <= at < text.size and role_of(text[at].plain) is :content and any item in first..=at {
    (item == first or starts_item(text, item))
      and every before in item..at { not ends_name(text[before]) }
  }
}

pub spec fn is_closer(word: Word) -> Bool { word.plain is "y" | "e" | "o" | "ni" }

pub spec fn starts_item(text: [Word], at: Int) -> Bool {
  0 < at < text.size and (text[at].gap.pause is :comma | :colon or is_closer(text[at - 1]))
}

spec fn affirms(word: Word) -> Bool {
  role_of(word.plain) is :preposition or begins_verb(word.plain)
}

pub spec fn ends_name(word: Word) -> Bool {
  role_of(word.plain) is :preposition | :negation or word.plain is "uso" | "usar" | "estrenar"
}

const sample_list = words.split("No incluye: el casco, soporte para móvil y la cesta. Talla M")

// These definitions aren't too narrow to take in a real list.
pub proof fn a_real_list_is_recognized() {
  claim is_listed_missing(sample_list, 3)  // casco
  claim is_listed_missing(sample_list, 4)  // soporte
  claim is_listed_missing(sample_list, 9)  // cesta
}

const headed_list = words.split("No incluye accesorios: casco y luces")

pub proof fn a_list_with_a_heading_is_recognized() {
  claim is_listed_missing(headed_list, 3)  // casco
  claim is_listed_missing(headed_list, 5)  // luces
}

const other_openers = words.split("No se incluyen: el casco y luces. No incluida: cesta o bomba")

pub proof fn the_other_openers_are_recognized() {
  claim is_listed_missing(other_openers, 6)   // luces
  claim is_listed_missing(other_openers, 11)  // bomba
}

const listed_lines = words.split("No incluye:\n\n- casco\n  • la cesta y luces")

pub proof fn a_list_in_lines_is_recognized() {
  claim is_listed_missing(listed_lines, 2)  // casco
  claim is_listed_missing(listed_lines, 6)  // luces
}

const announced_lists =
  words.split("No se incluye lo siguiente: casco. No incluido lo siguiente:\n- luces")

pub proof fn a_list_after_lo_siguiente_is_recognized() {
  claim is_listed_missing(announced_lists, 5)   // casco
  claim is_listed_missing(announced_lists, 10)  // luces
}
