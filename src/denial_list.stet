// Reads a list of what isn't included, in a sentence or in lines that have bullets.
import ./denial_reach { stops_denials, is_thing_near }
import ./grammar {
  begins_idiom, begins_verb, closes_list, is_about_use, is_exception_word, names_something, role_of,
}
import ./missing_list {
  ends_name, is_closer, is_in_list, is_list, is_listed_after, is_listed_in_line, is_named,
  is_under_opener, starts_item,
}
import ./opener
import ./single_denial { denied_after }
import ./words { Word }

// `first` is the first thing that the list names. Each item is read as a denial of its own.
pub fn denied_in_list(text: [Word], first: Size) -> List<Size> {
  claim every at in result { first <= at and is_thing_near(text, at, first) }
  claim every at in 0..text.size {
    if is_in_list(text, first, at) { result.has(at) }
  }

  var denied = List<Size>(), is_in_reach = true
  for at in first..list_end(text, first) {
    invariant every done in first..at {
      if is_named(text, first, done) { denied.has(done) }
    }

    invariant is_in_reach or every item in first..at {
      if item == first or starts_item(text, item) {
        any before in item..at { ends_name(text[before]) }
      }
    }

    invariant is_in_reach or at > first

    if begins_item(text, at) { is_in_reach = true }
    match role_of(text[at].plain) {
      :preposition | :negation => is_in_reach = false
      :content => if is_in_reach { denied.push(at) }
      :conjunction | :filler => {}
    }

    if is_about_use(text[at]) { is_in_reach = false }
  }

  denied
}

// What follows a comma is in the list only if a later word closes it: "casco, luces y candado".
// The same goes for a colon after the first item: "accesorios: casco y luces".
fn list_end(text: [Word], first: Size) -> Size {
  claim every at in first + 1..result {
    at < text.size and not stops_denials(text[at].gap.pause) and not is_exception_word(text[at])
  }

  claim every whole in 0..=text.size {
    if is_list(text, first, whole) { whole <= result }
  }

  var end = first + 1, is_closed = true, has_ni = false, is_first_item = true
  for at in first + 1..text.size {
    // Any list that has ended so far is already covered.
    invariant every whole in 0..=at {
      if is_list(text, first, whole) { whole <= end }
    }

    invariant not has_ni or any earlier in first + 1..at { text[earlier].plain == "ni" }
    invariant is_first_item or any earlier in first + 1..at { starts_item(text, earlier) }
    invariant is_closed or any mark in first + 1..at {
      text[mark].gap.pause is :comma | :colon
        and every later in mark..at { not is_closer(text[later]) }
    }

    word = text[at]
    if word.gap.is_divider() { break }
    match word.gap.pause {
      :space => {}
      :comma if not has_ni => is_closed = false
      :colon if is_first_item => is_closed = false
      :comma | :colon | :long_dash | :bracket | :stop => break
    }

    if closes_list(word) {
      is_closed = true
      if word.plain == "ni" { has_ni = true }
    } else if word.plain == "sin" and not begins_item(text, at) {
      // This only describes its item, as in "candado sin llave".
    } else if role_of(word.plain) is :negation | :conjunction {
      break
    } else if begins_item(text, at) and says_what_there_is(text[at..]) {
      break
    }

    if begins_item(text, at) { is_first_item = false }
    if is_closed { end = at + 1 }
  }

  end
}

fn begins_item(text: [Word], at: Size) -> Bool {
  text[at].gap.pause is :comma | :colon or closes_list(text[at - 1])
}

// This recognizes "con luces", "tiene luces" and "además lleva luces".
fn says_what_there_is(item: [Word]) -> Bool {
  is_led_in = item[0].plain is "tambien" | "ademas" | "si" | "la" | "lo"
  head = if is_led_in and item.size > 1 and item[1].gap.pause is :space { item[1] } else { item[0] }

  role_of(head.plain) is :preposition or begins_verb(head.plain)
}

// Returns, for each word, whether it's on one of the lines under an opener such as "No incluye:".
pub fn find_lists_in_lines(text: [Word]) -> List<Bool> {
  claim result.size == text.size
  claim every at in 0..text.size { result[at] == is_under_opener(text, at) }

  var is_in_lines = List<Bool>(), is_listing = false
  for at, word in text {
    invariant is_listing == is_under_opener(text, at - 1)

    if word.gap.layout.ends_bullets { is_listing = false }
    if word.gap.layout.starts_bullets and opener.before(text, at) is not none { is_listing = true }

    is_in_lines.push(is_listing)
  }

  is_in_lines
}

// Returns what "No incluye" would deny if it came before `start`. A negation there takes the list
// over, as in "- ningún casco".
pub fn denied_in_line(text: [Word], start: Size) -> List<Size> {
  claim every at in result { start <= at and is_thing_near(text, at, start) }
  claim every at in 0..text.size {
    if is_listed_in_line(text, start, at) or is_listed_after(text, start, at) { result.has(at) }
  }

  if names_something(text[start]) { return denied_in_list(text, start) }
  if role_of(text[start].plain) is :conjunction or begins_idiom(text, start) { return [] }

  own = opener.starting_at(text, start)
  var denied = List<Size>()
  if own is some(found) and found.has_announcement { denied.push(found.last) }
  first = denied_after(text, own?.last else start, has_subject: false).first() else return denied
  denied + denied_in_list(text, first)
}
