// Finds the things that a Spanish text says are absent, such as the helmet in "no incluye casco".
import ./denial_reach { ends_sentence, is_excepting, is_thing_near }
import ./grammar {
  begins_idiom, begins_verb, closes_list, is_about_use, is_article, is_negation, is_salvo,
  names_something, role_of, takes_object,
}
import ./missing_list {
  begins_listed_line, ends_name, is_closer, is_in_list, is_list, is_listed_after, is_listed_in_line,
  is_listed_missing, is_named, is_under_opener, leads_to, starts_item,
}
import ./opener { is_run_on }
import ./words { Word }

// Returns, for each word, whether it names something that's said to be absent.
pub fn find_absent(text: [Word]) -> List<Bool> {
  claim result.size == text.size
  claim every at in 0..text.size {
    if is_listed_missing(text, at) { result[at] }
  }

  // Nothing is taken to be absent unless its own sentence has a negation, ends at a "(no", or
  // begins a line of a list. An exception to a lack is no negation, and no denial gets past it.
  claim every at in 0..text.size {
    if result[at] {
      any start in 0..text.size {
        is_thing_near(text, at, start)
          and ((role_of(text[start].plain) is :negation and not is_excepting(text, result, start))
            or (begins_listed_line(text, start) and start <= at))
      }
    }
  }

  is_in_lines = find_lists_in_lines(text)
  var is_absent = List.filled(text.size, false)
  for at, word in text {
    invariant every start in 0..at {
      every listed in 0..text.size {
        if is_listed_after(text, start, listed) or is_listed_in_line(text, start, listed) {
          is_absent[listed]
        }
      }
    }

    begins_line =
      is_in_lines[at] and word.layout.gap_after_bullet is some(:space | :colon | :long_dash)
    if not begins_line and not starts_denial(text, is_absent, at) { continue }
    denied = if begins_line { denied_in_line(text, at) } else { denied_by(text, at) }
    spec earlier = is_absent
    for done, position in denied {
      // A denial only adds to what's absent.
      invariant every each in 0..text.size {
        is_absent[each] == (earlier[each] or denied[..done].has(each))
      }

      is_absent[position] = true
    }
  }

  is_absent
}

// The "salvo" of "sin golpes, salvo unos arañazos" starts none, since it goes on to what there is.
pub fn starts_denial(text: [Word], is_absent: [Bool], at: Size) -> Bool {
  word = text[at]
  if not is_salvo(word) { return is_negation(word) }
  follows_lack = at > 0 and is_absent[at - 1]
  not follows_lack or word.marks_before.bytes.any(mark => mark is not ',' | '(')
}

// Returns, for each word, whether it's on one of the lines under an opener such as "No incluye:".
pub fn find_lists_in_lines(text: [Word]) -> List<Bool> {
  claim result.size == text.size
  claim every at in 0..text.size { result[at] == is_under_opener(text, at) }

  var is_in_lines = List<Bool>(), is_listing = false
  for at, word in text {
    invariant is_listing == is_under_opener(text, at - 1)

    if word.layout.ends_bullets { is_listing = false }
    if word.layout.starts_bullets and opener.before(text, at) is not none { is_listing = true }

    is_in_lines.push(is_listing)
  }

  is_in_lines
}

// Returns what "No incluye" would deny if it came before `start`. A negation there takes the list
// over, as in "- ningún casco".
fn denied_in_line(text: [Word], start: Size) -> List<Size> {
  claim every at in result { start <= at and is_thing_near(text, at, start) }
  claim every at in 0..text.size {
    if is_listed_in_line(text, start, at) or is_listed_after(text, start, at) { result.has(at) }
  }

  if names_something(text[start]) { return denied_in_list(text, start) }
  if role_of(text[start].plain) is :conjunction or begins_idiom(text, start) { return [] }

  own = opener.starting_at(text, start)
  var denied = List<Size>()
  if own is some(found) and found.has_announcement { denied.push(found.last) }
  first = denied_after(text, own?.last else start, has_subject: false).first() else return denied
  denied + denied_in_list(text, first)
}

// Returns the positions of the words that one negation denies.
pub fn denied_by(text: [Word], negation: Size) -> List<Size> {
  claim every at in result { is_thing_near(text, at, negation) }
  claim every at in 0..text.size {
    if is_listed_after(text, negation, at) { result.has(at) }
  }

  if begins_idiom(text, negation) { return [] }

  own = opener.starting_at(text, negation)
  subject = subject_of(text, negation)
  after = denied_after(text, own?.last else negation, has_subject: not subject.is_empty())
  denied = match after.first() {
    some(first) if opener.opens_list(text, negation, first) => denied_in_list(text, first)
    else => choose_sides(text, negation, subject, after)
  }

  // It's "lo siguiente" that isn't included, and so nothing that's before the opener.
  if own is some(found) and found.has_announcement {
    [found.last] + denied.filter(at => at > found.last)
  } else {
    denied
  }
}

// Returns which of the things before and after a negation it denies.
fn choose_sides(
  text: [Word],
  negation: Size,
  take subject: List<Size>,
  take after: List<Size>,
) -> List<Size> {
  claim every at in result { (old subject).has(at) or (old after).has(at) }

  first = after.first() else return subject
  if subject.is_empty() or not begins_with_scope(text[negation..first]) { return after }

  // In "Casco no incluido en el precio de la bici", the bicycle isn't absent.
  start = after.find_where(at => not is_object(text, at)) else return subject

  // Only an article shows that another thing is meant: "Nota: no se incluye en la venta el casco".
  if is_article(text[after[start] - 1]) { after[start..] } else { subject + after[start..] }
}

// Returns the things that a negation points back to, as it does in "casco no incluido".
fn subject_of(text: [Word], negation: Size) -> List<Size> {
  if follows_its_subject(text, negation) { denied_before(text, negation) } else { [] }
}

// This recognizes "no incluido en la", but not "no incluidas las de", which names another thing.
fn begins_with_scope(before_thing: [Word]) -> Bool {
  before_thing.first_where(word => is_article(word) or takes_object(word)) is some(word)
    and takes_object(word)
}

// This recognizes the last word of "en la venta" or "de serie". A bare "con pedales" names a lack.
fn is_object(text: [Word], at: Size) -> Bool {
  if text[at - 1].plain == "con" { return false }
  text[..at].last_where(word => not is_article(word)) is some(before) and takes_object(before)
}

// `last` is the last word of a negation or an opener. With `has_subject`, the denial has already
// named something, as in "Casco no incluido - Talla M".
fn denied_after(text: [Word], last: Size, has_subject: Bool) -> List<Size> {
  claim every at in result { last < at and is_thing_near(text, at, last) }
  claim every first in 0..text.size {
    if leads_to(text, last, first) { result.first() == first }
  }

  var denied = List<Size>()
  for at in last + 1..text.size {
    // Nothing is denied before the first thing, which then stays at the front.
    invariant every first in 0..text.size {
      if leads_to(text, last, first) {
        if at <= first { denied.is_empty() } else { denied.first() == first }
      }
    }

    if text[at].follows_divider and not denied.is_empty() { break }

    // Only a list goes on after "uso": "sin uso, golpes ni óxido", "sin uso o desgaste".
    if is_about_use(text[at - 1]) and text[at].gap_before is :space and text[at].plain != "o" {
      break
    }

    is_in_reach = match text[at].gap_before {
      :space => not (text[at].follows_divider and has_subject)
      :colon => denied.is_empty()
      :long_dash => denied.is_empty() and not has_subject
      :comma => not denied.is_empty() and is_rest_of_list(text[at..])
      :bracket | :stop => false
    }

    if not is_in_reach { break }
    match role_of(text[at].plain) {
      :negation | :conjunction => break
      :preposition => if not denied.is_empty() { break }
      :filler => {}
      :content => denied.push(at)
    }
  }

  denied
}

// A comma ends a denial, unless it's in a list that ends with "ni": "sin casco, luces ni candado".
fn is_rest_of_list(rest: [Word]) -> Bool {
  for word in rest {
    if word.gap_before is not :space | :comma or word.follows_divider { return false }
    if word.plain == "ni" { return word.gap_before is :space }
    if role_of(word.plain) is :negation | :conjunction | :preposition { return false }
  }

  false
}

// `first` is the first thing that the list names. Each item is read as a denial of its own.
fn denied_in_list(text: [Word], first: Size) -> List<Size> {
  claim every at in result { first <= at and is_thing_near(text, at, first) }
  claim every at in 0..text.size {
    if is_in_list(text, first, at) { result.has(at) }
  }

  var denied = List<Size>(), is_in_reach = true
  for at in first..list_end(text, first) {
    invariant every done in first..at {
      if is_named(text, first, done) { denied.has(done) }
    }

    invariant is_in_reach or every item in first..at {
      if item == first or starts_item(text, item) {
        any before in item..at { ends_name(text[before]) }
      }
    }

    invariant is_in_reach or at > first

    if begins_item(text, at) { is_in_reach = true }
    match role_of(text[at].plain) {
      :preposition | :negation => is_in_reach = false
      :content => if is_in_reach { denied.push(at) }
      :conjunction | :filler => {}
    }

    if is_about_use(text[at]) { is_in_reach = false }
  }

  denied
}

// What follows a comma is in the list only if a later word closes it: "casco, luces y candado".
// The same goes for a colon after the first item: "accesorios: casco y luces".
fn list_end(text: [Word], first: Size) -> Size {
  claim every at in first + 1..result {
    at < text.size and not ends_sentence(text[at].gap_before) and not is_salvo(text[at])
  }

  claim every whole in 0..=text.size {
    if is_list(text, first, whole) { whole <= result }
  }

  var end = first + 1, is_closed = true, has_ni = false, is_first_item = true
  for at in first + 1..text.size {
    // Any list that has ended so far is already covered.
    invariant every whole in 0..=at {
      if is_list(text, first, whole) { whole <= end }
    }

    invariant not has_ni or any earlier in first + 1..at { text[earlier].plain == "ni" }
    invariant is_first_item or any earlier in first + 1..at { starts_item(text, earlier) }
    invariant is_closed or any mark in first + 1..at {
      text[mark].gap_before is :comma | :colon
        and every later in mark..at { not is_closer(text[later]) }
    }

    word = text[at]
    if word.follows_divider { break }
    match word.gap_before {
      :space => {}
      :comma if not has_ni => is_closed = false
      :colon if is_first_item => is_closed = false
      :comma | :colon | :long_dash | :bracket | :stop => break
    }

    if closes_list(word) {
      is_closed = true
      if word.plain == "ni" { has_ni = true }
    } else if word.plain == "sin" and not begins_item(text, at) {
      // This only describes its item, as in "candado sin llave".
    } else if role_of(word.plain) is :negation | :conjunction {
      break
    } else if begins_item(text, at) and says_what_there_is(text[at..]) {
      break
    }

    if begins_item(text, at) { is_first_item = false }
    if is_closed { end = at + 1 }
  }

  end
}

fn begins_item(text: [Word], at: Size) -> Bool {
  text[at].gap_before is :comma | :colon or closes_list(text[at - 1])
}

// This recognizes "con luces", "tiene luces" and "además lleva luces".
fn says_what_there_is(item: [Word]) -> Bool {
  is_led_in = item[0].plain is "tambien" | "ademas" | "si" | "la" | "lo"
  head = if is_led_in and item.size > 1 and item[1].gap_before is :space {
    item[1]
  } else {
    item[0]
  }

  role_of(head.plain) is :preposition or begins_verb(head.plain)
}

// This recognizes "casco no incluido", "el casco no se incluye" and "Casco: no".
fn follows_its_subject(text: [Word], negation: Size) -> Bool {
  if text[negation].plain != "no" { return false }

  after = text[negation + 1..]
  is_answer = text[negation].gap_before is :colon
  if is_answer and after.first() is some(next) and next.follows_divider { return true }

  clause = after[..after.find_where(word => word.gap_before is not :space) else after.size]
  match clause.first_items(2).map(word => word.plain) {
    [] => is_answer
    ["se", verb] => verb.starts_with("inclu") and not leaves_it_to_another(text, negation)
    ["va" | "van" | "esta" | "estan" | "viene" | "vienen", verb] => verb.starts_with("inclu")
    [first, ..] => first.starts_with("incluid")
  }
}

// In "no se incluye ningún casco" the thing comes later, unlike in "no se incluye en ningún caso".
fn leaves_it_to_another(text: [Word], negation: Size) -> Bool {
  for at in negation + 1..text.size {
    if not is_run_on(text[at]) { break }
    if role_of(text[at].plain) is not :negation | :conjunction { continue }

    // Outside brackets, a "ni" may add to the subject: "El casco no se incluye ni el candado".
    if text[at].plain == "ni" { return text[negation].gap_before is :bracket }
    return text[at].plain is "ningun" | "ninguna" | "nada" and not is_object(text, at)
  }

  false
}

fn denied_before(text: [Word], negation: Size) -> List<Size> {
  proved require negation < text.size and text[negation].plain == "no"
  claim every at in result { is_thing_near(text, at, negation) }

  var denied = List<Size>()
  for at in reverse 0..negation {
    invariant every next in at + 1..=negation {
      not ends_sentence(text[next].gap_before)
        or (next == negation and text[next].gap_before is :bracket)
    }

    if text[at + 1].follows_divider and not denied.is_empty() { break }
    if opener.follows_announcement(text, at + 1) { break }
    is_in_reach = match text[at + 1].gap_before {
      :space => true
      :colon | :long_dash => denied.is_empty()
      :bracket => at + 1 == negation
      :comma | :stop => false
    }

    if not is_in_reach { break }
    match role_of(text[at].plain) {
      :conjunction if text[at].plain is "y" | "e" => {}
      :negation | :conjunction | :preposition => break
      :filler => {}
      :content => denied.push(at)
    }
  }

  denied
}
