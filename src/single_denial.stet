// How far one negation reaches outside a list: forwards in "sin casco", and backwards in "casco no
// incluido".
import ./denial_reach { stops_denials, is_thing_near }
import ./grammar { is_about_use, is_article, role_of, takes_object }
import ./missing_list { leads_to }
import ./opener
import ./words { Word }

// `last` is the last word of a negation or an opener. With `has_subject`, the denial has already
// named something, as in "Casco no incluido - Talla M".
pub fn denied_after(text: [Word], last: Size, has_subject: Bool) -> List<Size> {
  claim every at in result { last < at and is_thing_near(text, at, last) }
  claim every first in 0..text.size {
    if leads_to(text, last, first) { result.first() == first }
  }

  var denied = List<Size>()
  for at in last + 1..text.size {
    // Nothing is denied before the first thing, which then stays at the front.
    invariant every first in 0..text.size {
      if leads_to(text, last, first) {
        if at <= first { denied.is_empty() } else { denied.first() == first }
      }
    }

    if text[at].gap.is_divider() and not denied.is_empty() { break }

    // Only a list goes on after "uso": "sin uso, golpes ni óxido", "sin uso o desgaste".
    if is_about_use(text[at - 1]) and text[at].gap.pause is :space and text[at].plain != "o" {
      break
    }

    is_in_reach = match text[at].gap.pause {
      :space => not (text[at].gap.is_divider() and has_subject)
      :colon => denied.is_empty()
      :long_dash => denied.is_empty() and not has_subject
      :comma => not denied.is_empty() and is_rest_of_list(text[at..])
      :bracket | :stop => false
    }

    if not is_in_reach { break }
    match role_of(text[at].plain) {
      :negation | :conjunction => break
      :preposition => if not denied.is_empty() { break }
      :filler => {}
      :content => denied.push(at)
    }
  }

  denied
}

// A comma ends a denial, unless it's in a list that ends with "ni": "sin casco, luces ni candado".
fn is_rest_of_list(rest: [Word]) -> Bool {
  for word in rest {
    if word.gap.pause is not :space | :comma or word.gap.is_divider() { return false }
    if word.plain == "ni" { return word.gap.pause is :space }
    if role_of(word.plain) is :negation | :conjunction | :preposition { return false }
  }

  false
}

// Returns the things that a negation points back to, as it does in "casco no incluido".
pub fn subject_of(text: [Word], negation: Size) -> List<Size> {
  if follows_its_subject(text, negation) { denied_before(text, negation) } else { [] }
}

// This recognizes "casco no incluido", "el casco no se incluye" and "Casco: no".
fn follows_its_subject(text: [Word], negation: Size) -> Bool {
  if text[negation].plain != "no" { return false }

  after = text[negation + 1..]
  is_answer = text[negation].gap.pause is :colon
  if is_answer and after.first() is some(next) and next.gap.is_divider() { return true }

  clause = after[..after.find_where(word => word.gap.pause is not :space) else after.size]
  match clause.first_items(2).map(word => word.plain) {
    [] => is_answer
    ["se", verb] => verb.starts_with("inclu") and not leaves_it_to_another(text, negation)
    ["va" | "van" | "esta" | "estan" | "viene" | "vienen", verb] => verb.starts_with("inclu")
    [first, ..] => first.starts_with("incluid")
  }
}

// In "no se incluye ningún casco" the thing comes later, unlike in "no se incluye en ningún caso".
fn leaves_it_to_another(text: [Word], negation: Size) -> Bool {
  for at in negation + 1..text.size {
    if not text[at].gap.is_unbroken() { break }
    if role_of(text[at].plain) is not :negation | :conjunction { continue }

    // Outside brackets, a "ni" may add to the subject: "El casco no se incluye ni el candado".
    if text[at].plain == "ni" { return text[negation].gap.pause is :bracket }
    return text[at].plain is "ningun" | "ninguna" | "nada" and not is_object(text, at)
  }

  false
}

fn denied_before(text: [Word], negation: Size) -> List<Size> {
  proved require negation < text.size and text[negation].plain == "no"
  claim every at in result { is_thing_near(text, at, negation) }

  var denied = List<Size>()
  for at in reverse 0..negation {
    invariant every next in at + 1..=negation {
      not stops_denials(text[next].gap.pause)
        or (next == negation and text[next].gap.pause is :bracket)
    }

    if text[at + 1].gap.is_divider() and not denied.is_empty() { break }
    if opener.follows_announcement(text, at + 1) { break }
    is_in_reach = match text[at + 1].gap.pause {
      :space => true
      :colon | :long_dash => denied.is_empty()
      :bracket => at + 1 == negation
      :comma | :stop => false
    }

    if not is_in_reach { break }
    match role_of(text[at].plain) {
      :conjunction if text[at].plain is "y" | "e" => {}
      :negation | :conjunction | :preposition => break
      :filler => {}
      :content => denied.push(at)
    }
  }

  denied
}

// Returns which of the things before and after a negation it denies.
pub fn choose_sides(
  text: [Word],
  negation: Size,
  take subject: List<Size>,
  take after: List<Size>,
) -> List<Size> {
  claim every at in result { (old subject).has(at) or (old after).has(at) }

  first = after.first() else return subject
  if subject.is_empty() or not begins_with_scope(text[negation..first]) { return after }

  // In "Casco no incluido en el precio de la bici", the bicycle isn't absent.
  start = after.find_where(at => not is_object(text, at)) else return subject

  // Only an article shows that another thing is meant: "Nota: no se incluye en la venta el casco".
  if is_article(text[after[start] - 1]) { after[start..] } else { subject + after[start..] }
}

// This recognizes "no incluido en la", but not "no incluidas las de", which names another thing.
fn begins_with_scope(before_thing: [Word]) -> Bool {
  before_thing.first_where(word => is_article(word) or takes_object(word)) is some(word)
    and takes_object(word)
}

// This recognizes the last word of "en la venta" or "de serie". A bare "con pedales" names a lack.
fn is_object(text: [Word], at: Size) -> Bool {
  if text[at - 1].plain == "con" { return false }
  text[..at].last_where(word => not is_article(word)) is some(before) and takes_object(before)
}
