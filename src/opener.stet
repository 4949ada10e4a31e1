// Recognizes an opener: the words that begin a list of what isn't included, such as "No incluye".
// It may end with an announcement, which is the "lo siguiente" of "No se incluye lo siguiente:".
import ./denial_reach { is_thing_near }
import ./grammar { is_article }
import ./missing_list { is_announced, is_opener_in }
import ./words { Word }

table Form      | size: Size {
  no_incluye    | 2
  no_se_incluye | 3
  no_incluidos  | 2
}

const announcement_size = 2
const max_opener_size = Form.no_se_incluye.size + announcement_size

pub type Opener {
  form: Form,
  // The position of its last word, which is "siguiente" if it has an announcement.
  pub readonly last: Size,
  pub readonly has_announcement: Bool,
  has_colon: Bool,
}

pub fn starting_at(text: [Word], start: Size) -> Opener? {
  claim every last in 0..text.size {
    (result is some(found) and found.has_announcement and found.last == last)
      == is_announced(text, start, last)
  }

  claim if result is some(found) and found.has_announcement {
    start < found.last and is_thing_near(text, found.last, start)
  }

  form = try form_of(text[start..])
  has_announcement = is_announcement(text[start + form.size..])
  end = start + form.size + if has_announcement { announcement_size } else { 0 }
  has_colon = text.get(end) is some(next) and next.gap.has_colon()
  Opener { form, last: end - 1, has_announcement, has_colon }
}

// Returns the opener that comes straight before the word at `at`.
pub fn before(text: [Word], at: Size) -> Opener? {
  claim (result is not none) == any start in 0..at {
    is_opener_in(text, start, at) or is_announced(text, start, at - 1)
  }

  // The text is cut there, so that a later announcement can't make the opener longer.
  for start in max(at - max_opener_size, 0)..at {
    if starting_at(text[..=at], start) is some(found) and found.last == at - 1 { return found }
  }

  none
}

pub fn follows_announcement(text: [Word], at: Size) -> Bool {
  claim result == any start in 0..text.size { is_announced(text, start, at - 1) }

  text[at].gap.has_colon() and before(text, at) is some(found) and found.has_announcement
}

// `first` is the first thing that the negation denies.
pub fn opens_list(text: [Word], negation: Size, first: Size) -> Bool {
  if starting_at(text, negation) is some(own) {
    if own.opens_past_any_grammar() { return true }

    // This is no list: "El casco no se incluye en la venta y las luces son nuevas".
    if own.form is :no_se_incluye and leads_straight_on(text[own.last + 1..=first]) { return true }
  }

  // The second negation in "no incluye ningún casco" takes the list over from the first.
  text[negation].gap.pause.joins()
    and before(text, negation) is some(earlier)
    and earlier.opens_past_any_grammar()
}

fn Opener.opens_past_any_grammar(self) -> Bool {
  match @form {
    :no_incluye => true
    :no_se_incluye => false
    :no_incluidos => @has_colon
  }
}

// Nothing but a colon or an article comes before the last of these words.
fn leads_straight_on(rest: [Word]) -> Bool {
  rest[..rest.size - 1].all(is_article)
    and rest.all(word => word.gap.pause is :space | :colon and not word.gap.is_divider())
}

fn form_of(rest: [Word]) -> Form? {
  [no, second, ..] = rest else return none
  if no.plain != "no" or not second.gap.is_unbroken() { return none }

  match second.plain {
    "incluye" | "incluyen" | "incluyo" => :no_incluye
    "se"
      if rest.get(2) is some(verb)
        and verb.gap.is_unbroken()
        and verb.plain is "incluye" | "incluyen" => :no_se_incluye
    // Later in a sentence, this is about what comes before it.
    "incluido" | "incluida" | "incluidos" | "incluidas" if no.gap.pause is :stop => :no_incluidos
    else => none
  }
}

fn is_announcement(rest: [Word]) -> Bool {
  [lo, siguiente, next, ..] = rest else return false
  lo.plain == "lo"
    and lo.gap.is_unbroken()
    and siguiente.plain == "siguiente"
    and siguiente.gap.is_unbroken()
    and next.gap.has_colon()
}
