// Finds the things that a Spanish text says are absent, such as the helmet in "no incluye casco".
import ./denial_list { denied_in_line, denied_in_list, find_lists_in_lines }
import ./denial_reach { is_excepting, is_thing_near }
import ./grammar { begins_idiom, is_negation, is_exception_word, role_of }
import ./missing_list { begins_listed_line, is_listed_after, is_listed_in_line, is_listed_missing }
import ./opener
import ./single_denial { choose_sides, denied_after, subject_of }
import ./words { Word }

// Returns, for each word, whether it names something that's said to be absent.
pub fn find_absent(text: [Word]) -> List<Bool> {
  claim result.size == text.size
  claim every at in 0..text.size {
    if is_listed_missing(text, at) { result[at] }
  }

  // Nothing is taken to be absent unless it's near a negation, or the start of a line of a list.
  // An exception to a lack is no negation, and no denial gets past it.
  claim every at in 0..text.size {
    if result[at] {
      any start in 0..text.size {
        is_thing_near(text, at, start)
          and ((role_of(text[start].plain) is :negation and not is_excepting(text, result, start))
            or (begins_listed_line(text, start) and start <= at))
      }
    }
  }

  is_in_lines = find_lists_in_lines(text)
  var is_absent = List.filled(text.size, false)
  for at, word in text {
    invariant every start in 0..at {
      every listed in 0..text.size {
        if is_listed_after(text, start, listed) or is_listed_in_line(text, start, listed) {
          is_absent[listed]
        }
      }
    }

    begins_line =
      is_in_lines[at] and word.gap.layout.pause_after_bullet is some(pause) and pause.joins()
    if not begins_line and not starts_denial(text, is_absent, at) { continue }
    denied = if begins_line { denied_in_line(text, at) } else { denied_by(text, at) }
    spec earlier = is_absent
    for done, position in denied {
      // A denial only adds to what's absent.
      invariant every each in 0..text.size {
        is_absent[each] == (earlier[each] or denied[..done].has(each))
      }

      is_absent[position] = true
    }
  }

  is_absent
}

// The "salvo" of "sin golpes, salvo unos arañazos" starts none, since it goes on to what there is.
pub fn starts_denial(text: [Word], is_absent: [Bool], at: Size) -> Bool {
  word = text[at]
  if not is_exception_word(word) { return is_negation(word) }
  follows_lack = at > 0 and is_absent[at - 1]
  not follows_lack or word.gap.marks.bytes.any(mark => mark is not ',' | '(')
}

// Returns the positions of the words that one negation denies.
pub fn denied_by(text: [Word], negation: Size) -> List<Size> {
  claim every at in result { is_thing_near(text, at, negation) }
  claim every at in 0..text.size {
    if is_listed_after(text, negation, at) { result.has(at) }
  }

  if begins_idiom(text, negation) { return [] }

  own = opener.starting_at(text, negation)
  subject = subject_of(text, negation)
  after = denied_after(text, own?.last else negation, has_subject: not subject.is_empty())
  denied = match after.first() {
    some(first) if opener.opens_list(text, negation, first) => denied_in_list(text, first)
    else => choose_sides(text, negation, subject, after)
  }

  // It's "lo siguiente" that isn't included, and so nothing that's before the opener.
  if own is some(found) and found.has_announcement {
    [found.last] + denied.filter(at => at > found.last)
  } else {
    denied
  }
}
