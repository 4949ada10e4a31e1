// The sample searches. Their file has one on each line, after its popularity: 880 bici -niño
import unicode
import ./search { Popularity, Search, Term }

// A search's position in the catalog, which has the most popular first.
pub type SearchId = Size

pub type Catalog {
  pub readonly searches: List<Search>,
  // The searches that have each term.
  pub readonly users: Map<Term, List<SearchId>>,
}
  claim every id, wanted in @searches {
    every clause in wanted.clauses { @users.get(clause.term) is some(ids) and ids.has(id) }
  }
  claim every _, ids in @users {
    every id in ids { id < @searches.size }
  }

pub data BadLine { line_number: Int, message: LogLine }

// Lines that have the same text are one search, and their popularities add up.
pub fn parse(text: Str) -> Catalog {
  var by_text = Map<Text, Search>(), total = 0
  for index, line in text.trim_prefix("\u{feff}").lines() {
    line_number = index + 1
    fields = unicode.words(line)
    [first, ..] = fields else continue
    if first.starts_with("#") { continue }

    popularity = read_popularity(first)
      else fail BadLine { line_number, message: "a line has to start with a whole number" }
    total = total.checked_add(popularity)
      else fail BadLine { line_number, message: "the popularities add up to too large a number" }

    query = fields[1..].join(" ")
    if edit by_text.get(query) is some(earlier) {
      earlier.popularity += popularity
    } else {
      by_text[query] = search.parse(query, popularity) catch problem {
        fail BadLine { line_number, message: problem.message }
      }
    }
  }

  Catalog.new(by_text.values())
}

fn read_popularity(digits: Str) -> Popularity? { Popularity.of(try digits.parse_digits(10)) }

fn Catalog.new(take searches: List<Search>) -> Catalog {
  searches.sort_by_int(wanted => -wanted.popularity)

  var users = Map<Term, List<SearchId>>()
  for id, wanted in searches {
    for clause in wanted.clauses { users.get_or_insert(clause.term, []).push(id) }
  }

  Catalog { searches, users }
}

// Some of the searches, the most popular first, and their total popularity.
pub data Group { ids: List<SearchId>, popularity: Int }

// A group lists only the catalog's searches, in its order and none twice, and adds each one's
// popularity once.
pub spec fn Catalog.counts_once(self, listed: Group) -> Bool {
  (every id in listed.ids { id < @searches.size })
    and (every id in 0..@searches.size { listed.ids.count(each => each == id) <= 1 })
    and (every at in 1..listed.ids.size { listed.ids[at - 1] < listed.ids[at] })
    and listed.popularity == listed.ids.sum(id => @searches[id].popularity)
}

pub fn Catalog.group(self, belongs: fn(SearchId) -> Bool) -> Group {
  claim every id in 0..@searches.size {
    result.ids.count(listed => listed == id) == if belongs(id) { 1 } else { 0 }
  }

  claim every id in 0..@searches.size { result.ids.has(id) == belongs(id) }
  claim @counts_once(result)

  var ids = List<SearchId>(), popularity = 0
  for id, wanted in @searches {
    if belongs(id) {
      ids.push(id)
      popularity += wanted.popularity
    }
  }

  Group { ids, popularity }
}
