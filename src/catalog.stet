// The sample searches. Their file has one on each line, after its popularity: 880 bici -niño
import unicode
import ./search { Popularity, Search, Term }

// A search's position in the catalog, which has the most popular first.
pub type SearchId = Size

pub type Catalog {
  pub readonly searches: List<Search>,
  // The searches that have each term.
  pub readonly users: Map<Term, List<SearchId>>,
}
  // No search is there twice, none has a term twice, and the most popular come first.
  claim are_distinct(@searches)
  claim every wanted in @searches { search.has_no_repeats(wanted.clauses) }
  claim every id in 1..@searches.size { @searches[id - 1].popularity >= @searches[id].popularity }
  claim every id, wanted in @searches {
    every clause in wanted.clauses { @users.get(clause.term) is some(ids) and ids.has(id) }
  }
  claim every _, ids in @users {
    every id in ids { id < @searches.size }
  }

pub data BadLine { line_number: Int, message: LogLine }

// A line that isn't blank or a comment. It has no popularity unless it starts with a whole number.
pub data Entry { line_number: Int, popularity: Popularity?, query: Text }

pub spec fn listed_popularity(entries: [Entry], query: Text) -> Int {
  entries.sum(entry => if entry.query == query { entry.popularity else 0 } else { 0 })
}

// Every line's search is there, no other is, and each has the popularity of all its lines.
pub spec fn are_merged(searches: [Search], entries: [Entry]) -> Bool {
  (every entry in entries {
    any wanted in searches { wanted.text == entry.query }
  })
    and every wanted in searches {
      (any entry in entries { entry.query == wanted.text })
        and wanted.popularity == listed_popularity(entries, wanted.text)
    }
}

pub spec fn are_distinct(searches: [Search]) -> Bool {
  every i in 0..searches.size {
    every j in 0..i { searches[i].text != searches[j].text }
  }
}

// Lines that have the same text are one search, and their popularities add up.
pub fn parse(text: Str) -> Catalog {
  claim if succeeds { are_merged(result.searches, read_entries(text)) }

  Catalog.new(merge(read_entries(text)))
}

pub fn read_entries(text: Str) -> List<Entry> {
  var entries = List<Entry>()
  for index, line in text.trim_prefix("\u{feff}").lines() {
    fields = unicode.words(line)
    [first, ..] = fields else continue
    if first.starts_with("#") { continue }

    query = fields[1..].join(" ")
    entries.push(Entry { line_number: index + 1, popularity: read_popularity(first), query })
  }

  entries
}

fn read_popularity(digits: Str) -> Popularity? { Popularity.of(try digits.parse_digits(10)) }

fn merge(entries: [Entry]) -> List<Search> {
  claim if succeeds { are_distinct(result) and are_merged(result, entries) }
  claim if succeeds {
    every wanted in result { search.has_no_repeats(wanted.clauses) }
  }

  var by_text = Map<Text, Search>(), total = 0
  for done, entry in entries {
    invariant every earlier in entries[..done] { by_text.has(earlier.query) }
    invariant every query, wanted in by_text {
      wanted.text == query
        and search.has_no_repeats(wanted.clauses)
        and wanted.popularity == listed_popularity(entries[..done], query)
        and any earlier in entries[..done] { earlier.query == query }
    }

    line_number = entry.line_number
    popularity = entry.popularity
      else fail BadLine { line_number, message: "a line has to start with a whole number" }
    total = total.checked_add(popularity)
      else fail BadLine { line_number, message: "the popularities add up to too large a number" }

    if edit by_text.get(entry.query) is some(earlier) {
      earlier.popularity += popularity
    } else {
      by_text[entry.query] = search.parse(entry.query, popularity) catch problem {
        fail BadLine { line_number, message: problem.message }
      }
    }
  }

  by_text.values()
}

fn Catalog.new(take searches: List<Search>) -> Catalog {
  proved require are_distinct(searches)
  proved require every wanted in searches { search.has_no_repeats(wanted.clauses) }
  claim is_permutation(result.searches, old searches)

  searches.sort_by_int(wanted => -wanted.popularity)

  var users = Map<Term, List<SearchId>>()
  for id, wanted in searches {
    for clause in wanted.clauses { users.get_or_insert(clause.term, []).push(id) }
  }

  Catalog { searches, users }
}

// Some of the searches, the most popular first, and their total popularity.
pub data Group { ids: List<SearchId>, popularity: Int }

// A group lists only the catalog's searches, in its order and none twice, and adds each one's
// popularity once.
pub spec fn Catalog.counts_once(self, listed: Group) -> Bool {
  (every id in listed.ids { id < @searches.size })
    and (every id in 0..@searches.size { listed.ids.count(each => each == id) <= 1 })
    and (every at in 1..listed.ids.size { listed.ids[at - 1] < listed.ids[at] })
    and listed.popularity == listed.ids.sum(id => @searches[id].popularity)
}

pub fn Catalog.group(self, belongs: fn(SearchId) -> Bool) -> Group {
  claim every id in 0..@searches.size {
    result.ids.count(listed => listed == id) == if belongs(id) { 1 } else { 0 }
  }

  claim every id in 0..@searches.size { result.ids.has(id) == belongs(id) }
  claim @counts_once(result)

  var ids = List<SearchId>(), popularity = 0
  for id, wanted in @searches {
    // Only searches that have been passed are listed, so this one isn't yet.
    invariant every listed in ids { listed < id }
    invariant every done in 0..id {
      ids.count(listed => listed == done) == if belongs(done) { 1 } else { 0 }
    }

    if belongs(id) {
      ids.push(id)
      popularity += wanted.popularity
    }
  }

  Group { ids, popularity }
}
