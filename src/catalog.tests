fn listing(text: Str) -> Text {
  parse(text).searches.map(wanted => "{wanted.text}={wanted.popularity}").join("; ")
}

test listing {
  ""                                    => ""
  "\u{feff}# Marzo\r\n\r\n5\tbici  roja\r\n  90 casco\n0 luces" => "casco=90; bici roja=5; luces=0"
  "5 luces\n5 bici\n5 casco"            => "luces=5; bici=5; casco=5"
  "5 bici roja\n7 casco\n5 bici   roja" => "bici roja=10; casco=7"
  "5 bici\n4 Bicis"                     => "bici=5; Bicis=4"
}

expect listing("5 bici\nbici roja") fails BadLine { line_number: 2, .. }
expect listing("-5 bici") fails BadLine { line_number: 1, .. }
expect listing("# Marzo\n\n5") fails BadLine { line_number: 3, .. }
expect listing(`5 "bici`) fails BadLine { line_number: 1, .. }
expect listing("5 bici <poco\nbici") fails BadLine { line_number: 1, .. }
expect listing("99999999999999999999 bici") fails BadLine { line_number: 1, .. }
expect listing("9223372036854775807 bici\n1 casco") fails BadLine { line_number: 2, .. }

test "a group has its searches in order of popularity, and their total" {
  catalog = parse("1 luces\n20 casco\n300 bici")
  expect catalog.group(id => id != 1) == Group { ids: [0, 2], popularity: 301 }
}

table Query | first: Str | second: Str {
  red       | "bici"     | "roja"
  capital   | "Bici"     | "roja"
  turned    | "roja"     | "bici"
  cheap     | "bici"     | "<100"
}

table Space | text: Str {
  one       | " "
  two       | "  "
  tab       | "\t"
  no_break  | "\u{a0}"
}

type Line = entry(u16, Query, Space) | comment(Query) | blank(Space)

fn Line.text(self) -> Text {
  match self {
    :entry(popularity, query, space) =>
      "{space.text}{popularity}{space.text}{query.first}{space.text}{query.second}{space.text}"
    :comment(query) => "#7 {query.first} {query.second}"
    :blank(space) => space.text
  }
}

test "lines that differ only in spaces are one search, with all of their popularity" (
  lines: List<Line>,
  has_returns: Bool,
) {
  var totals = Map<Text, Int>()
  for line in lines {
    if line is :entry(popularity, query, _) {
      totals.get_or_insert("{query.first} {query.second}", 0) += popularity
    }
  }

  file = lines.map(line => line.text()).join(if has_returns { "\r\n" } else { "\n" })
  expected = totals.entry_list().sorted_by(entry => -entry.value)
  expect listing(file) == expected.map(entry => "{entry.key}={entry.value}").join("; ")
}
