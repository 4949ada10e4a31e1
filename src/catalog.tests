fn listing(text: Str) -> Text {
  parse(text).searches.map(wanted => "{wanted.text}={wanted.popularity}").join("; ")
}

test listing {
  ""                                    => ""
  "\u{feff}# Marzo\r\n\r\n5\tbici  roja\r\n  90 casco\n0 luces" => "casco=90; bici roja=5; luces=0"
  "5 luces\n5 bici\n5 casco"            => "luces=5; bici=5; casco=5"
  "5 bici roja\n7 casco\n5 bici   roja" => "bici roja=10; casco=7"
  "5 bici\n4 Bicis"                     => "bici=5; Bicis=4"
}

expect listing("5 bici\nbici roja") fails BadLine { line_number: 2, .. }
expect listing("-5 bici") fails BadLine { line_number: 1, .. }
expect listing("# Marzo\n\n5") fails BadLine { line_number: 3, .. }
expect listing(`5 "bici`) fails BadLine { line_number: 1, .. }
expect listing("99999999999999999999 bici") fails BadLine { line_number: 1, .. }
expect listing("9223372036854775807 bici\n1 casco") fails BadLine { line_number: 2, .. }

test "a group has its searches in order of popularity, and their total" {
  catalog = parse("1 luces\n20 casco\n300 bici")
  expect catalog.group(id => id != 1) == Group { ids: [0, 2], popularity: 301 }
}
