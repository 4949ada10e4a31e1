import ./words

test "a word knows the strongest punctuation before it" {
  pauses = words.split("a b, c: d., e\nf").map(word => word.gap.pause)
  expect pauses == [:stop, :space, :comma, :colon, :stop, :stop]
}

fn separation_by(between: Str) -> Separation { words.split("bici{between}250")[1].gap.separation }

test separation_by {
  " "        => :one_space
  "\u{202f}" => :one_space
  ""         => :close
  "  "       => :close
  "-"        => :close
  " -"       => :apart
  ", "       => :apart
  "\n"       => :apart
  " - "      => :divider
  ". 🚲"     => :divider
}

test "both ends of each range of emoji count, and what's beside them doesn't" {
  expect is_emoji(each('⌚', '⌛', '✅', '🚲'))
  expect not is_emoji(each('\u{2319}', '\u{231c}', '7', '®', '\u{10ffff}'))
}
