import ./denial

fn wording_for(word: Str) -> Text { suggest_wording(words.split(word)[0]) else "none" }

test wording_for {
  "ELECTRICAS" => "Funciona solo a pedales"
  "luz"        => "Se vende solo lo descrito"
  "frenos"     => "none"
}

test "no wording denies anything, or uses a word that needs rewording" {
  for wording in Wording.all {
    said = words.split(wording.text)
    expect not denial.find_absent(said).has(true)
    expect said.all(word => suggest_wording(word) is none)
  }
}
