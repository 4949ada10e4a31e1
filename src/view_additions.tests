// The suggested additions: their rows, their dialog and adding one.
import ./keys { ctrl_z, down, end, escape, home, left, shift_tab }
import ./screen { Screen, at_80_columns, panel, total_under }
import ./screen_samples { Digits, Fragment, rival_searches, shimano_searches }

test "an addition is previewed, made as shown, and undone in one step" {
  var screen = Screen.new("Bicicleta")
  expect panel(screen.press(""), "Add, if")
    == ["eléctrica +1 (500) -1 (400)", "mtb +1 (300) -1 (200)"]

  shown = screen.press("{home}{shift_tab}\r")
  expect shown.contains("It would lose: 1, popularity 400")
  expect shown.contains("It would gain: 1, popularity 500")
  expect panel(screen.press("\r"), "Found")
    == ["900 bicicleta", "500 bicicleta eléctrica", "200 bicicleta -mtb"]

  _ = screen.press("s")
  expect screen.app.text() == "Bicicleta\neléctricas"
  _ = screen.press("{ctrl_z}{ctrl_z}")
  expect screen.app.text() == "Bicicleta"
}

test "an addition can be declined" {
  var screen = Screen.new("Bicicleta")
  expect not screen.press("{shift_tab}\r{escape}").contains("It would")
  expect screen.app.text() == "Bicicleta"
}

test "an addition gives the very text that was previewed" (text: Text, lefts: u8, other: Text) {
  var screen = Screen.new(text)
  _ = screen.press(left.repeat(lefts % 4))
  for spelling in ["mtb", "frenos de disco", "\u{301}sillín 🚲", other] {
    (before, shown) = (screen.app.text(), screen.app.preview(spelling))
    screen.app.add(spelling)
    expect screen.app.text() == shown.draft.text
    if not spelling.is_empty() {
      screen.app.undo()
      expect screen.app.text() == before
      screen.app.redo()
    }
  }
}

test "accepting any suggestion loses and gains what its dialog showed" (
  fragments: List<Fragment>,
  choice: u8,
) {
  text = fragments.map(fragment => fragment.text).join("")
  var screen = Screen.with_searches(rival_searches, text, (120, 40))
  rows_down = Int(choice) % screen.app.results.suggestions.size
  shown = screen.press("{home}{shift_tab}{down.repeat(rows_down)}\r")
  before = screen.total(:found) | screen.total(:by_accident)
  _ = screen.press("\r")

  added = screen.app.text().strip_prefix(text) else panic("the ad's own text has changed")
  expect shown.contains("Add “{added.trim()}” at the end?")
  (found, accidents) = (screen.total(:found), screen.total(:by_accident))
  expect total_under(shown, "It would lose:") == before & ~(found | accidents)
  expect total_under(shown, "It would gain:") == found & ~before
  expect total_under(shown, "It would attract by accident:") == accidents & ~before
}

test "an addition's row counts what it would attract by accident" {
  var screen = Screen.with_searches("9 roja\n8 roja casco\n7 -roja", "Sin casco", (100, 30))
  expect panel(screen.press(""), "Add, if") == ["roja +1 (9) +1 false -1 (7)"]
}

test "a suggestion's word is shown at 80 columns" {
  shown = at_80_columns(shimano_searches(30, 30, 30, 900), "Bici sin casco")
  expect panel(shown, "Add, if") == ["shimano +30 +30 false -30"]
}

type SearchCount = Int where 0 <= it <= 1200

test "a suggestion's word and counts are whole at 80 columns, and so is any total that's shown" (
  gained: SearchCount,
  accidents: SearchCount,
  lost: SearchCount,
  digits: Digits,
) {
  popularity = Int(10).pow(digits) - 1
  shown = at_80_columns(shimano_searches(gained + 1, accidents, lost, popularity), "Bici sin casco")
  [row] = panel(shown, "Add, if") else panic("there's one suggestion")
  (gains, losses) = ("+{(gained + 1).with_commas()}", "-{lost.with_commas()}")
  warning = if accidents == 0 { "" } else { " +{accidents.with_commas()} false" }
  if not row.contains("(") {
    expect row == "shimano {gains}{warning} {losses}"
    return
  }

  gained_total = " ({((gained + 1) * popularity).with_commas()})"
  lost_total = if lost == 0 { "" } else { " ({(lost * popularity).with_commas()})" }
  expect row == "shimano {gains}{gained_total}{warning} {losses}{lost_total}"
}
