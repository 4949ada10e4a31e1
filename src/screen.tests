// Runs the view with no terminal, presses its keys and reads back what it shows.
import extra/term_ui as ui
import extra/tui
import ./app { App }
import ./catalog
import ./keys { ctrl_o, down, left, to_accidents }
import ./matching
import ./screen_samples { basic_searches, bicycle_searches, thing_searches }
import ./view
import ./words

pub data Screen { app: App, session: ui.Session }

pub fn Screen.with_searches(file: Str, text: Str, size: (Int, Int)) -> Screen {
  Screen { app: App.new(catalog.parse(file), text), session: ui.Session.new(size) }
}

pub fn Screen.new(text: Str) -> Screen { Screen.with_searches(basic_searches, text, (100, 30)) }

pub fn Screen.with_bicycle_searches(text: Str) -> Screen {
  Screen.with_searches(bicycle_searches, text, (80, 24))
}

pub fn Screen.with_thing_searches(text: Str) -> Screen {
  Screen.with_searches(thing_searches, text, (100, 50))
}

// Types the keys, and returns the text on the screen.
pub fn Screen.press(edit self, keys: Str) -> Text {
  _ = @render()
  @session.send_keys(keys)
  @render().text()
}

pub fn Screen.render(edit self) -> tui.Frame {
  @session.render((edit provider) => with ui.View = edit provider {
    view.show(edit @app, "ad.txt")
  })
}

// Takes the caret back from the end of the ad to the start of this word, and presses Ctrl-O.
pub fn Screen.reword(edit self, word: Str) -> Text {
  text = @app.text()
  at = text.find_bytes(word) else panic("the ad doesn't have {word}")
  @press(left.repeat(text[at..].char_count()) + ctrl_o)
}

// Takes the focus from the ad to By accident, and presses Enter on this search.
pub fn Screen.reword_search(edit self, query: Str) -> Text {
  results = @app.results
  row = results.accidents.ids.find_where(id => results.audience.catalog.searches[id].text == query)
    else panic("{query} doesn't find it by accident")
  @press("{to_accidents}{down.repeat(row)}\r")
}

// Returns the text in the rewording's field, if one is open.
pub fn Screen.field(self) -> Text? { @app.rewording.map(open => open.field.text()) }

// Returns the popularities in a group as the bits of one number.
pub fn Screen.total(self, verdict: matching.Verdict) -> u16 {
  u16(@app.results.audience.group(verdict).popularity)
}

// Returns the rows of the panel whose title starts with `name`, with runs of spaces made one.
pub fn panel(screen: Str, name: Str) -> List<Text> {
  var found = List<Text>(), half: Int? = none
  for line in screen.lines() {
    if half is some(side) {
      cell = line.split_text("│").get(1 + 2 * side) else break
      if not cell.is_blank() { found.push(cell.words().list().join(" ")) }
    } else if line.cut_text("╭ {name}") is (before, some(_)) {
      half = if before.char_count() < 5 { 0 } else { 1 }
    }
  }

  expect half is not none
  found
}

// Returns the title of the caret's panel, and its rows.
pub fn caret_title_and_rows(screen: Str) -> (Text, List<Text>) {
  (_, some(title)) =
    screen.lines()[0].cut_text("At the caret") else panic("the panel is at the top")
  (title, panel(screen, "At the caret"))
}

// Returns the numbers in the title or the heading that starts with `name`.
pub fn numbers_in_title(screen: Str, name: Str) -> List<Text> {
  (_, some(rest)) = screen.cut_text(name) else panic("there's no {name} in {screen}")
  title = rest.cut_text("╮").0.cut_text("│").0
  expect not title.contains("…")
  words.split(title).map(word => "{title[word.start..word.end]}").filter(word => word[0].is_digit())
}

pub fn total_under(screen: Str, heading: Str) -> u16 {
  if not screen.contains(heading) { return 0 }
  [count, digits] = numbers_in_title(screen, heading) else panic("a heading has two numbers")
  total = u16(digits.to_int() else panic("a total is a number"))
  expect count == "{total.count_ones()}"
  total
}

// Returns the rows of the rewording's dialog, with runs of spaces made one, and its rule as "--".
pub fn dialog_rows(screen: Str) -> List<Text> {
  lines = screen.lines()
  top = lines.find_where(line => line.contains("╭ Reword")) else panic("it's closed: {screen}")
  var found = List<Text>()
  for line in lines[top + 1..] {
    cells = line.char_list()
    if cells[2] == '╰' { break }
    row = cells[3..cells.size - 3].map(cell => "{cell}").join("").words().list().join(" ")
    if not row.is_empty() {
      found.push(if row.starts_with("───") { "--" } else { row })
    }
  }

  found
}

// Returns the dialog's rows between its rule and its keys.
pub fn preview_rows(screen: Str) -> List<Text> {
  shown = dialog_rows(screen)
  shown[(shown.find("--") else panic("there's no rule in {screen}")) + 1..shown.size - 1]
}

pub fn at_80_columns(file: Str, text: Str) -> Text {
  var screen = Screen.with_searches(file, text, (80, 24))
  screen.press("")
}
