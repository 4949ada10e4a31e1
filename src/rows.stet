// The rows and titles of the lists of searches.
import unicode
import extra/term_ui as ui
import extra/tui { Run, Style }
import ./audience { Audience }
import ./catalog { Group, SearchId }
import ./effect { Effect }
import ./search { Clause }

pub const good = Style { color: :green }
pub const bad = Style { color: :red }
pub const caution = Style { color: :yellow }
pub const muted = Style { dim: true }

// This leaves room for the search in half of an 80-column screen.
const max_reason_columns = 18

// This is enough to tell one suggestion from another.
const min_spelling_columns = 12

// A panel's corners, and a space at each end of its title.
const title_margin_columns = 4

// Returns the fullest wording that fits. The words give way, and never the numbers.
fn title(name: Str, group: Group, columns: Int) -> Text {
  (count, total) = (group.ids.size.with_commas(), group.popularity.with_commas())
  for label in ["popularity", "pop."] {
    wording = "{name}: {count}, {label} {total}"
    if wording.size <= columns { return wording }
  }

  numbers = " {count} ({total})"
  unicode.truncate(name, columns - numbers.size, ellipsis: ".") + numbers
}

// A panel whose title has the group's count and total.
pub fn group_panel(name: Str, group: Group, border_style: Style = Style {}, children: fn()) {
  ui.with_size((columns, _) => {
    fitted = title(name, group, columns - title_margin_columns)
    ui.panel(fitted, width: :fill, height: :fill, border_style: border_style, children)
  })
}

// Shows a search's popularity and its text, and at the right why it's an accident or why it misses.
pub fn search_row(live: Audience, id: SearchId) {
  wanted = live.catalog.searches[id]
  popularity_columns = live.catalog.searches[0].popularity.with_commas().size
  ui.row(gap: 1, () => {
    ui.label(wanted.popularity.with_commas().pad_start(popularity_columns), style: muted)
    ui.label(wanted.text, width: :fill)
    if live.culprit(id) is some(clause) {
      if live.verdicts[id] is :by_accident {
        ui.label(clause.spelling, style: bad, width: :at_most(max_reason_columns))
      } else {
        ui.label(describe_miss(clause), style: caution, width: :at_most(max_reason_columns))
      }
    }
  })
}

// Shows how many searches an addition would gain and lose, and their popularity if there's room.
pub fn addition_row(spelling: Str, shown: Effect) {
  ui.with_size(height: :fixed(1), (columns, _) => {
    room = columns - min(unicode.display_width(spelling), min_spelling_columns)
    has_totals = tallies(shown, has_totals: true).sum(run => run.text.size) <= room
    ui.row(() => {
      ui.label(spelling, width: :fill)
      for run in tallies(shown, has_totals) { ui.label(run.text, style: run.style) }
    })
  })
}

fn tallies(shown: Effect, has_totals: Bool) -> List<Run> {
  var runs: List<Run> = [Run { text: " +{tally(shown.gained, has_totals)}", style: good }]
  accidents = shown.gained_by_accident.ids.size
  if accidents > 0 {
    runs.push(Run { text: " +{accidents.with_commas()} false", style: caution })
  }

  style = if shown.lost.ids.is_empty() { muted } else { bad }
  runs.push(Run { text: " -{tally(shown.lost, has_totals)}", style })
  runs
}

fn tally(group: Group, has_total: Bool) -> Text {
  count = group.ids.size.with_commas()
  if has_total and not group.ids.is_empty() {
    "{count} ({group.popularity.with_commas()})"
  } else {
    count
  }
}

pub data Section { name: Str, style: Style, group: read Group }

// A section takes a row for its heading and one for each search, or none if it's empty.
fn Section.row_count(self) -> Int {
  if @group.ids.is_empty() { 0 } else { 1 + @group.ids.size }
}

pub fn section_list(name: Str, live: Audience, sections: [Section]) {
  ui.scroll_list(name, sections.sum(section => section.row_count()), position => {
    var row: Int = position
    for section in sections {
      if row >= section.row_count() {
        row -= section.row_count()
      } else if row == 0 {
        return heading(section)
      } else {
        return search_row(live, section.group.ids[row - 1])
      }
    }
  })
}

// Like `section_list`, but only the searches scroll, so every heading stays in sight. `top` is how
// many of them are scrolled past.
pub fn pinned_section_list(live: Audience, sections: [Section], edit top: Size) {
  ui.with_size((_, height) => {
    room = max(height - sections.count(section => not section.group.ids.is_empty()), 0)
    last_top = max(sections.sum(section => section.group.ids.size) - room, 0)
    var first: Int = min(top, last_top)
    if ui.is_pressed(:page_up, help: "scroll up") { top = max(first - room, 0) }
    if ui.is_pressed(:page_down, help: "scroll down") { top = min(first + room, last_top) }

    for section in sections {
      ids = section.group.ids[..]
      if not ids.is_empty() { heading(section) }
      for at in max(first, 0)..min(first + room, ids.size) { search_row(live, ids[at]) }
      first -= ids.size
    }
  })
}

fn heading(section: Section) {
  ui.with_size(height: :fixed(1), (columns, _) => {
    ui.label(title(section.name, section.group, columns), style: section.style)
  })
}

fn describe_miss(clause: Clause) -> Text {
  match clause.term {
    :wants(_) | :wants_without(_) => "+{clause.spelling}"
    :excludes(_) => "-{clause.spelling}"
    :price(..) => "price {clause.spelling}"
  }
}
