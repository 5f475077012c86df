// Draws the form's tables. Each origin has its own mark as well as its own color, so that they can
// be told apart on any terminal.
import extra/tui { Frame, Style }
import ./app { App }
import ./game { Place }
import ./readings { Paper }
import ./review { Review }
import ./sheet { Cell, Section, Table }

pub const deduced_style = Style { color: :cyan }
pub const corrected_style = Style { color: :yellow }
pub const disputed_style = Style { color: :magenta, bold: true }
pub const suspect_style = Style { color: :red, bold: true }
pub const blank_style = Style { dim: true }

const name_width = 18

// A figure as it's shown on one paper. Every text ends in a mark or a space, so that the digits of
// a column line up.
pub fn figure_text(review: Review, place: Place, paper: Paper) -> tui.Run {
  spec own = review.game.reading(place, paper)
  spec lead = if own is some(printed) { place.format(printed) } else { "" }
  spec mark = if review.suspects.has(place) { "!" } else { "" }
  spec mark_or_space = if review.suspects.has(place) { "!" } else { " " }
  claim match review.figure(place) {
    :printed(value) if own is none => result.text == "({place.format(value)}){mark}"
    :printed(value) => result.text == "{place.format(value)}{mark_or_space}"
    :corrected(_, value) if own == value => result.text == "{lead}✓{mark}"
    :corrected(_, value) => result.text == "{lead}→{place.format(value)}{mark_or_space}"
    :disputed(_, _) => result.text == "{lead}?"
    :deduced(value) => result.text == "[{place.format(value)}]"
    :blank(low, high) => result.text == range_text(place, low, high)
  }

  // Whatever the marks are, what came from this paper never looks deduced, and neither a deduction
  // nor another paper's figure starts as one of its own does.
  claim if own is not none { result.text.get(0) is some('0'..='9' | '.') }
  claim if review.figure(place) is :deduced(_) or (own is none and review.game.entries.has(place)) {
    result.text.get(0) is not some('0'..='9' | '.')
  }

  reading = review.game.reading(place, paper)
  digits = if reading is some(printed) { place.format(printed) } else { "" }
  (text, padding, style) = match review.figure(place) {
    :printed(value) if reading is none => ("({place.format(value)})", "", Style {})
    :printed(_) => (digits, " ", Style {})
    :corrected(_, value) if reading == value => ("{digits}✓", "", corrected_style)
    :corrected(_, value) => ("{digits}→{place.format(value)}", " ", corrected_style)
    :disputed(_, _) => return tui.Run { text: "{digits}?", style: disputed_style }
    :deduced(value) => return tui.Run { text: "[{place.format(value)}]", style: deduced_style }
    :blank(low, high) => return tui.Run { text: range_text(place, low, high), style: blank_style }
  }

  if review.suspects.has(place) {
    tui.Run { text: "{text}!", style: suspect_style }
  } else {
    tui.Run { text: "{text}{padding}", style }
  }
}

fn range_text(place: Place, low: Int, high: Int?) -> Text {
  if high is some(most) { return "{place.format(low)}-{place.format(most)} " }
  if low == 0 { "· " } else { "{place.format(low)}+" }
}

fn cell_text(review: Review, cell: Cell, paper: Paper) -> tui.Run {
  game = review.game
  match cell {
    :label(:team(side)) => name_text(game.team_name(side), game.team_label(side))
    :label(:player(id)) => name_text(game.player(id).name, game.player(id).role.name)
    :label(:totals(_)) => tui.Run { text: "Totals", style: Style { bold: true } }
    :figure(place) => figure_text(review, place, paper)
    :x => tui.Run { text: "x " }
  }
}

fn name_text(name: Str, placeholder: Str) -> tui.Run {
  if name.is_blank() {
    tui.Run { text: placeholder, style: blank_style }
  } else {
    tui.Run { text: name }
  }
}

// Draws as many of the tables as fit. The cursor's table comes to the top, unless the rest of the
// form leaves room for earlier ones.
pub fn draw(edit frame: Frame, app: App) {
  tables = Section.all.map(section => section.table_for(app.review.game))
  current = Int(app.cursor.section)
  var first = current, top = 0
  while first > 0 and tables[first - 1..].sum(height) - 1 <= frame.rows { first -= 1 }

  for index in first..tables.size {
    if top >= frame.rows { break }
    cursor = if index == current { (app.cursor.row, app.cursor.column) } else { none }

    // In a table that's taller than the screen, the rows scroll under the headings.
    hidden_rows = if cursor is some((row, _)) { max(top + row + 2 - frame.rows, 0) } else { 0 }
    draw_table(edit frame, top, table_text(app, tables[index]), hidden_rows, cursor)
    top += height(tables[index]) - hidden_rows
  }
}

// A table has its headings above it and a gap below.
fn height(table: Table) -> Int { table.rows.size + 2 }

// The first row has the headings.
fn table_text(app: App, table: Table) -> List<List<tui.Run>> {
  style = Style { bold: true, underline: true }
  selected = app.cell()
  [table.headings.map(heading => tui.Run { text: "{heading} ", style })]
    + table.rows.map(cells => cells.map(cell => {
      if cell == selected and not app.typed.is_empty() {
        tui.Run { text: "{app.typed.last_bytes(5)}_" }
      } else {
        cell_text(app.review, cell, app.paper)
      }
    }))
}

fn draw_table(
  edit frame: Frame,
  top: Int,
  rows: [List<tui.Run>],
  hidden_rows: Int,
  cursor: (Size, Size)?,
) {
  widths = column_widths(rows)

  // In a table that's wider than the screen, the figures scroll under the names.
  var first_column = 1
  if cursor is some((_, column)) {
    while first_column < column
        and name_width + widths[first_column..=column].sum() > frame.columns {
      first_column += 1
    }
  }

  for row, runs in rows {
    if 0 < row <= hidden_rows { continue }
    y = top + if row == 0 { 0 } else { row - hidden_rows }
    var x = 0
    for column, run in runs {
      if 0 < column < first_column { continue }

      // Part of a figure would read as another figure.
      if column > 0 and x + widths[column] > frame.columns {
        frame.put(frame.columns - 1, top, "›", Style { bold: true })
        break
      }

      is_selected =
        cursor is some((at_row, at_column)) and at_row + 1 == row and at_column == column
      frame.put(x, y, aligned(run.text, widths[column], column), Style {
        ..run.style,
        reverse: is_selected,
      })

      x += widths[column]
    }
  }

  if first_column > 1 { frame.put(name_width, top, "‹", Style { bold: true }) }
}

// Columns are roomy, so that they seldom shift as figures are typed, but nine innings have to fit
// in 80 columns.
fn column_widths(rows: [List<tui.Run>]) -> List<Int> {
  usual = if rows[0].size > 10 { 5 } else { 6 }
  List.filled_by(rows[0].size, column => {
    var width = usual
    for runs in rows { width = max(width, tui.display_width(runs[column].text) + 1) }
    if column == 0 { name_width } else { width }
  })
}

// Names go to the left, and figures to the right.
fn aligned(text: Str, width: Int, column: Size) -> Text {
  shown = tui.truncate(text.trim_end(), Size(width))
  if column == 0 { return shown + " ".repeat(width - tui.display_width(shown)) }
  " ".repeat(width - tui.display_width(text)) + text
}
