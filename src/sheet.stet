// The form as tables of cells, one below another, and how a cursor moves among them.
import ./game {
  Game, Place, PlayerId, Role, Side, Stat, batting_stats, line_score_stats, summary_stats,
}

pub type Section =
  | line_score
  | visitors_batting
  | home_batting
  | visitors_pitching
  | home_pitching
  | summary

pub table Section.players(self) -> (Side, Role)? {
  :visitors_batting       => (:visitors, :batter)
  :home_batting           => (:home, :batter)
  :visitors_pitching      => (:visitors, :pitcher)
  :home_pitching          => (:home, :pitcher)
  :line_score or :summary => none
}

// What a line begins with: a team's name, a player's name or "Totals".
pub type Label = team(Side) | player(PlayerId) | totals(Side)

pub type Cell = label(Label) | figure(Place) | x

// There's a heading for each column, the first of which says what the table is.
pub data Table { headings: List<Text>, rows: List<List<Cell>> }

pub fn Section.table_for(self, game: Game) -> Table {
  if @players() is some((side, role)) { return player_table(game, side, role) }
  if self == :line_score { line_score_table(game) } else { summary_table() }
}

fn headings(stats: [Stat]) -> List<Text> { stats.map(stat => "{stat.heading}") }

fn line_score_table(game: Game) -> Table {
  Table {
    headings: ["Line score"]
      + List.filled_by(game.innings, inning => "{inning + 1}")
      + headings(line_score_stats),
    rows: Side.all.map(side => {
      var cells: List<Cell> = [:label(:team(side))]
      for inning in 0..game.innings {
        cells.push(
          if inning < game.innings_batted(side) { :figure(:inning(side, inning)) } else { :x }
        )
      }

      cells + line_score_stats.map(stat => Cell.figure(:line_score(side, stat)))
    }),
  }
}

fn player_table(game: Game, side: Side, role: Role) -> Table {
  var rows = game.lineup(side, role).map(player => {
    [Cell.label(:player(player.id))]
      + role.stats().map(stat => Cell.figure(:player(player.id, stat)))
  })

  if role == :batter {
    rows.push(
      [Cell.label(:totals(side))] + batting_stats.map(stat => Cell.figure(:total(side, stat)))
    )
  }

  activity = if role == :batter { "batting" } else { "pitching" }
  Table { headings: ["{game.team_label(side)} {activity}"] + headings(role.stats()), rows }
}

fn summary_table() -> Table {
  Table {
    headings: ["Summary, at bat"] + headings(summary_stats),
    rows: Side.all.map(side => {
      [Cell.label(:team(side))] + summary_stats.map(stat => Cell.figure(:summary(side, stat)))
    }),
  }
}

pub data Cursor { section: Section = :line_score, row: Size = 0, column: Size = 0 }

pub type Move =
  | left
  | right
  | up
  | down
  | row_start
  | row_end
  | next_cell
  | next_row
  | next_table
  | previous_table

pub fn Cursor.cell(self, game: Game) -> Cell { @section.table_for(game).rows[@row][@column] }

// Lists the figures in the cursor's line.
pub fn Cursor.line(self, game: Game) -> List<Place> {
  claim every place: Place {
    result.has(place) == @section.table_for(game).rows[@row].has(:figure(place))
  }

  var places = List<Place>()
  for cell in @section.table_for(game).rows[@row] {
    if cell is :figure(place) { places.push(place) }
  }

  places
}

pub fn Cursor.is_before(self, other: Cursor) -> Bool {
  (Int(@section), @row, @column) < (Int(other.section), other.row, other.column)
}

// Brings the cursor back inside its table, which may be smaller than the one that it came from.
pub fn Cursor.kept_inside(self, game: Game) -> Cursor {
  table = @section.table_for(game)
  Cursor {
    ..self,
    row: min(@row, table.rows.size - 1),
    column: min(@column, table.headings.size - 1),
  }
}

// Moving on from the last table leads round to the first.
pub fn Cursor.moved(self, move: Move, game: Game) -> Cursor {
  table = @section.table_for(game)
  last_column = table.headings.size - 1
  wanted = match move {
    :left => Cursor { ..self, column: max(@column - 1, 0) }
    :right => Cursor { ..self, column: @column + 1 }
    :up if @row > 0 => Cursor { ..self, row: @row - 1 }
    :up => Cursor { ..self, section: @section.plus(-1), row: Size.largest() }
    :down if @row + 1 < table.rows.size => Cursor { ..self, row: @row + 1 }
    :down => Cursor { ..self, section: @section.plus(1), row: 0 }
    :row_start => Cursor { ..self, column: 0 }
    :row_end => Cursor { ..self, column: last_column }
    :next_cell => @moved(if @column < last_column { :right } else { :next_row }, game)
    :next_row => Cursor { ..@moved(:down, game), column: 0 }
    :next_table => Cursor { section: @section.plus(1) }
    :previous_table => Cursor { section: @section.plus(-1) }
  }

  wanted.kept_inside(game)
}

fn Section.plus(self, steps: Int) -> Section {
  Section.all[(Int(self) + steps).floor_mod(Section.all.size)]
}

// Lists every figure with its position, in reading order.
pub fn figure_cells(game: Game) -> List<(Cursor, Place)> {
  var found = List<(Cursor, Place)>()
  for section in Section.all {
    for row, cells in section.table_for(game).rows {
      for column, cell in cells {
        if cell is :figure(place) { found.push((Cursor { section, row, column }, place)) }
      }
    }
  }

  found
}
