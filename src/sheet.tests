import ./ballpark { played_game }

fn after(moves: [Move]) -> Cursor {
  var cursor = Cursor {}
  for move in moves { cursor = cursor.moved(move, Game.new()) }
  cursor
}

test "each figure has one cell" (seed: u64) {
  game = played_game(seed)
  places = figure_cells(game).map(((_, place)) => place)
  expect places.size == game.places().size and Set.of(places) == Set.of(game.places())
}

test "moving from cell to cell visits the figures in reading order" {
  game = played_game(3)
  var cursor = Cursor {}.moved(:next_cell, game), visited = List<(Cursor, Place)>()
  while cursor != (Cursor {}) {
    if cursor.cell(game) is :figure(place) { visited.push((cursor, place)) }
    cursor = cursor.moved(:next_cell, game)
  }

  expect visited == figure_cells(game)
}

test "the cursor stops at the sides, and goes from table to table" {
  expect after([:left]) == Cursor {}
  expect after([:row_end, :right]) == Cursor { column: 12 }
  expect after([:row_end, :down, :down]) == Cursor { section: :visitors_batting, column: 9 }
  expect after([:next_table, :next_table, :up]) == Cursor { section: :visitors_batting, row: 9 }
  expect after([:right, :previous_table]) == Cursor { section: :summary }
}
