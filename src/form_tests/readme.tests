// What README.md shows a newcomer, and warns of.
import ../game { Side }
import ../sheet { Cursor }
import ./desk { Desk, boston_first, chicago_at_boston, on_empty_paper_b, totals_label, up }

test "the example runs as it's shown" {
  var desk = chicago_at_boston(is_smudged: true)
  expect desk.shows("Chicago 0 0 1 0 [2] 0 0 1 0 4 · ·")
  expect desk.shows("Boston 2 0 0 0 0 8! 0 0 x 5! · ·")
  for (keys, words) in [
    ("c", "8 → 3 Boston, runs in inning 6; the digits look alike"),
    ("\r", "Boston 2 0 0 0 0 8→3 0 0 x 5"),
    ("r+3n", "Boston (2) (0) (0) (0) (0) 3? (0) (0) x (5)"),
    ("c", "? → 3 Boston, runs in inning 6; from B"),
    ("\r", "(0) 3✓ (0)"),
    ("={up}", "Boston 2 0 0 0 0 3✓ 0 0 x 5"),
  ] {
    desk.type_keys(keys)
    expect desk.shows(words)
  }
}

test "a check that's part of a contradiction is marked so, even if its own sides agree" {
  var desk = Desk.new()
  desk.give(Cursor { column: 1 }, 5)
  desk.give(Cursor { section: :home_pitching, column: 3 }, 4)
  desk.give(Cursor { ..totals_label(9), column: 2 }, 4)
  expect desk.shows("✗ Visitors runs in the line score = total: 4 = 4")
}

test "a suggestion can need a disputed figure to be what no paper printed" {
  var desk = on_empty_paper_b(boston_first)
  desk.type_keys("3c\r")
  expect desk.open_corrections() == ["? → 0  Boston, runs in inning 1; in no paper"]
}

test "a second pitcher needs i, or he's typed over the next table's first line" {
  (key, side) = each(("i", Side.visitors), ("\r", Side.home))
  var desk = Desk.new()
  desk.type_keys("\t\t\tWood\r6{key}Hall\r")
  expect desk.app.review.game.lineup(side, :pitcher).last()?.name == "Hall"
}

test "a name that begins with a mark needs Enter first, and for a tenth batter i before that" {
  var desk = Desk.new()
  desk.type_keys("\t*Kelly\r\r\r*Doyle\r")
  desk.go_to(totals_label(9))
  desk.type_keys(" i\r*Smith\r")
  batters = desk.visiting_batters()
  expect batters[..2] == ["Kelly", "*Doyle"] and batters[9..] == ["*Smith"]
}
