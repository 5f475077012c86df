// Adding, turning to and withdrawing papers.
import ../game { Game }
import ../readings { paper_a }
import ./desk { Desk, boston_runs, boston_sixth, chicago_at_boston, chicago_fifth, chicago_runs }

test "a paper that's added shows the others' figures in parentheses, until it has its own" {
  var desk = chicago_at_boston(is_smudged: true)
  expect not desk.shows("Paper A")
  desk.type_keys("+")
  expect desk.shows("Paper B") and desk.look_at(chicago_runs) == "(4)"
  expect desk.look_at(chicago_fifth) == "[2]" and desk.look_at(boston_sixth) == "(8)!"
  desk.give(boston_sixth, 8)
  expect desk.selected() == "8!"
  expect desk.open_corrections()
    == ["5 → 10  Boston line score, runs", "8 → 3  Boston, runs in inning 6; the digits look alike"]

  desk.type_keys("\x1b")
  desk.give(chicago_fifth, 2)
  expect desk.selected() == "2"
  desk.type_keys("p")
  expect desk.selected() == "(2)" and desk.shows("Paper A")
}

test "two papers don't outvote a third, and there's no fifth paper" {
  var desk = chicago_at_boston(is_smudged: true)
  desk.go_to(boston_sixth)
  desk.type_keys("+8+3p")
  expect desk.selected() == "8?" and desk.shows("1 disputed") and not desk.shows("contradiction")
  expect desk.open_corrections() == ["? → 3  Boston, runs in inning 6; from C"]
  desk.type_keys("\x1b")
  desk.go_to(boston_runs)
  desk.type_keys("\x7f")
  expect desk.selected() == "2+"
  expect desk.open_corrections()
    == ["? → 8  Boston, runs in inning 6; from A and B", "? → 3  Boston, runs in inning 6; from C"]

  desk.type_keys("\x1b")
  desk.type_keys("+")
  expect desk.look_at(boston_sixth) == "?" and desk.shows("Paper D")
  desk.type_keys("+")
  expect desk.shows("Another paper was refused") and desk.shows("Paper D")
}

test "each paper has its own title, and undo shows the paper where a change was made" {
  var desk = chicago_at_boston(is_smudged: true)
  desk.type_keys("tTribune\r+tGlobe\r7p")
  expect desk.shows("Tribune Paper A") and desk.selected() == "(7)"
  desk.type_keys("u")
  expect desk.shows("Globe Paper B") and desk.selected() == "·"
  desk.type_keys("uu")
  expect desk.app.review.game.titles == ["Tribune"] and not desk.shows("Paper")
}

test "a new reading drops a correction with a message, whichever key enters it" {
  var desk = chicago_at_boston(is_smudged: true)
  desk.type_keys("c\r+\x7f")
  expect desk.selected() == "→3" and not desk.shows("dropped")
  desk.type_keys("8{each(" ", "\r", "p", "+", "r", "i", "c")}")
  expect desk.shows("its correction was dropped")
  expect desk.app.review.game.correction(:inning(:home, 5)) is none
}

test "withdrawing the first paper leaves the second's readings, and all that they shared" {
  var desk = chicago_at_boston(is_smudged: true)
  desk.go_to(boston_sixth)
  desk.type_keys("+3tGlobe\rptTribune\rw")
  expect desk.shows("Withdrew paper A. Press u") and desk.shows("Globe") and not desk.shows("Paper")
  expect desk.app.review.game.titles == ["Globe"] and desk.app.review.game.entries.size == 1
  expect desk.shows("Chicago · ·") and desk.shows("Boston · · · · · 3 · · x 3+")
}

test "withdrawing a paper drops the corrections of just the figures that it printed" {
  var game = Game.new()
  game.add_paper()
  game.enter(:inning(:visitors, 0), 8, 1)
  for inning in 0..2 {
    game.enter(:inning(:visitors, inning), 8, paper_a)
    game.correct(:inning(:visitors, inning), 3)
  }

  var desk = Desk.new(game)
  desk.type_keys(" pw")
  expect desk.shows("Visitors 8 8→3") and desk.shows("Withdrew paper B. 1 correction was dropped.")
  desk.type_keys("w")
  expect desk.shows("The only paper can't be withdrawn.")
  desk.type_keys("u")
  expect desk.shows("Paper B") and desk.shows("Visitors 8→3 →3")
}
