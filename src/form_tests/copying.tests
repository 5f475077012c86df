// Copying a line from the other papers, with =.
import ../game { Entry }
import ../readings { Readings }
import ../saved
import ../sheet { Cursor }
import ./desk {
  boston_first, boston_sixth, chicago_at_bats, chicago_at_boston, chicago_fifth, chicago_third,
  home, on_empty_paper_b,
}

test "= copies the whole line and goes to the next, and one u takes it back" {
  var desk = on_empty_paper_b(chicago_third)
  desk.type_keys("=")
  expect desk.shows("Chicago 0 0 1 0 2 0 0 1 0 4 · ·") and desk.shows("10 figures were copied.")
  expect desk.app.cursor == boston_first and desk.selected() == "(2)"
  desk.type_keys("u")
  expect desk.shows("Chicago (0) (0) (1) (0) (2) (0) (0) (1) (0) (4)") and desk.shows("Paper B")
}

test "= works on a name, and copies suspects, and the file has both papers' readings" {
  var desk = on_empty_paper_b(Cursor {})
  desk.type_keys("==")
  expect desk.shows("9 figures were copied.") and desk.app.cursor == chicago_at_bats(0)
  desk.go_to(boston_first)
  expect desk.shows("Chicago 0 0 1") and desk.shows("Boston 2 0 0 0 0 8! 0 0 x 5!")
  expect saved.encode(desk.app.review).contains(`"readings":{"A":8,"B":8}`)
}

test "a figure that differs is typed before =, and is kept, and undone separately" {
  var desk = on_empty_paper_b(boston_sixth)
  desk.type_keys("3=")
  expect desk.shows("8 figures were copied.") and desk.shows("1 disputed")
  desk.go_to(boston_first)
  expect desk.shows("Boston 2 0 0 0 0 3? 0 0 x 5 ")
  desk.type_keys("u")
  expect desk.selected() == "3?" and desk.shows("x (5)")
  desk.type_keys("u")
  expect desk.selected() == "(8)!"
}

test "= goes down a table, and one that copies nothing leaves nothing to undo" {
  var desk = chicago_at_boston()
  desk.type_keys("\t 4 1 2\r 5 0 1+")
  desk.go_to(chicago_at_bats(0))
  for message in ["3 figures were copied.", "3 figures were copied.", "none was copied."] {
    desk.type_keys("=")
    expect desk.shows(message)
  }

  expect desk.app.cursor == chicago_at_bats(3)
  desk.type_keys("u")
  expect desk.shows("batter (5) (0) (1)") and desk.shows("batter 4 1 2")
}

test "a copied reading is the paper's own, whatever becomes of the one that it came from" {
  var desk = on_empty_paper_b(chicago_third)
  desk.type_keys("=p")
  desk.give(chicago_third, 7)
  expect desk.selected() == "7?"
  desk.type_keys("p")
  expect desk.selected() == "1?"
  desk.type_keys("pw")
  expect desk.shows("Chicago 0 0 1 0 2 0 0 1 0 4") and desk.app.review.game.entries.size == 10
}

test "= is refused with one paper or after a refused figure, and is text in a title or a name" {
  var desk = chicago_at_boston()
  figures = copy desk.app.review.game.entries
  desk.type_keys("=")
  expect desk.shows("The copy was refused") and desk.app.place() == :line_score(:home, :hits)
  desk.type_keys("+")
  desk.go_to(boston_sixth)
  desk.type_keys("2/3=")
  expect desk.shows("2/3 isn't") and desk.shows("Boston (2)") and desk.app.cursor == boston_sixth
  desk.type_keys("\x1b")
  desk.type_keys("tGlobe=Post\r{home}N=Y\r")
  game = desk.app.review.game
  expect game.titles[1] == "Globe=Post" and game.team_name(:home) == "N=Y"
  expect game.entries == figures
}

test "= doesn't make a deduced figure a printed one" {
  var desk = chicago_at_boston(is_smudged: true)
  desk.go_to(chicago_fifth)
  desk.type_keys("+=")
  expect desk.shows("Chicago 0 0 1 0 [2] 0 0 1 0 4") and desk.shows("9 figures were copied.")
}

test "= leaves a corrected figure alone, with its correction, and says so" {
  var desk = chicago_at_boston()
  desk.type_keys("c\r+=")
  expect desk.app.notice == "8 figures were copied. 1 corrected figure was left."
  desk.go_to(boston_first)
  expect desk.shows("Boston 2 0 0 0 0 →3 0 0 x 5 ") and not desk.shows("contradiction")
  expect saved.decode(saved.file_contents(desk.app.review)).entries[:inning(:home, 5)]
    == Entry { readings: Readings.only_in_a(8), correction: 3 }
  desk.type_keys("p")
  expect desk.look_at(boston_sixth) == "8→3"

  desk.type_keys("p=")
  expect desk.shows("None was copied. 1 corrected figure was left.")
  desk.type_keys("u")
  expect desk.shows("Boston (2) (0) (0) (0) (0) →3 (0) (0) x (5)")
}

test "= leaves a dispute alone, settled or not" {
  (keys, figure, note) = each(("", "?", ""), ("c\r", "→3", " 1 corrected figure was left."))
  var desk = on_empty_paper_b(boston_sixth)
  desk.type_keys("3{keys}+=")
  expect desk.shows("8 figures were copied.") and desk.app.notice.ends_with("copied.{note}")
  expect desk.look_at(boston_sixth) == figure
}
