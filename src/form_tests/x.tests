// The x, which stands in the home team's last inning if they didn't bat in it.
import ../game { Entry, Game }
import ../readings { Readings, paper_a }
import ./desk { Desk, boston_ninth, chicago_at_boston, down, left, on_empty_paper_b, right }

test "an x goes only in the home team's last inning, and a figure replaces it" {
  var desk = Desk.new()
  desk.type_keys(" x")
  expect desk.shows("An x can only stand") and not desk.app.review.game.has_x
  desk.type_keys("{down}{right.repeat(8)}x")
  expect desk.selected() == "x"
  desk.type_keys("2 {left}")
  expect desk.selected() == "2" and not desk.app.review.game.has_x
}

test "an x can be erased" {
  var desk = Desk.new()
  desk.type_keys("{down}{right.repeat(9)}x\x7f")
  expect desk.selected() == "·" and not desk.app.review.game.has_x
  expect desk.app.review.game.entries.is_empty()
}

test "with one paper, a figure or Delete takes the x away at once, with no message" {
  (keys, figure) = each(("0 ", "0"), ("\x1b[3~", "·"))
  var desk = chicago_at_boston()
  desk.go_to(boston_ninth)
  desk.type_keys(keys)
  expect desk.app.notice.is_empty() and desk.look_at(boston_ninth) == figure
}

test "an x is refused while another paper has a reading there" {
  var desk = chicago_at_boston(is_smudged: true)
  desk.go_to(boston_ninth)
  desk.type_keys("0+")
  expect desk.selected() == "(0)"
  desk.type_keys("x")
  expect desk.shows("The x was refused")
  desk.type_keys("p")
  expect desk.selected() == "0"
}

test "with several papers, a figure over the x is refused until the x is erased from them all" {
  var desk = on_empty_paper_b(boston_ninth)
  desk.type_keys(each("", "p") + "0 ")
  expect desk.app.review.game.has_x and desk.app.cursor == boston_ninth
  expect desk.shows("refused") and desk.shows("erase the x first.")
  for key in ["\x1b", "p", "p"] {
    desk.type_keys(key)
    expect desk.selected() == "x"
  }

  desk.type_keys(each("\x1b[3~", "\x7f"))
  expect desk.shows("The x went from every paper.")
  desk.type_keys("0 p")
  expect desk.look_at(boston_ninth) == "(0)"
}

test "= copies nothing after a figure over a shared x, and otherwise leaves the x alone" {
  var desk = on_empty_paper_b(boston_ninth)
  before = copy desk.app.review.game
  desk.type_keys("0=")
  expect desk.message()
    == "That was refused, as the papers share the x. Press Esc, and erase the x first."
  expect desk.selected() == "0_" and desk.app.review.game == before
  desk.type_keys("\x1b")
  desk.type_keys("=")
  expect desk.message() == "9 figures were copied." and desk.look_at(boston_ninth) == "x"
}

test "erasing a reading, or an x over it, drops its correction with a message" {
  var game = Game.new()
  game.enter(:inning(:home, 8), 8, paper_a)
  game.correct(:inning(:home, 8), 3)
  game.add_paper()
  var desk = Desk.new(game)
  desk.go_to(boston_ninth)
  desk.type_keys(each("\x7f", "x"))
  expect desk.shows("its correction was dropped") and desk.app.review.game.entries.is_empty()
}

test "the x moves with the last inning, and goes rather than cover a figure" {
  var desk = chicago_at_boston()
  desk.type_keys("i")
  expect desk.shows("Boston 2 0 0 0 0 8! 0 0 · x") and desk.shows("Chicago 0 0 1 0 2 0 0 1 0 [0] 4")
  desk.type_keys("d")
  expect desk.message() == "Removed inning 10. Press u to undo."
  expect desk.shows("Boston 2 0 0 0 0 8! 0 0 x 5!")
  desk.type_keys("d")
  expect desk.shows("7 8 R H E") and desk.shows("Boston 2 0 0 0 0 8! 0 0 5!")
  desk.type_keys("u")
  expect desk.shows("Boston 2 0 0 0 0 8! 0 0 x 5!") and desk.shows("Chicago 0 0 1 0 2 0 0 1 0 4")
}

test "an inning that wasn't batted holds no figure" {
  var game = Game.new()
  for inning in 6..9 { game.enter(:inning(:home, inning), 1, paper_a) }
  game.overwrite_with_x()
  expect game.innings_batted(:home) == 8 and game.entries.size == 2
  game.erase(:inning(:home, 7), paper_a)
  expect game.remove_inning() and game.innings_batted(:home) == 7
  expect game.entries.keys() == [:inning(:home, 6)]
}

test "an x goes with its inning, rather than move back over a figure" {
  var game = Game.new()
  game.enter(:inning(:home, 7), 8, paper_a)
  game.correct(:inning(:home, 7), 3)
  game.overwrite_with_x()
  expect game.remove_inning() and game.innings_batted(:home) == 8
  expect game.entries.get(:inning(:home, 7))
    == Entry { readings: Readings.only_in_a(8), correction: 3 }
}
