// Settling a figure on which the papers differ.
import ../saved
import ../sheet { Cursor }
import ./desk { Desk, boston_runs, boston_sixth, chicago_at_boston, chicago_runs, down, end, up }

test "n goes round the disputes and the suspects together" {
  var desk = chicago_at_boston(is_smudged: true)
  desk.type_keys("+")
  desk.give(chicago_runs, 6)
  for figure in ["(8)!", "(5)!", "6?"] {
    desk.type_keys("n")
    expect desk.selected() == figure
  }
}

test "a dispute is settled when its offer is accepted, stays so in the file, and can be restored" {
  var desk = chicago_at_boston(is_smudged: true)
  desk.type_keys("+")
  desk.give(boston_sixth, 3)
  expect desk.selected() == "3?" and desk.shows("x (5)")
  expect desk.shows("1 disputed") and not desk.shows("contradiction")
  expect desk.shows("A printed 8, B printed 3.") and desk.shows("the checks allow only 3")
  expect desk.open_corrections() == ["? → 3  Boston, runs in inning 6; from B"]
  desk.type_keys("\r")
  expect desk.selected() == "3✓" and not desk.shows("disputed")

  desk = Desk.new(saved.decode(saved.file_contents(desk.app.review)))
  expect desk.look_at(boston_sixth) == "8→3" and desk.shows("Paper A")
  desk.type_keys("r")
  expect desk.selected() == "8?"
  expect saved.encode(desk.app.review).contains(`{"origin":"disputed","readings":{"A":8,"B":3}}`)
}

test "a second paper can bear out a figure that was corrected, and dispute the other" {
  var desk = chicago_at_boston(is_smudged: true)
  desk.type_keys("c\r+")
  desk.give(boston_sixth, 8)
  expect desk.selected() == "8!"
  desk.give(boston_runs, 10)
  expect desk.selected() == "10?" and desk.look_at(boston_sixth) == "8"
  expect desk.look_at(Cursor { section: :home_batting, row: 9, column: 2 }) == "[10]"
  expect desk.open_corrections() == ["? → 10  Boston line score, runs; from B"]
}

test "a number in no paper can settle a dispute, and goes with a paper that's withdrawn" {
  var desk = chicago_at_boston(is_smudged: true)
  desk.type_keys("+")
  desk.give(boston_sixth, 6)
  expect desk.open_corrections() == ["? → 3  Boston, runs in inning 6; in no paper"]
  desk.type_keys("\r")
  expect desk.selected() == "6→3"
  desk.type_keys("p")
  expect desk.selected() == "8→3"
  desk.type_keys("pw")
  expect desk.app.review.game == chicago_at_boston(is_smudged: true).app.review.game
    and desk.shows("8! 0 0 x 5!")
  desk.type_keys("w")
  expect desk.shows("can't be withdrawn")
  desk.type_keys("u")
  expect desk.shows("Paper B") and desk.selected() == "6→3"
}

test "an offer names all of its papers, and withdrawing the one that differs ends the dispute" {
  var desk = chicago_at_boston()
  desk.type_keys("n+3+3+3")
  expect desk.open_corrections() == ["? → 3  Boston, runs in inning 6; from B, C and D"]
  desk.type_keys("\r")
  expect desk.message() == "Settled. Every paper's reading is kept, and r restores the dispute."
  desk.type_keys("pw")
  expect desk.message() == "Withdrew paper A. 1 correction was dropped. Press u to undo."
  expect desk.look_at(boston_sixth) == "3" and desk.shows("A printed 3, B printed 3, C printed 3.")
}

test "a dispute with one offer comes first, and a line is deleted from every paper" {
  var desk = chicago_at_boston(is_smudged: true)
  first_batter = Cursor { section: :visitors_batting, column: 1 }
  desk.go_to(first_batter)
  desk.type_keys("4{down}5+5{up}3 ")
  desk.give(boston_sixth, 3)
  expect desk.shows("2 disputed")
  for cursor in [first_batter, boston_sixth] {
    desk.type_keys("n")
    expect desk.app.cursor == cursor
  }

  expect desk.open_corrections() == [
    "? → 3  Boston, runs in inning 6; from B",
    "? → 4  Chicago batter 1, at-bats; from A",
    "? → 3  Chicago batter 1, at-bats; from B",
  ]

  desk.type_keys("\x1b")
  desk.go_to(first_batter)
  for key in ["d", "p"] {
    desk.type_keys(key)
    expect desk.selected() == "5" and desk.app.review.game.lineup(:visitors, :batter).size == 8
  }

  desk.type_keys("u")
  expect desk.selected() == "3?" and desk.shows("Paper B")
  desk.type_keys("p")
  expect desk.selected() == "4?"
}

test "offers come before suggestions, and a settled figure can fall under suspicion" {
  var desk = chicago_at_boston(is_smudged: true)
  desk.go_to(boston_sixth)
  desk.type_keys("+3c\r")
  desk.give(chicago_runs, 1)
  desk.type_keys("p")
  desk.give(boston_runs, 10)
  desk.type_keys("p")
  expect desk.look_at(boston_sixth) == "3✓!"
  lines = desk.open_corrections()
  expect lines[0].starts_with("? → 4  Chicago line score, runs; from A")
  expect lines[1].starts_with("2 → 7  Boston, runs in inning 1")

  // Any of Boston's nine figures could be five out, and only the sixth is in two papers.
  desk.type_keys(end)
  expect desk.shows("Correction 10 of 10")
    and desk.shows("3 → 8 Boston, runs in inning 6; as printed")
  desk.type_keys("\r")
  expect desk.selected() == "3→8" and desk.look_at(chicago_runs) == "1?"
}

test "it says so when no reading of a dispute fits" {
  var desk = chicago_at_boston(is_smudged: true)
  desk.type_keys("c\r")
  desk.go_to(chicago_runs)
  desk.type_keys("0+1c")
  expect desk.shows("No reading fits.") and desk.shows("the checks allow 2 or more")
}
