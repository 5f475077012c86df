// Finding a suspect, and accepting a suggestion for it.
import unicode
import ../saved
import ./desk { Desk, chicago_at_boston, down, end, home, left, right, up }

// The visitors' assists add up to 19, and their total says 14. The only 8 may be a 3.
fn desk_with_misprint() -> Desk {
  var desk = Desk.new()
  desk.type_keys("\t")
  for row, assists in [0, 7, 1, 8, 0, 2, 0, 0, 1] {
    desk.type_keys("Player {row + 1}\r    {assists}\r")
  }

  desk.type_keys("     14 ")
  desk
}

test "n goes round the suspect figures" {
  var desk = desk_with_misprint()
  for figure in ["7!", "8!", "14!", "7!"] {
    desk.type_keys("n")
    expect desk.selected() == figure
  }
}

test "a correction is only made when it's accepted, and the printed figure is kept" {
  var desk = desk_with_misprint()
  desk.type_keys("c")
  expect desk.shows("Correction 1 of 3")
  expect desk.shows("8 → 3 Player 4, assists; the digits look alike")
  desk.type_keys("{down}\x1b")
  expect desk.selected() == "7!" and desk.shows("1 contradiction")

  desk.type_keys("c{up}\r")
  expect desk.selected() == "8→3" and desk.shows("printed as 8, corrected to 3")
  expect not desk.shows("contradiction")
  desk.type_keys("r")
  expect desk.selected() == "8!" and desk.shows("1 contradiction")
}

test "r is offered after a correction, unless that went back to the printed figure" {
  var desk = desk_with_misprint()
  desk.type_keys("c\r")
  expect desk.selected() == "8→3" and desk.shows("r restores it")
  desk.type_keys("{down.repeat(6)}19c{home}\r")
  expect desk.selected() == "8" and not desk.shows("r restores it")
}

test "a figure that's corrected back is saved as printed" {
  var desk = chicago_at_boston()
  desk.type_keys("c\r{right.repeat(4)}10c{home}\r")
  expect desk.message() == "Corrected back to the printed figure."
  expect desk.shows("Boston 2 0 0 0 0 8 0 0 x 10 ")
  expect saved.encode(desk.app.review).contains(`{"origin":"printed","value":8}`)
}

test "it says so when there's nothing to suggest" {
  var desk = Desk.new()
  desk.type_keys(" c")
  expect desk.shows("nothing to correct")
  desk.type_keys("5 5{end}{left}{left}2\t{up}{up}\t{down.repeat(9)}  2 c")
  expect desk.shows("No single figure mends this")
}

// Corrects Boston's printed 8 in the sixth to 3, types over its runs, and reads down the list of
// corrections.
fn corrections_with_runs(runs: Int) -> List<Text> {
  var desk = chicago_at_boston(), lines = List<Text>()
  desk.type_keys("c\r")
  desk.type_keys("{right.repeat(4)}{runs}c{home}")
  for _ in 0..desk.app.review.suggestions.size {
    // The last column has the scroll bar.
    for line in desk.pane(80)[1..] { lines.push_unique(unicode.first_graphemes(line, 79).trim()) }
    desk.type_keys(down)
  }

  lines
}

test "digits look alike if they're like the printed figure, and not its correction" {
  lines = corrections_with_runs(7)
  expect lines.filter(line => line.contains("look alike")) == []
  expect lines.has("3 → 5  Boston, runs in inning 6")
  expect corrections_with_runs(11).has("3 → 9  Boston, runs in inning 6; the digits look alike")
}

test "a suggestion to go back to the printed figure says so, and comes first" {
  expect corrections_with_runs(10)[0] == "3 → 8  Boston, runs in inning 6; as printed"
}
