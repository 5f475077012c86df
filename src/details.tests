import ./ballpark { blank_form }
import ./game { Number, Side }
import ./narrowing { Contradiction, Range }
import ./readings { paper_a }

fn explanation(game: Game, place: Place) -> List<Text> {
  explain(Review.of(game), :figure(place), 80).map(line => line.text)
}

// Boston scored a run in each of the first seven innings, and nine in all.
fn boston_game() -> Game {
  var game = Game.new()
  game.name_team(:home, "Boston")
  for inning in 0..7 { game.enter(:inning(:home, inning), 1, paper_a) }
  game.enter(:total(:home, :runs), 9, paper_a)
  game
}

test "a blank shows its range, and the checks that narrow it" {
  expect explanation(boston_game(), :inning(:home, 8)) == [
    "Boston, runs in inning 9: blank, and could be 0 to 2",
    "· Boston runs by inning = line score:  7+? = 9",
    "✓ Boston runs in the line score = total:  9 = 9",
  ]
}

test "a deduced figure shows what forces it, and whether that was corrected" {
  var game = boston_game()
  game.enter(:inning(:home, 7), 3, paper_a)
  game.correct(:inning(:home, 7), 0)
  expect explanation(game, :inning(:home, 8)) == [
    "Boston, runs in inning 9: deduced as 2 given a correction, because",
    "✓ Boston runs by inning = line score:  9 = 9",
    "✓ Boston runs in the line score = total:  9 = 9",
  ]
}

test "a suspect figure shows its correction, and then the checks that it breaks" {
  var game = boston_game()
  game.enter(:line_score(:home, :runs), 8, paper_a)
  expect explanation(game, :line_score(:home, :runs)) == [
    "Boston line score, runs: printed as 8",
    "It may be a misprint for 9.",
    "✗ Boston runs in the line score = total:  8 = 9",
    "· Boston runs by inning = line score:  7+? = 8",
  ]
}

test "the longest name gives way first, and an unnamed player keeps his number" {
  var game = boston_game()
  game.name_team(:visitors, "Philadelphia Athletics of the American Association")
  pitcher = game.lineup(:visitors, :pitcher)[0]
  expect explanation(game, :player(pitcher.id, :runs)) == [
    "Philadelphia Athletics of the American A… pitcher 1, runs: deduced as 9, because",
    "✓ Philadelphia Athletics of the American… runs by pitcher = Boston total:  9 = 9",
  ]
}

test "a line that's too long for any name is reworded, and keeps its range and its correction" {
  var game = boston_game()
  game.enter(:summary(:home, :left_on_base), 3, paper_a)
  game.correct(:summary(:home, :left_on_base), 8)
  game.enter(:total(:home, :at_bats), 30, paper_a)
  expect explanation(game, :summary(:home, :sacrifices))[0]
    == "Boston, sacrifice hits and flies: blank, and could be 0 to 14 given a correction"
  expect explanation(game, :summary(:home, :interference))[0]
    == "Bost…, batters given first for interference: could be 0 to 14 given a correction"

  game.correct(:summary(:home, :left_on_base), 999)
  expect explanation(game, :summary(:home, :interference))[0]
    == "Boston, INT: could be 0 to 1005 given a correction"
}

test "the longest correction of any figure fits beside the scroll bar, at 80 columns" {
  var game = blank_form(33, 10, 10, false)
  for side in Side.all { game.name_team(side, "W".repeat(100)) }
  for place in game.places() { game.enter(place, 904, paper_a) }
  review = Review.of(game)
  for place in game.places() {
    // Contradictions have no check in common, so a figure can mend one for each of its checks.
    mends = review.checks
      .filter(check => check.involves(place))
      .map(check => Contradiction { checks: [check] })
    value = Number(if place.is_in_thirds() { 913 } else { 984 })
    range = Range { low: value, high: 2999, reasons: [] }
    text = suggestion_text(review, Suggestion { place, value, range, mends, example: Map() }, 79)
    expect tui.truncate(text, 79) == text and text.ends_with("the digits look alike")
  }
}

test "a dispute shows every paper's reading, and what the checks allow" {
  var game = boston_game()
  (eighth, ninth) = (Place.inning(:home, 7), Place.inning(:home, 8))
  for _ in 0..2 { game.add_paper() }
  game.enter(ninth, 8, paper_a)
  game.enter(ninth, 2, 2)
  expect explanation(game, ninth) == [
    "Boston, runs in inning 9: disputed, and the checks allow 0 to 2",
    "A printed 8, B lacks it, C printed 2.",
    "· Boston runs by inning = line score:  7+? = 9",
    "✓ Boston runs in the line score = total:  9 = 9",
  ]

  game.enter(eighth, 0, 1)
  expect explanation(game, ninth)[0].ends_with("disputed, and the checks allow only 2")
  expect explanation(game, eighth)[1] == "A lacks it, B printed 0, C lacks it."

  game.erase(eighth, 1)
  game.correct(ninth, 2)
  expect explanation(game, eighth)[0].ends_with("deduced as 0 given a correction, because")
  expect explanation(game, ninth)[..2] == [
    "Boston, runs in inning 9: the papers differ, settled as 2",
    "A printed 8, B lacks it, C printed 2.",
  ]
}
