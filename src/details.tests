fn explanation(game: Game, place: Place) -> List<Text> {
  explain(Review.of(game), :figure(place)).map(line => line.text)
}

// Boston scored a run in each of the first seven innings, and nine in all.
fn boston_game() -> Game {
  var game = Game.new()
  game.name_team(:home, "Boston")
  for inning in 0..7 { game.enter(:inning(:home, inning), 1) }
  game.enter(:total(:home, :runs), 9)
  game
}

test "a blank shows its range, and the checks that narrow it" {
  expect explanation(boston_game(), :inning(:home, 8)) == [
    "Boston, runs in inning 9: blank, and could be 0 to 2",
    "· Boston runs by inning = line score:  7+? = 9",
    "✓ Boston runs in the line score = total:  9 = 9",
  ]
}

test "a deduced figure shows what forces it, and whether that was corrected" {
  var game = boston_game()
  game.enter(:inning(:home, 7), 3)
  game.correct(:inning(:home, 7), 0)
  expect explanation(game, :inning(:home, 8)) == [
    "Boston, runs in inning 9: deduced as 2 given a correction, because",
    "✓ Boston runs by inning = line score:  9 = 9",
    "✓ Boston runs in the line score = total:  9 = 9",
  ]
}

test "a suspect figure shows its correction, and then the checks that it breaks" {
  var game = boston_game()
  game.enter(:line_score(:home, :runs), 8)
  expect explanation(game, :line_score(:home, :runs)) == [
    "Boston line score, runs: printed as 8",
    "It may be a misprint for 9.",
    "✗ Boston runs in the line score = total:  8 = 9",
    "· Boston runs by inning = line score:  7+? = 8",
  ]
}
