import random
import ./ballpark {
  correct_at_random, home_batter, played_game, printed_at, scribbled, smudged, with_more_papers,
}
import ./checks { checks_for }
import ./details
import ./game { Game, Stat }
import ./readings { paper_a }
import ./review { Review }

fn suggestions_for(game: Game) -> List<Suggestion> { Review.of(game).suggestions }

fn changes(game: Game) -> List<(Place, Number)> {
  suggestions_for(game).map(suggestion => (suggestion.place, suggestion.value))
}

fn with_column(stat: Stat, figures: [Number], total: Number) -> Game {
  var game = Game.new()
  for row, figure in figures { game.enter(home_batter(game, row, stat), figure, paper_a) }
  game.enter(:total(:home, stat), total, paper_a)
  game
}

test "a game that was printed right has no contradictions" (seed: u64) {
  game = smudged(played_game(seed), seed, 0.3)
  expect find_contradictions(checks_for(game), game.known_values()).is_empty()
}

test "a total that disagrees with everything is the only suggestion" {
  var game = played_game(1)
  total = Place.total(:visitors, :runs)
  runs = printed_at(game, total)
  game.enter(total, runs + 1, paper_a)
  expect changes(game) == [(total, runs)]
}

test "digits that look alike come first, and no figure goes below 0" {
  game = with_column(:assists, [0, 7, 1, 8, 0, 2, 0, 0, 1], 14)
  expect changes(game) == [
    (home_batter(game, 3, :assists), 3),
    (home_batter(game, 1, :assists), 2),
    (Place.total(:home, :assists), 19),
  ]
}

test "a change that mends one check and breaks another isn't suggested" {
  var game = with_column(:hits, [1, 1, 0, 0, 0, 0, 0, 0, 0], 3)
  game.enter(:line_score(:home, :hits), 3, paper_a)
  for row in 0..9 {
    game.enter(home_batter(game, row, :at_bats), if row == 1 { 4 } else { 0 }, paper_a)
  }

  game.enter(home_batter(game, 0, :at_bats), 1, paper_a)
  expect changes(game) == [(home_batter(game, 1, :hits), 2)]
}

test "two misprints that are linked by blanks each get suggestions" {
  var game = Game.new()
  for row in 0..2 {
    game.enter(home_batter(game, row, :at_bats), 1, paper_a)
    game.enter(home_batter(game, row, :hits), 4, paper_a)
  }

  expect changes(game).size == 4
  expect suggestions_for(game).all(suggestion => suggestion.range.only_value() is none)
}

test "nothing is suggested if no single figure mends the checks" {
  var game = Game.new()
  game.enter(:inning(:home, 0), 5, paper_a)
  game.enter(:inning(:home, 1), 5, paper_a)
  game.enter(:line_score(:home, :runs), 2, paper_a)
  game.enter(:total(:home, :runs), 2, paper_a)
  expect find_contradictions(checks_for(game), game.known_values()).size == 1
  expect changes(game).is_empty()
}

test "a value that's too large to print isn't suggested" {
  game = with_column(:assists, [999, 999, 999], 0)
  expect changes(game).is_empty()
}

test "a lone misprint is among the suggestions, and any of them mends the game" (seed: u64) {
  played = played_game(seed)
  var rng = random.new(seed), game = smudged(played, seed, 0.4 * rng.float())
  place = rng.sample(game.places(), 1)[0]
  game.enter(place, rng.below(10), paper_a)
  checks = checks_for(game)
  if find_contradictions(checks, game.known_values()).is_empty() { return }

  suggestions = suggestions_for(game)
  found = suggestions.first_where(suggestion => suggestion.place == place) else panic("it's missed")
  truth = printed_at(played, place)
  expect found.range.low <= truth <= (found.range.high else truth)
  for suggestion in suggestions {
    var mended = copy game
    mended.correct(suggestion.place, suggestion.value)
    expect find_contradictions(checks, mended.known_values()).is_empty()
  }
}

// For each digit, those that it may be mistaken for.
const blurs: List<Text> = ["689", "47", "", "58", "1", "36", "058", "1", "0369", "08"]

// Lists every way to misread one digit of a figure.
fn misreadings(figure: Str) -> List<Text> {
  var found = List<Text>()
  for at in 0..figure.size {
    digit = figure[at].to_digit(10) else continue
    for other in blurs[digit].chars { found.push("{figure[..at]}{other}{figure[at + 1..]}") }
  }

  found
}

test "suggestions are described and ordered by what was printed, however it was corrected" (
  seed: u64,
) {
  // The checks see the same values in both games, but in one they're mostly corrections.
  uncorrected = scribbled(seed)
  var rng = random.new(seed), game = copy uncorrected
  for place, _ in uncorrected.entries {
    game.enter(place, rng.below(10), paper_a)
    game.correct(place, printed_at(uncorrected, place))
  }

  expect Set.of(changes(game)) == Set.of(changes(uncorrected))
  review = Review.of(game)
  var ranks = List<(Int, Bool, Bool, Bool, Int)>()
  for suggestion in review.suggestions {
    (place, value, printed) =
      (suggestion.place, suggestion.value, printed_at(game, suggestion.place))
    is_printed = value == printed
    is_alike = misreadings(place.format(printed)).has(place.format(value))
    text = details.suggestion_text(review, suggestion, 80)
    expect text.contains("as printed") == is_printed and text.contains("look alike") == is_alike

    has_range = suggestion.range.high != suggestion.range.low
    change = (value - printed_at(uncorrected, place)).abs()
    ranks.push((-suggestion.mends.size, has_range, not is_printed, not is_alike, change))
  }

  expect ranks.is_sorted()
}

test "with several papers, fewer readings come first, and likeness goes by any of them" (
  seed: u64,
) {
  var rng = random.new(seed), game = with_more_papers(scribbled(seed), seed)
  correct_at_random(edit game, edit rng, chance: 0.5, limit: 10)

  review = Review.of(game)
  var ranks = List<(Int, Int, Bool, Bool, Bool)>()
  for suggestion in review.suggestions {
    (place, value) = (suggestion.place, suggestion.value)
    printed = game.readings(place).values()
    is_printed = printed.has(value)
    is_alike = not is_printed
      and printed.flat_map(each => misreadings(place.format(each))).has(place.format(value))
    text = details.suggestion_text(review, suggestion, 80)
    expect text.contains("as printed") == is_printed and text.contains("look alike") == is_alike

    has_range = suggestion.range.high != suggestion.range.low
    ranks.push((-suggestion.mends.size, printed.size, has_range, not is_printed, not is_alike))
  }

  expect ranks.is_sorted()
}
