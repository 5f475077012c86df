import random
import ./ballpark { played_game, printed_at, scribbled, smudged, with_more_papers }
import ./game { Game }
import ./readings { max_papers, paper_a }

const first = Place.inning(:home, 0)
const line = Place.line_score(:home, :runs)
const total = Place.total(:home, :runs)

// A game in four papers, in which the home team scored only in the first inning. Each figure's
// readings are given from paper A on.
fn game_with(figures: [(Place, List<Number>)]) -> Game {
  var game = Game.new()
  for _ in 1..max_papers { game.add_paper() }
  for inning in 1..9 { game.enter(:inning(:home, inning), 0, paper_a) }
  for (place, readings) in figures {
    for paper, printed in readings { game.enter(place, printed, paper) }
  }

  game
}

fn offered(figures: [(Place, List<Number>)]) -> List<Number> {
  offers(Review.of(game_with(figures))).map(offer => offer.value)
}

test "the value in most papers comes first, and then the earliest letter" {
  expect offered([(first, [5, 2, 7, 7])]) == [7, 5, 2]
  expect offered([(first, [5, 2, 2, 5])]) == [5, 2]
}

test "disputes with one offer come first, and otherwise they're in the form's order" {
  batter = Place.player(Game.new().lineup(:visitors, :batter)[0].id, :assists)
  expect offered([
    (:summary(:visitors, :outs), [24, 27]),
    (:total(:visitors, :assists), [11, 12]),
    (batter, [3, 4]),
    (first, [1, 2]),
  ]) == [27, 1, 2, 3, 4, 11, 12]
}

test "a number that's in no paper is offered only if it's forced, and could be printed" {
  expect offered([(first, [8, 6]), (line, [3])]) == [3]
  expect offered([(:total(:home, :runs_batted_in), [8, 6]), (line, [3])]) == []
  expect offered([(first, [999]), (:inning(:home, 1), [1]), (line, [8, 6])]) == []
}

test "beside a suspect, no offer breaks a check, and none is made up on its strength" {
  expect offered([(first, [8, 3]), (line, [3]), (total, [8])]) == [3]
  expect offered([(first, [8, 6]), (line, [3]), (total, [8])]) == []
}

test "a dispute in a check that no value of it can mend has no offer" {
  expect offered([(first, [0, 1]), (:inning(:home, 1), [5]), (line, [3])]) == []
}

test "a contradiction elsewhere doesn't hold up an offer" {
  expect offered([(first, [8, 3]), (line, [3]), (:summary(:visitors, :outs), [20])]) == [3]
}

test "in a game that adds up, just the readings that keep it so are offered" (seed: u64) {
  played = played_game(seed)
  var rng = random.new(seed), game = smudged(played, seed, rng.float())
  game.add_paper()
  disputes = rng.sample(game.places(), 3)
  for place in disputes {
    right_paper = rng.below(2)
    game.enter(place, printed_at(played, place), right_paper)
    game.enter(place, printed_at(played, place) + rng.between(1, 3), 1 - right_paper)
  }

  var fitting = Set<Offer>()
  for place in disputes {
    for value in game.readings(place).values() {
      var settled = copy game
      settled.correct(place, value)
      if Review.of(settled).contradictions.is_empty() { fitting.add(Offer { place, value }) }
    }

    expect fitting.has(Offer { place, value: printed_at(played, place) })
  }

  found = offers(Review.of(game))
  expect Set.of(found) == fitting and found.size == fitting.size
}

test "among many misprints, every offer meets its figure's checks" (seed: u64) {
  review = Review.of(with_more_papers(scribbled(seed), seed))
  for offer in offers(review) {
    var settled = copy review.game
    settled.correct(offer.place, offer.value)
    own = review.checks.filter(check => check.involves(offer.place))
    example = narrow(own, settled.known_values(), []).example
    expect own.all(check => check.is_met_by(example))
  }
}
