import random
import ./ballpark { blank_form, played_game, printed_at, scribbled, smudged, with_more_papers }
import ./phrase { in_full }
import ./readings { paper_a }

const eighth = Place.inning(:visitors, 7)
const line = Place.line_score(:visitors, :runs)

// The visitors scored one run in each inning, and the eighth can't be read.
fn with_smudged_inning(runs: Number) -> Game {
  var game = Game.new()
  for inning in 0..9 { game.enter(:inning(:visitors, inning), 1, paper_a) }
  game.erase(eighth, paper_a)
  game.enter(line, runs, paper_a)
  game
}

test "a figure is printed, deduced or blank, and a deduction has its reasons" {
  review = Review.of(with_smudged_inning(9))
  expect review.figure(line) == :printed(9)
  expect review.figure(eighth) == :deduced(1)
  expect review.figure(:total(:visitors, :runs_batted_in)) == :blank(0, 9)
  expect review.figure(:total(:home, :runs)) == :blank(0, none)
  expect review.reasons(eighth).map(check => in_full(check.title))
    == ["Visitors runs by inning = line score"]
}

test "a blank waits while a figure that it needs is in doubt, and is filled once that's corrected" {
  var game = with_smudged_inning(14)
  game.enter(:total(:visitors, :runs), 9, paper_a)
  game.enter(:total(:visitors, :hits), 7, paper_a)
  doubtful = Review.of(game)
  expect doubtful.suspects == Set.of([line, Place.total(:visitors, :runs)])
  expect doubtful.figure(eighth) == :blank(0, none)
  expect doubtful.figure(:line_score(:visitors, :hits)) == :deduced(7)

  game.correct(line, 9)
  mended = Review.of(game)
  expect mended.figure(line) == :corrected(14, 9) and mended.figure(eighth) == :deduced(1)
  expect mended.relies_on_correction(eighth)
  expect not mended.relies_on_correction(:line_score(:visitors, :hits))
}

test "any one figure that a sum holds is recovered" {
  played = played_game(7)
  place = each(played.places())
  var game = copy played
  game.erase(place, paper_a)
  truth = printed_at(played, place)
  if place is :player(_, :earned_runs) {
    expect allows(Review.of(game).figure(place), truth)
  } else {
    expect Review.of(game).figure(place) == :deduced(truth)
  }
}

fn allows(figure: Figure, truth: Int) -> Bool {
  match figure {
    :deduced(value) => value == truth
    :blank(low, high) | :disputed(low, high) => low <= truth <= (high else truth)
    :printed(_) | :corrected(_, _) => true
  }
}

test "neither smudges nor a misprint that shows make the form rule out what happened" (seed: u64) {
  played = played_game(seed)
  var rng = random.new(seed), game = smudged(played, seed, 0.5 * rng.float())
  var review = Review.of(game)
  for place in played.places() {
    expect allows(review.figure(place), printed_at(played, place))
  }

  game.enter(rng.sample(game.places(), 1)[0], rng.below(10), paper_a)
  review = Review.of(game)
  if review.contradictions.is_empty() { return }
  for place in played.places() {
    expect allows(review.figure(place), printed_at(played, place))
  }
}

test "however many misprints there are, each contradiction has a suspect" (seed: u64) {
  var rng = random.new(seed), game = smudged(played_game(seed), seed, rng.float())
  for place in rng.sample(game.places(), Size(rng.below(25))) {
    game.enter(place, rng.below(30), paper_a)
  }

  review = Review.of(game)
  expect review.suspects.is_empty() == review.contradictions.is_empty()
  for contradiction in review.contradictions {
    expect review.suspects.any(place => contradiction.involves(place))
  }
}

test "a form that's all blank has no contradiction, whatever its shape" {
  form = blank_form(each(1, 2, 9, 33), each(1, 2, 9), each(1, 4), each(false, true))
  expect Review.of(form).contradictions.is_empty()
}

test "any suggestions can be accepted in any order, however many misprints there are" (seed: u64) {
  var rng = random.new(seed), game = scribbled(seed)
  for _ in 0..12 {
    review = Review.of(game)
    expect review.suspects.is_empty() == review.contradictions.is_empty()
    chosen = rng.choice(review.suggestions) else return
    game.correct(chosen.place, chosen.value)
  }
}

test "a figure that only agreed with a suspect is set aside too" {
  var game = Game.new()
  outs = Place.summary(:visitors, :outs)
  pitched = Place.player(game.lineup(:home, :pitcher)[0].id, :outs_pitched)
  game.enter(outs, 24, paper_a)
  game.enter(pitched, 24, paper_a)
  review = Review.of(game)
  expect review.contradictions.size == 1 and not review.contradictions[0].involves(pitched)
  expect review.suspects == Set.of([outs, pitched])
}

// `narrow` is proved to succeed just when some numbers meet the checks, so it can be the judge.
fn can_be_met(checks: [Check], known: Values) -> Bool {
  _ = narrow(checks, known, []) catch _ { return false }
  true
}

fn can_be(checks: [Check], take known: Values, place: Place, value: Int) -> Bool {
  known[place] = value
  can_be_met(checks, known)
}

test "both ends of a range are possible, so every blank that's forced is filled" (seed: u64) {
  review = Review.of(scribbled(seed))
  var rng = random.new(seed)
  for place in rng.sample(review.game.places(), 25) {
    :blank(low, high) = review.figure(place) else continue
    expect high != low and can_be(review.checks, review.trusted, place, low)
    expect can_be(review.checks, review.trusted, place, high else low + 1000)
  }
}

test "a misprint elsewhere doesn't let 28 putouts be suggested for 27 outs" {
  var game = Game.new()
  total = Place.total(:home, :putouts)
  batters = game.lineup(:home, :batter)
  for row, putouts in [2, 1, 9, 3, 2, 1, 2, 8, 0] {
    game.enter(:player(batters[row].id, :putouts), putouts, paper_a)
  }

  game.enter(total, 27, paper_a)
  game.enter(:player(game.lineup(:home, :pitcher)[0].id, :outs_pitched), 24, paper_a)
  review = Review.of(game)
  expect review.contradictions.size == 2
  expect review.figure(:summary(:visitors, :outs)) == :deduced(27)
  expect not review.suggestions.any(each => each.place == total) and not review.suspects.has(total)

  // Each of the eight fielders who has a putout may have one too many, and the pitcher went nine.
  expect review.suggestions.size == 9
}

// What the form shows of each blank in these checks, as more checks.
fn shown_limits(review: Review, checks: [Check]) -> List<Check> {
  var limits = List<Check>()
  for place in Set.of(checks.flat_map(check => check.places())) {
    (low, high) = match review.figure(place) {
      :deduced(value) => (value, some(value))
      :blank(least, most) | :disputed(least, most) => (least, most)
      :printed(_) | :corrected(_, _) => continue
    }

    limits.push(Check { title: [], left: [], constant: low, relation: :at_most, right: [place] })
    if high is some(most) {
      limits.push(Check {
        title: [],
        left: [place],
        constant: -most,
        relation: :at_most,
        right: [],
      })
    }
  }

  limits
}

test "every suggestion meets its checks with the figures that are shown" (seed: u64) {
  review = Review.of(scribbled(seed))
  for suggestion in review.suggestions {
    own = review.checks.filter(check => check.involves(suggestion.place))
    checks = own + shown_limits(review, own)
    expect can_be(checks, review.game.known_values(), suggestion.place, suggestion.value)
  }
}

test "among many misprints, the nearest mend is suggested, unless another explains more" (
  seed: u64,
) {
  var rng = random.new(seed)
  review = Review.of(scribbled(seed))
  known = review.game.known_values()
  found = rng.choice(review.contradictions) else return
  place = rng.sample(found.figures(known), 1)[0]
  (its_own, others) = (
    review.contradictions.filter(each => each.involves(place)),
    review.contradictions.filter(each => not each.involves(place)),
  )
  var checks = review.checks.filter(check => others.all(other => not other.checks.has(check)))
  var ranges = Ranges()
  if each(false, true) {
    ranges = copy review.ranges
    checks += shown_limits(review, review.checks.filter(check => check.involves(place)))
  }

  figures = figures_in(review.contradictions, known)
  suggestions =
    suggest(figures, ranges, review.checks, known, review.contradictions, review.game.entries)
  if suggestions.first_where(each => each.place == place) is some(suggestion) {
    nearer = suggestion.value + (known[place] - suggestion.value).sign()
    expect can_be(checks, known, place, suggestion.value)
      and not can_be(checks, known, place, nearer)
  } else if List.filled_by(12, value => can_be(checks, known, place, value)).has(true) {
    expect suggestions.any(other => {
      other.mends.size > its_own.size and its_own.all(mended => mended.involves(other.place))
    })
  }
}

test "no suggestion is withheld if they all keep to the ranges that they leave" (seed: u64) {
  review = Review.of(scribbled(seed))
  (checks, known, found) = (review.checks, review.game.known_values(), review.contradictions)
  figures = figures_in(found, known)
  proposed = suggest(figures, Ranges(), checks, known, found, review.game.entries)
  var suspects = blamed(known, found, proposed)
  ranges = narrow_without(edit suspects, checks, known, review.ranges.keys()).1.ranges
  places = figures.filter(place => proposed.any(each => each.place == place))
  fitted = suggest(places, ranges, checks, known, found, review.game.entries)
  if fitted.size == proposed.size { expect review.suggestions == fitted }
}

test "a batter with more hits than at-bats doesn't hide a misprint in the strikeouts" {
  var game = Game.new()
  batters = game.lineup(:home, :batter)
  game.enter(:player(batters[0].id, :at_bats), 2, paper_a)
  game.enter(:player(batters[0].id, :hits), 3, paper_a)
  for batter in batters[1..] { game.enter(:player(batter.id, :strikeouts), 0, paper_a) }
  total = Place.total(:home, :strikeouts)
  game.enter(total, 3, paper_a)
  game.enter(:player(game.lineup(:visitors, :pitcher)[0].id, :strikeouts), 0, paper_a)

  // The total is as likely to be wrong as the pitcher's figure, so nothing is filled from it.
  review = Review.of(game)
  expect review.figure(:player(batters[0].id, :strikeouts)) is :blank(0, _)
  expect review.suggestions.any(each => each.place == total and each.value == 0)
}

test "a dispute is never filled, and isn't a contradiction" {
  var game = with_smudged_inning(9)
  game.add_paper()
  game.enter(eighth, 7, paper_a)
  game.enter(eighth, each(1, 4), 1)
  review = Review.of(game)
  expect review.figure(eighth) == :disputed(1, 1) and review.contradictions.is_empty()
}

test "the checks make of a dispute just what they make of a blank" (seed: u64) {
  first = each(scribbled(seed), smudged(played_game(seed), seed, 0.2))
  game = with_more_papers(first, seed)

  // One paper, which has only the figures that are agreed.
  var merged = copy first, disputes = Set<Place>()
  for place, entry in game.entries {
    if Set.of(entry.readings.values()).keys() is [agreed] {
      merged.enter(place, agreed, paper_a)
    } else {
      merged.erase(place, paper_a)
      disputes.add(place)
    }
  }

  (review, plain) = (Review.of(game), Review.of(merged))
  expect review.contradictions == plain.contradictions and review.suspects == plain.suspects
  for place in game.places() {
    expect review.figure(place) == match plain.figure(place) {
      :deduced(value) if disputes.has(place) => :disputed(value, value)
      :blank(low, high) if disputes.has(place) => :disputed(low, high)
      else => plain.figure(place)
    }
  }
}
