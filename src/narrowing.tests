import random
import ./ballpark { home_batter, played_game }
import ./checks { checks_for }
import ./game { Game }
import ./readings { paper_a }

fn limits(game: Game, blank: Place) -> (Int, Int?) {
  range = narrow(checks_for(game), game.known_values(), [blank]).ranges[blank]
  (range.low, range.high)
}

test "two blanks share what's left of a total, and one is forced" {
  var game = Game.new()
  for inning in 0..7 { game.enter(:inning(:home, inning), 1, paper_a) }
  expect limits(game, :total(:home, :runs)) == (7, none)
  game.enter(:player(game.lineup(:visitors, :pitcher)[0].id, :runs), 9, paper_a)
  expect limits(game, :inning(:home, 8)) == (0, 2)
  game.enter(:inning(:home, 7), 0, paper_a)
  expect limits(game, :inning(:home, 8)) == (2, 2)
}

test "a blank can be forced by several checks, though no one of them forces it" {
  var game = Game.new()
  game.enter(:total(:home, :at_bats), 30, paper_a)
  game.enter(:total(:home, :hits), 6, paper_a)
  for row in 2..9 { game.enter(home_batter(game, row, :hits), 0, paper_a) }
  for row in 3..9 { game.enter(home_batter(game, row, :at_bats), 4, paper_a) }

  // The first two batters made six hits, which takes all six of the at-bats that are left.
  expect limits(game, home_batter(game, 0, :at_bats)) == (0, 6)
  expect limits(game, home_batter(game, 2, :at_bats)) == (0, 0)
}

test "a blank that would have to be negative is a contradiction" {
  var game = Game.new()
  game.enter(:inning(:home, 0), 3, paper_a)
  game.enter(:total(:home, :runs), 2, paper_a)
  expect limits(game, :inning(:home, 1)) fails Contradiction { .. }
}

// Tries every number up to `most` in each blank, and adds each way that works to `found`.
fn try_all(checks: [Check], edit values: Values, blanks: [Place], edit found: List<Values>) {
  [blank, ..] = blanks else return found.push(values)
  ready = checks.filter(check => {
    check.involves(blank) and not blanks[1..].any(later => check.involves(later))
  })

  for value in 0..=most {
    values[blank] = value
    if ready.all(check => check.is_met_by(values)) {
      try_all(checks, edit values, blanks[1..], edit found)
    }
  }
}

const most = 90

test "the ranges are those found by trying every number" (seed: u64) {
  game = played_game(seed)
  checks = checks_for(game)

  // Blanks only get in each other's way if they share a check.
  var rng = random.new(seed), known = game.known_values(), blanks = rng.sample(game.places(), 1)
  for _ in 0..2 {
    linked = checks.filter(check => blanks.any(blank => check.involves(blank)))
    blanks.push_unique(rng.sample(linked.flat_map(check => check.places()), 1)[0])
  }

  for blank in blanks { _ = known.swap_remove(blank) }
  var values = copy known, found = List<Values>()
  try_all(checks, edit values, blanks, edit found)
  for blank, range in narrow(checks, known, blanks).ranges {
    expect found.map(way => way[blank]).min() == range.low
    highest = found.max_by(way => way[blank]) else panic("the game that was played is one way")
    if range.high is some(high) {
      expect highest[blank] == high
    } else {
      // Only the end of the search stopped it, or stopped a blank that grows with it.
      expect highest[blank] > range.low
      expect found.any(
        way => way[blank] == highest[blank] and blanks.any(other => way[other] == most)
      )
    }
  }
}
