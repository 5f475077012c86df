import random
import ./ballpark { played_game, smudged }
import ./checks { checks_for }
import ./evidence { is_solution, lower_limit, refutes, upper_limit }

// An example that reaches a limit, with an argument that nothing passes it, shows that it's exact.
fn expect_exact_limits(edit tableau: Tableau, checks: [Check], known: Values) {
  for blank in copy tableau.blanks {
    down = tableau.move_to_limit(blank, :down) else panic("nothing goes below 0")
    lowest = tableau.example(known)
    expect is_solution(lowest, checks, known)
    expect lower_limit(checks, known, down, blank) == lowest[blank]

    if tableau.move_to_limit(blank, :up) is some(up) {
      highest = tableau.example(known)
      expect is_solution(highest, checks, known)
      expect upper_limit(checks, known, up, blank) == highest[blank]
    } else {
      var huge = copy known
      huge[blank] = 1_000_000
      :solved(other) = solve(checks, huge) else panic("it was said to have no limit")
      expect is_solution(other.example(huge), checks, huge)
    }
  }
}

test "the limits of every blank are exact, however blurry the paper" {
  set_time_limit(120s)
  seed = u64(each(0..4))
  game = smudged(played_game(seed), seed, each(0.1, 0.4, 0.7, 1.0))
  checks = checks_for(game)
  :solved(found) = solve(checks, game.known_values()) else panic("the game was played")
  var tableau = found
  expect_exact_limits(edit tableau, checks, game.known_values())
}

test "any figures are either solved or refuted" (seed: u64, percent_blank: u8, misprints: u8) {
  game = smudged(played_game(seed), seed, F64(percent_blank % 100) / 100.0)
  checks = checks_for(game)
  var known = game.known_values(), rng = random.new(seed)
  for place in rng.sample(game.places(), misprints % 4) { known[place] = rng.below(10) }

  match solve(checks, known) {
    :solved(tableau) => expect is_solution(tableau.example(known), checks, known)
    :contradiction(argument) => expect refutes(checks, known, argument)
  }
}
