import ./ballpark { played_game }

fn broken_by(game: Game, place: Place, change: Int) -> List<Text> {
  var values = game.known_values()
  values[place] += change
  checks_for(game).filter(check => not check.is_met_by(values)).map(check => check.title)
}

test "every game that's played meets every check" (seed: u64) {
  game = played_game(seed)
  values = game.known_values()
  for check in checks_for(game) { expect check.is_met_by(values) }
}

test "every figure is checked, and only figures on the form are" (seed: u64) {
  game = played_game(seed)
  expect Set.of(checks_for(game).flat_map(check => check.places())) == Set.of(game.places())
}

test "no figure can be too large unnoticed" {
  game = played_game(each(1, 2, 3))
  for place in game.places() { expect not broken_by(game, place, 100).is_empty() }
}

test "a team's runs are linked by player, by inning and by pitcher" {
  game = played_game(1)
  expect broken_by(game, :inning(:visitors, 0), 1) == ["Visitors runs by inning = line score"]
  expect broken_by(game, :total(:visitors, :runs), 1) == [
    "Visitors runs in the line score = total",
    "Visitors runs by player = total",
    "Visitors AB + BB + HBP + SAC + INT = R + LOB + outs",
    "Home runs by pitcher = Visitors total",
  ]
}

test "only the last half-inning may have fewer than three outs" {
  var game = Game.new()
  game.set_home_skips_last_inning(each(false, true))
  side = each(Side.all)
  allowed = range_of_outs(game, side)
  expect allowed == match (side, game.home_skips_last_inning) {
    (:visitors, false) => [27]
    (:home, true) => [24]
    else => [24, 25, 26, 27]
  }
}

fn range_of_outs(game: Game, side: Side) -> List<Int> {
  checks = outs_by_inning_checks(game, side)
  List.filled_by(40, outs => Int(outs)).filter(outs => {
    checks.all(check => check.is_met_by(Map.of_pairs([(Place.summary(side, :outs), outs)])))
  })
}
