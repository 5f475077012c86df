import ./ballpark { blank_form, played_game }
import ./phrase { in_full }

fn broken_by(game: Game, place: Place, change: Int) -> List<Text> {
  var values = game.known_values()
  values[place] += change
  checks_for(game).filter(check => not check.is_met_by(values)).map(check => in_full(check.title))
}

test "every game that's played meets every check" (seed: u64) {
  game = played_game(seed)
  values = game.known_values()
  for check in checks_for(game) { expect check.is_met_by(values) }
}

test "every figure is checked, and only figures on the form are" (seed: u64) {
  game = played_game(seed)
  expect Set.of(checks_for(game).flat_map(check => check.places())) == Set.of(game.places())
}

test "no figure can be too large unnoticed" {
  game = played_game(each(1, 2, 3))
  for place in game.places() { expect not broken_by(game, place, 100).is_empty() }
}

test "a team's runs are linked by player, by inning and by pitcher" {
  game = played_game(1)
  expect broken_by(game, :inning(:visitors, 0), 1) == ["Visitors runs by inning = line score"]
  expect broken_by(game, :total(:visitors, :runs), 1) == [
    "Visitors runs in the line score = total",
    "Visitors runs by player = total",
    "Visitors AB + BB + HBP + SAC + INT = R + LOB + outs",
    "Home runs by pitcher = Visitors total",
  ]
}

test "only the last half-inning may have fewer than three outs" {
  var game = Game.new()
  if each(false, true) { game.overwrite_with_x() }
  side = each(Side.all)
  allowed = range_of_outs(game, side)
  expect allowed == match (side, game.has_x) {
    (:visitors, false) => [27]
    (:home, true) => [24]
    else => [24, 25, 26, 27]
  }
}

fn range_of_outs(game: Game, side: Side) -> List<Int> {
  checks = outs_by_inning_checks(game, side)
  List.filled_by(40, outs => Int(outs)).filter(outs => {
    checks.all(check => check.is_met_by(Map.of_pairs([(Place.summary(side, :outs), outs)])))
  })
}

fn short_name(game: Game, place: Place) -> Text {
  match place {
    :player(id, stat) => "{game.player(id).name}.{stat.heading}"
    :total(side, stat) | :summary(side, stat) => "{game.team_name(side)}.{stat.heading}"
    :inning(side, inning) => "{game.team_name(side)}.{inning + 1}"
    :line_score(side, stat) => "{game.team_name(side)}.line.{stat.heading}"
  }
}

fn formula(game: Game, check: Check) -> Text {
  var left = check.left.map(place => short_name(game, place))
  var right = check.right.map(place => short_name(game, place))
  if check.constant > 0 { left.push("{check.constant}") }
  if check.constant < 0 { right.push("{-check.constant}") }
  "{left.join(" + ")} {if check.relation == :equals { "=" } else { "≤" }} {right.join(" + ")}"
}

// The proofs say nothing of the titles, which are the reasons that the screen and the file give.
test "each check is the one that its title says" {
  var game = Game.without_players(2)
  for (side, team, batters, pitchers) in [
    (Side.visitors, "Chi", ["Ab", "Bo"], ["Cy", "Di"]),
    (Side.home, "Bos", ["Ed", "Flo"], ["Gus", "Hal"]),
  ] {
    game.name_team(side, team)
    for row, name in batters {
      game.name_player(game.insert_player(side, :batter, row), name)
    }

    for row, name in pitchers {
      game.name_player(game.insert_player(side, :pitcher, row), name)
    }
  }

  listed = checks_for(game).map(check => "{in_full(check.title)}  |  {formula(game, check)}")
  expect listed.join("\n") == """
    Chi runs by inning = line score  |  Chi.1 + Chi.2 = Chi.line.R
    Chi runs in the line score = total  |  Chi.line.R = Chi.R
    Chi hits in the line score = total  |  Chi.line.H = Chi.H
    Chi errors in the line score = total  |  Chi.line.E = Chi.E
    Chi at-bats by player = total  |  Ab.AB + Bo.AB = Chi.AB
    Chi runs by player = total  |  Ab.R + Bo.R = Chi.R
    Chi hits by player = total  |  Ab.H + Bo.H = Chi.H
    Chi putouts by player = total  |  Ab.PO + Bo.PO = Chi.PO
    Chi assists by player = total  |  Ab.A + Bo.A = Chi.A
    Chi errors by player = total  |  Ab.E + Bo.E = Chi.E
    Chi runs batted in by player = total  |  Ab.RBI + Bo.RBI = Chi.RBI
    Chi walks by player = total  |  Ab.BB + Bo.BB = Chi.BB
    Chi strikeouts by player = total  |  Ab.SO + Bo.SO = Chi.SO
    Chi runs batted in ≤ runs  |  Chi.RBI ≤ Chi.R
    Ab: hits + strikeouts ≤ at-bats  |  Ab.H + Ab.SO ≤ Ab.AB
    Bo: hits + strikeouts ≤ at-bats  |  Bo.H + Bo.SO ≤ Bo.AB
    Chi hits by pitcher = Bos total  |  Cy.H + Di.H = Bos.H
    Chi runs by pitcher = Bos total  |  Cy.R + Di.R = Bos.R
    Chi walks by pitcher = Bos total  |  Cy.BB + Di.BB = Bos.BB
    Chi strikeouts by pitcher = Bos total  |  Cy.SO + Di.SO = Bos.SO
    Cy: earned runs ≤ runs  |  Cy.ER ≤ Cy.R
    Di: earned runs ≤ runs  |  Di.ER ≤ Di.R
    Chi outs = 3 an inning  |  Chi.Outs = 6
    Bos outs pitched = Chi outs  |  Gus.IP + Hal.IP = Chi.Outs
    Bos putouts + NPO = Chi outs  |  Bos.PO + Chi.NPO = Chi.Outs
    Chi AB + BB + HBP + SAC + INT = R + LOB + outs  |  Chi.AB + Chi.BB + Chi.HBP + Chi.SAC + Chi.INT = Chi.R + Chi.LOB + Chi.Outs
    Bos runs by inning = line score  |  Bos.1 + Bos.2 = Bos.line.R
    Bos runs in the line score = total  |  Bos.line.R = Bos.R
    Bos hits in the line score = total  |  Bos.line.H = Bos.H
    Bos errors in the line score = total  |  Bos.line.E = Bos.E
    Bos at-bats by player = total  |  Ed.AB + Flo.AB = Bos.AB
    Bos runs by player = total  |  Ed.R + Flo.R = Bos.R
    Bos hits by player = total  |  Ed.H + Flo.H = Bos.H
    Bos putouts by player = total  |  Ed.PO + Flo.PO = Bos.PO
    Bos assists by player = total  |  Ed.A + Flo.A = Bos.A
    Bos errors by player = total  |  Ed.E + Flo.E = Bos.E
    Bos runs batted in by player = total  |  Ed.RBI + Flo.RBI = Bos.RBI
    Bos walks by player = total  |  Ed.BB + Flo.BB = Bos.BB
    Bos strikeouts by player = total  |  Ed.SO + Flo.SO = Bos.SO
    Bos runs batted in ≤ runs  |  Bos.RBI ≤ Bos.R
    Ed: hits + strikeouts ≤ at-bats  |  Ed.H + Ed.SO ≤ Ed.AB
    Flo: hits + strikeouts ≤ at-bats  |  Flo.H + Flo.SO ≤ Flo.AB
    Bos hits by pitcher = Chi total  |  Gus.H + Hal.H = Chi.H
    Bos runs by pitcher = Chi total  |  Gus.R + Hal.R = Chi.R
    Bos walks by pitcher = Chi total  |  Gus.BB + Hal.BB = Chi.BB
    Bos strikeouts by pitcher = Chi total  |  Gus.SO + Hal.SO = Chi.SO
    Gus: earned runs ≤ runs  |  Gus.ER ≤ Gus.R
    Hal: earned runs ≤ runs  |  Hal.ER ≤ Hal.R
    Bos outs ≤ 3 an inning  |  Bos.Outs ≤ 6
    3 in each inning but the last ≤ Bos outs  |  3 ≤ Bos.Outs
    Chi outs pitched = Bos outs  |  Cy.IP + Di.IP = Bos.Outs
    Chi putouts + NPO = Bos outs  |  Chi.PO + Bos.NPO = Bos.Outs
    Bos AB + BB + HBP + SAC + INT = R + LOB + outs  |  Bos.AB + Bos.BB + Bos.HBP + Bos.SAC + Bos.INT = Bos.R + Bos.LOB + Bos.Outs
    """
}

// A check as a row of a matrix, with 1 for each figure on its left and -1 for each on its right.
type Weights = Map<Place, Int>

fn weights_of(check: Check) -> Weights {
  Map.of_pairs(check.left.map(place => (place, 1)) + check.right.map(place => (place, -1)))
}

// Drops each figure that's in just one check, and each check that has just one figure, until only
// loops are left. Neither step changes whether a matrix is totally unimodular.
fn loops_in(checks: [Check]) -> List<Weights> {
  var rows = checks.map(weights_of)
  loop {
    var uses = Map<Place, Int>()
    for row in rows {
      for place, _ in row { uses.increment(place) }
    }

    if uses.all((_, count) => count > 1) and rows.all(row => row.size > 1) { return rows }
    for edit row in rows { row.retain((place, _) => uses[place] > 1) }
    rows.retain(row => row.size > 1)
  }
}

// Returns whether the rows can be given signs so that no figure has the same weight in two of them.
// Each figure is then an arc from one check to another, and such a matrix is totally unimodular.
fn is_network(take rows: List<Weights>) -> Bool {
  var ends = Set<(Place, Int)>()
  while not rows.is_empty() {
    linked = rows.find_where(row => ends.any(((place, _)) => row.has(place)))
    row = rows.remove(linked else 0)
    sign = if row.any((place, weight) => ends.has((place, weight))) { -1 } else { 1 }
    for place, weight in row {
      if ends.has((place, sign * weight)) { return false }
      ends.add((place, sign * weight))
    }
  }

  true
}

// This is enough to show it, though some totally unimodular matrices would fail.
fn is_unimodular(checks: [Check]) -> Bool {
  checks.all(check => weights_of(check).size == check.places().size)
    and is_network(loops_in(checks))
}

// The solver's panics rest on this. It doesn't depend on which figures are blank or what the others
// say, since a part of such a matrix is one too.
test "the checks are totally unimodular, on a form of any shape" {
  form = blank_form(each(1, 2, 9), each(1, 2, 3, 12), each(1, 2, 4), each(false, true))
  expect is_unimodular(checks_for(form))
}

test "checks that could call for half a run aren't taken for totally unimodular" {
  (a, b, c) = (Place.inning(:home, 0), Place.inning(:home, 1), Place.inning(:home, 2))
  sums: List<List<Place>> = each([[a, a]], [[a, b], [b, c], [c, a]])
  expect not is_unimodular(sums.map(left => Check { title: [], left, constant: -1, right: [] }))
}
