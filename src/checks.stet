// The arithmetic that every box score obeys.
//
// The checks link the figures as a network does, apart from totals that several of them share. That
// makes them totally unimodular, which simplex.stet relies on. A new check that closes a loop, such
// as one between each batter's runs and hits, could lose that. checks.tests would then say so.
import ./evidence { all_hold, holds, sum_of }
import ./game { Game, Place, Player, Role, Side, Stat, batting_stats, line_score_stats }
import ./phrase { Phrase }
import ./scoring

pub type Relation = equals | at_most

// Says that the figures on the `left`, plus `constant`, equal or don't exceed those on the `right`.
pub data Check {
  title: Phrase,
  left: List<Place>,
  constant: Int = 0,
  relation: Relation = :equals,
  right: List<Place>,
}

// A number for each place. One that's left out counts as 0.
pub type Values = Map<Place, Int>

pub fn Check.places(self) -> List<Place> { @left + @right }

pub fn Check.involves(self, place: Place) -> Bool { @left.has(place) or @right.has(place) }

pub fn value_at(values: Values, place: Place) -> Int { values.get(place) else 0 }

pub fn Check.is_met_by(self, values: Values) -> Bool {
  left = @left.sum(place => value_at(values, place)) + @constant
  right = @right.sum(place => value_at(values, place))
  match @relation {
    :equals => left == right
    :at_most => left <= right
  }
}

pub fn checks_for(game: Game) -> List<Check> {
  // These are the checks that README.md lists, and none is weaker or stronger than it says.
  claim every values: Values { all_hold(result, values) == scoring.adds_up(game, values) }

  team_checks(game, :visitors) + team_checks(game, :home)
}

fn team_checks(game: Game, side: Side) -> List<Check> {
  claim every values: Values {
    all_hold(result, values) == scoring.team_adds_up(game, values, side, side.opponent())
  }

  line_score_checks(game, side)
    + batting_checks(game, side)
    + pitching_checks(game, side)
    + out_checks(game, side)
}

fn column(game: Game, side: Side, role: Role, stat: Stat) -> List<Place> {
  claim every values: Values {
    sum_of(result, values) == scoring.column_sum(game, values, side, role, stat)
  }

  game.lineup(side, role).map(player => Place.player(player.id, stat))
}

fn line_score_checks(game: Game, side: Side) -> List<Check> {
  claim every values: Values {
    all_hold(result, values) == scoring.line_score_adds_up(game, values, side)
  }

  team = game.team_label(side)
  var checks = List<Check>()
  checks.push(Check {
    title: [:name(team), :words(" runs by inning = line score")],
    left: List.filled_by(game.innings_batted(side), inning => Place.inning(side, inning)),
    right: [:line_score(side, :runs)],
  })

  for stat in line_score_stats {
    checks.push(Check {
      title: [:name(team), :words(" {stat.noun} in the line score = total")],
      left: [:line_score(side, stat)],
      right: [:total(side, stat)],
    })
  }

  checks
}

fn batting_checks(game: Game, side: Side) -> List<Check> {
  claim every values: Values {
    all_hold(result, values) == scoring.batting_adds_up(game, values, side)
  }

  total_checks(game, side)
    + [runs_batted_in_check(game, side)]
    + game.lineup(side, :batter).map(batter => at_bats_check(game, batter))
}

fn total_checks(game: Game, side: Side) -> List<Check> {
  claim every values: Values {
    all_hold(result, values) == scoring.totals_add_up(game, values, side)
  }

  checks = batting_stats.map(stat => Check {
    title: [:name(game.team_label(side)), :words(" {stat.noun} by player = total")],
    left: column(game, side, :batter, stat),
    right: [:total(side, stat)],
  })

  prove every values: Values {
    every at in 0..checks.size {
      holds(checks[at], values) == scoring.has_total(game, values, side, batting_stats[at])
    }
  }

  checks
}

fn runs_batted_in_check(game: Game, side: Side) -> Check {
  claim every values: Values {
    holds(result, values) == scoring.runs_batted_in_fit(values, side)
  }

  Check {
    title: [:name(game.team_label(side)), :words(" runs batted in ≤ runs")],
    left: [:total(side, :runs_batted_in)],
    relation: :at_most,
    right: [:total(side, :runs)],
  }
}

fn at_bats_check(game: Game, batter: Player) -> Check {
  claim every values: Values {
    holds(result, values) == scoring.hits_fit_at_bats(values, batter)
  }

  Check {
    title: game.player_label(batter) + [:words(": hits + strikeouts ≤ at-bats")],
    left: [:player(batter.id, :hits), :player(batter.id, :strikeouts)],
    relation: :at_most,
    right: [:player(batter.id, :at_bats)],
  }
}

const stats_allowed: List<Stat> = [:hits, :runs, :walks, :strikeouts]

fn pitching_checks(game: Game, side: Side) -> List<Check> {
  claim every values: Values {
    all_hold(result, values) == scoring.pitching_adds_up(game, values, side, side.opponent())
  }

  team = game.team_label(side)
  opponent = game.team_label(side.opponent())
  checks = stats_allowed.map(stat => Check {
    title: [:name(team), :words(" {stat.noun} by pitcher = "), :name(opponent), :words(" total")],
    left: column(game, side, :pitcher, stat),
    right: [:total(side.opponent(), stat)],
  })

  prove every values: Values {
    all_hold(checks, values) == scoring.allowed_add_up(game, values, side, side.opponent())
  }

  checks + game.lineup(side, :pitcher).map(pitcher => earned_runs_check(game, pitcher))
}

fn earned_runs_check(game: Game, pitcher: Player) -> Check {
  claim every values: Values {
    holds(result, values) == scoring.earned_runs_fit(values, pitcher)
  }

  Check {
    title: game.player_label(pitcher) + [:words(": earned runs ≤ runs")],
    left: [:player(pitcher.id, :earned_runs)],
    relation: :at_most,
    right: [:player(pitcher.id, :runs)],
  }
}

// The checks on the outs that `side` made at bat.
fn out_checks(game: Game, side: Side) -> List<Check> {
  claim every values: Values {
    all_hold(result, values) == scoring.outs_add_up(game, values, side, side.opponent())
  }

  team = game.team_label(side)
  fielders = side.opponent()
  opponent = game.team_label(fielders)
  outs = Place.summary(side, :outs)
  var checks = List<Check>()
  checks.push(Check {
    title: [:name(opponent), :words(" outs pitched = "), :name(team), :words(" outs")],
    left: column(game, fielders, :pitcher, :outs_pitched),
    right: [outs],
  })

  checks.push(Check {
    title: [:name(opponent), :words(" putouts + NPO = "), :name(team), :words(" outs")],
    left: [:total(fielders, :putouts), :summary(side, :uncredited_outs)],
    right: [outs],
  })

  // This is the scorer's proof: everyone who came to bat scored, was left on base or was put out.
  checks.push(Check {
    title: [:name(team), :words(" AB + BB + HBP + SAC + INT = R + LOB + outs")],
    left: [
      :total(side, :at_bats),
      :total(side, :walks),
      :summary(side, :hit_by_pitch),
      :summary(side, :sacrifices),
      :summary(side, :interference),
    ],
    right: [:total(side, :runs), :summary(side, :left_on_base), outs],
  })

  prove every values: Values {
    all_hold(checks, values) == scoring.outs_agree(game, values, side, fielders)
  }

  outs_by_inning_checks(game, side) + checks
}

// The game's last half-inning may end early, by a winning run, rain or darkness. No other can.
fn outs_by_inning_checks(game: Game, side: Side) -> List<Check> {
  claim every values: Values {
    all_hold(result, values) == scoring.outs_fit_innings(game, values, side)
  }

  team = game.team_label(side)
  outs: List<Place> = [:summary(side, :outs)]
  all_outs = 3 * game.innings_batted(side)
  batted_last: Side = if game.has_x { :visitors } else { :home }
  if side != batted_last {
    return [
      Check {
        title: [:name(team), :words(" outs = 3 an inning")],
        left: outs,
        constant: -all_outs,
        right: [],
      },
    ]
  }

  [
    Check {
      title: [:name(team), :words(" outs ≤ 3 an inning")],
      left: outs,
      constant: -all_outs,
      relation: :at_most,
      right: [],
    },
    Check {
      title: [:words("3 in each inning but the last ≤ "), :name(team), :words(" outs")],
      left: [],
      constant: all_outs - 3,
      relation: :at_most,
      right: outs,
    },
  ]
}
