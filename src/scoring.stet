// The list of checks in README.md, said again for the prover, a bullet at a time. checks.stet is
// proved to allow just the numbers that this does.
//
// It uses none of the helpers or lists of stats that build the checks, so that one slip can't
// change both. Keep it that way.
import ./checks { Values }
import ./game { Game, Place, Player, Role, Side, Stat }

pub spec fn adds_up(game: Game, values: Values) -> Bool {
  team_adds_up(game, values, :visitors, :home) and team_adds_up(game, values, :home, :visitors)
}

pub spec fn team_adds_up(game: Game, values: Values, team: Side, other: Side) -> Bool {
  line_score_adds_up(game, values, team)
    and batting_adds_up(game, values, team)
    and pitching_adds_up(game, values, team, other)
    and outs_add_up(game, values, team, other)
}

spec fn at(values: Values, place: Place) -> Int { values.get(place) else 0 }

spec fn runs_in(values: Values, team: Side, inning: Int) -> Int {
  if 0 <= inning <= Size.largest() { at(values, :inning(team, inning)) } else { 0 }
}

pub spec fn column_sum(game: Game, values: Values, team: Side, role: Role, stat: Stat) -> Int {
  game.players
    .filter(player => player.side == team and player.role == role)
    .sum(player => at(values, :player(player.id, stat)))
}

spec fn times_at_bat(game: Game, team: Side) -> Int {
  if team == :home and game.has_x { game.innings - 1 } else { game.innings }
}

pub spec fn line_score_adds_up(game: Game, values: Values, team: Side) -> Bool {
  by_inning = range_list(0, times_at_bat(game, team)).sum(inning => runs_in(values, team, inning))
  by_inning == at(values, :line_score(team, :runs))
    and at(values, :line_score(team, :runs)) == at(values, :total(team, :runs))
    and at(values, :line_score(team, :hits)) == at(values, :total(team, :hits))
    and at(values, :line_score(team, :errors)) == at(values, :total(team, :errors))
}

pub spec fn has_total(game: Game, values: Values, team: Side, stat: Stat) -> Bool {
  column_sum(game, values, team, :batter, stat) == at(values, :total(team, stat))
}

pub spec fn totals_add_up(game: Game, values: Values, team: Side) -> Bool {
  has_total(game, values, team, :at_bats)
    and has_total(game, values, team, :runs)
    and has_total(game, values, team, :hits)
    and has_total(game, values, team, :putouts)
    and has_total(game, values, team, :assists)
    and has_total(game, values, team, :errors)
    and has_total(game, values, team, :runs_batted_in)
    and has_total(game, values, team, :walks)
    and has_total(game, values, team, :strikeouts)
}

pub spec fn runs_batted_in_fit(values: Values, team: Side) -> Bool {
  at(values, :total(team, :runs_batted_in)) <= at(values, :total(team, :runs))
}

pub spec fn batting_adds_up(game: Game, values: Values, team: Side) -> Bool {
  totals_add_up(game, values, team)
    and runs_batted_in_fit(values, team)
    and every player in game.players {
      if player.side == team and player.role == :batter { hits_fit_at_bats(values, player) }
    }
}

pub spec fn hits_fit_at_bats(values: Values, batter: Player) -> Bool {
  at(values, :player(batter.id, :hits)) + at(values, :player(batter.id, :strikeouts))
    <= at(values, :player(batter.id, :at_bats))
}

spec fn allowed(game: Game, values: Values, team: Side, other: Side, stat: Stat) -> Bool {
  column_sum(game, values, team, :pitcher, stat) == at(values, :total(other, stat))
}

pub spec fn allowed_add_up(game: Game, values: Values, team: Side, other: Side) -> Bool {
  allowed(game, values, team, other, :hits)
    and allowed(game, values, team, other, :runs)
    and allowed(game, values, team, other, :walks)
    and allowed(game, values, team, other, :strikeouts)
}

pub spec fn pitching_adds_up(game: Game, values: Values, team: Side, other: Side) -> Bool {
  allowed_add_up(game, values, team, other) and every player in game.players {
    if player.side == team and player.role == :pitcher { earned_runs_fit(values, player) }
  }
}

pub spec fn earned_runs_fit(values: Values, pitcher: Player) -> Bool {
  at(values, :player(pitcher.id, :earned_runs)) <= at(values, :player(pitcher.id, :runs))
}

pub spec fn outs_fit_innings(game: Game, values: Values, team: Side) -> Bool {
  outs_not_made = 3 * times_at_bat(game, team) - at(values, :summary(team, :outs))
  bats_last = (team == :visitors) == game.has_x
  if bats_last { 0 <= outs_not_made <= 3 } else { outs_not_made == 0 }
}

pub spec fn outs_add_up(game: Game, values: Values, team: Side, other: Side) -> Bool {
  outs_fit_innings(game, values, team) and outs_agree(game, values, team, other)
}

pub spec fn outs_agree(game: Game, values: Values, team: Side, other: Side) -> Bool {
  outs = at(values, :summary(team, :outs))
  came_to_bat = at(values, :total(team, :at_bats))
    + at(values, :total(team, :walks))
    + at(values, :summary(team, :hit_by_pitch))
    + at(values, :summary(team, :sacrifices))
    + at(values, :summary(team, :interference))
  outs == column_sum(game, values, other, :pitcher, :outs_pitched)
    and outs == at(values, :total(other, :putouts)) + at(values, :summary(team, :uncredited_outs))
    and came_to_bat
      == at(values, :total(team, :runs)) + at(values, :summary(team, :left_on_base)) + outs
}
