// The terms and lemmas that show that a saved game reads back.
part of saved

// The games have the same names, and the same in every cell of the form, both as printed and as
// corrected. Their players' ids may differ.
spec fn is_same_game(game: Game, other: Game) -> Bool {
  game.has_heading_of(other)
    and has_same_team(game, other, :visitors)
    and has_same_team(game, other, :home)
}

spec fn has_same_team(game: Game, other: Game, side: Side) -> Bool {
  (every inning in 0..game.innings_batted(side) { agrees_at(game, other, :inning(side, inning)) })
    and (every stat in line_score_stats { agrees_at(game, other, :line_score(side, stat)) })
    and (every stat in batting_stats { agrees_at(game, other, :total(side, stat)) })
    and (every stat in summary_stats { agrees_at(game, other, :summary(side, stat)) })
    and has_same_lineup(game, other, side, :batter)
    and has_same_lineup(game, other, side, :pitcher)
}

spec fn agrees_at(game: Game, other: Game, place: Place) -> Bool {
  game.entries.get(place) == other.entries.get(place)
}

spec fn has_same_lineup(game: Game, other: Game, side: Side, role: Role) -> Bool {
  ours = game.lineup_of(side, role)
  theirs = other.lineup_of(side, role)
  ours.size == theirs.size and every row in 0..ours.size {
    ours[row].name == theirs[row].name and every stat in role.stats() {
      game.entries.get(:player(ours[row].id, stat))
        == other.entries.get(:player(theirs[row].id, stat))
    }
  }
}

// What the saved figure stands for is just what was entered at this place.
spec fn stands_for(figure: SavedFigure?, game: Game, place: Place) -> Bool {
  game.entries.get(place) == if figure is some(saved) { saved.entry() } else { none }
}

spec fn is_row_of(figures: Figures, game: Game, row: Row, stats: [Stat]) -> Bool {
  every stat in stats { stands_for(figures.get(stat.name), game, row.place(stat)) }
}

spec fn row_fits(figures: Figures, stats: [Stat], papers: Size) -> Bool {
  every name, figure in figures {
    figure.fits(papers) and any stat in stats { stat.name == name }
  }
}

spec fn innings_fit(innings: [SavedFigure], papers: Size) -> Bool {
  every figure in innings { figure.fits(papers) }
}

spec fn is_lineup_of(lineup: [SavedPlayer], game: Game, players: [Player], role: Role) -> Bool {
  lineup.size == players.size and every at in 0..lineup.size {
    lineup[at].name == players[at].name
      and is_row_of(lineup[at].figures, game, :player(players[at].id), role.stats())
  }
}

spec fn is_innings_of(innings: [SavedFigure], game: Game, side: Side) -> Bool {
  every inning, figure in innings { stands_for(figure, game, :inning(side, inning)) }
}

spec fn SavedTeam.has_team_figures_of(self, game: Game, side: Side) -> Bool {
  is_innings_of(@innings, game, side)
    and is_row_of(@line_score, game, :line_score(side), line_score_stats)
    and is_row_of(@totals, game, :total(side), batting_stats)
    and is_row_of(@summary, game, :summary(side), summary_stats)
}

spec fn SavedTeam.records(self, game: Game, side: Side) -> Bool {
  @name == game.team_name(side)
    and @innings.size == game.innings_batted(side)
    and @has_team_figures_of(game, side)
    and is_lineup_of(@batters, game, game.lineup_of(side, :batter), :batter)
    and is_lineup_of(@pitchers, game, game.lineup_of(side, :pitcher), :pitcher)
}

// Every name and every figure of the game is in its own place.
spec fn SavedGame.records(self, game: Game) -> Bool {
  @titles() == game.titles and @visitors.records(game, :visitors) and @home.records(game, :home)
}

spec fn SavedTeam.fits_form(self, papers: Size) -> Bool {
  innings_fit(@innings, papers)
    and row_fits(@line_score, line_score_stats, papers)
    and row_fits(@totals, batting_stats, papers)
    and row_fits(@summary, summary_stats, papers)
    and (every player in @batters { row_fits(player.figures, Role.batter.stats(), papers) })
    and (every player in @pitchers { row_fits(player.figures, Role.pitcher.stats(), papers) })
}

spec fn SavedGame.fits_form(self) -> Bool {
  innings = @visitors.innings.size
  innings >= 1
    and innings - 1 <= @home.innings.size <= innings
    and @titles() is some(titles)
    and @visitors.fits_form(titles.size)
    and @home.fits_form(titles.size)
}

// The team whose figure this is, unless it's a player's.
spec fn team_at(place: Place) -> Side? {
  match place {
    :line_score(side, _) | :total(side, _) | :summary(side, _) | :inning(side, _) => side
    :player(_, _) => none
  }
}

spec fn has_team_figures(game: Game, earlier: Game, side: Side) -> Bool {
  every place: Place {
    team_at(place) != side or game.entries.get(place) == earlier.entries.get(place)
  }
}

spec fn has_lineup_of(game: Game, earlier: Game, side: Side, role: Role) -> Bool {
  game.lineup_of(side, role) == earlier.lineup_of(side, role) and every place: Place {
    if place is :player(id, _) and earlier.has_player(id) {
      game.entries.get(place) == earlier.entries.get(place)
    }
  }
}

spec fn has_team_of(game: Game, earlier: Game, side: Side) -> Bool {
  game.team_name(side) == earlier.team_name(side)
    and game.innings_batted(side) == earlier.innings_batted(side)
    and has_team_figures(game, earlier, side)
    and has_lineup_of(game, earlier, side, :batter)
    and has_lineup_of(game, earlier, side, :pitcher)
}

proof fn lineup_is_kept(lineup: [SavedPlayer], earlier: Game, game: Game, side: Side, role: Role) {
  require is_lineup_of(lineup, earlier, earlier.lineup_of(side, role), role)
  require has_lineup_of(game, earlier, side, role)
  claim is_lineup_of(lineup, game, game.lineup_of(side, role), role)
}

proof fn team_figures_are_kept(team: SavedTeam, earlier: Game, game: Game, side: Side) {
  require team.has_team_figures_of(earlier, side) and has_team_figures(game, earlier, side)
  claim team.has_team_figures_of(game, side)
}

proof fn team_is_kept(team: SavedTeam, earlier: Game, game: Game, side: Side) {
  require team.records(earlier, side) and has_team_of(game, earlier, side)
  claim team.records(game, side)

  team_figures_are_kept(team, earlier, game, side)
  lineup_is_kept(team.batters, earlier, game, side, :batter)

  // The same goes for the pitchers.
  lineup_is_kept(team.pitchers, earlier, game, side, :pitcher)
}

// Nothing has changed, but that this table has new lines.
spec fn only_adds_to(game: Game, earlier: Game, side: Side, role: Role) -> Bool {
  game.has_heading_of(earlier)
    and (every player in earlier.players { game.has_player(player.id) })
    and (every other: Side {
      every kind: Role {
        (other == side and kind == role)
          or game.lineup_of(other, kind) == earlier.lineup_of(other, kind)
      }
    })
    and every place: Place {
      (place is :player(id, _) and not earlier.has_player(id))
        or game.entries.get(place) == earlier.entries.get(place)
    }
}

spec fn row_at(place: Place) -> Row? {
  match place {
    :line_score(side, _) => :line_score(side)
    :total(side, _) => :total(side)
    :summary(side, _) => :summary(side)
    :player(id, _) => :player(id)
    :inning(_, _) => none
  }
}

proof fn copies_agree(saved: SavedGame, one: Game, other: Game) {
  require saved.records(one) and saved.records(other)
  claim is_same_game(one, other)

  teams_agree(saved.visitors, one, other, :visitors)

  // The same goes for the home team.
  teams_agree(saved.home, one, other, :home)
}

proof fn teams_agree(team: SavedTeam, one: Game, other: Game, side: Side) {
  require team.records(one, side) and team.records(other, side)
  claim has_same_team(one, other, side)

  lineups_agree(team.batters, one, other, side, :batter)
  lineups_agree(team.pitchers, one, other, side, :pitcher)
}

proof fn lineups_agree(lineup: [SavedPlayer], one: Game, other: Game, side: Side, role: Role) {
  require is_lineup_of(lineup, one, one.lineup_of(side, role), role)
  require is_lineup_of(lineup, other, other.lineup_of(side, role), role)
  claim has_same_lineup(one, other, side, role)
}

proof fn equal_team_records(team: SavedTeam, equal: SavedTeam, game: Game, side: Side) {
  require team == equal and team.records(game, side)
  claim equal.records(game, side)

  equal_lineup_records(team.batters, equal.batters, game, game.lineup_of(side, :batter), :batter)
  equal_lineup_records(
    team.pitchers,
    equal.pitchers,
    game,
    game.lineup_of(side, :pitcher),
    :pitcher,
  )
}

proof fn equal_lineup_records(
  lineup: [SavedPlayer],
  equal: [SavedPlayer],
  game: Game,
  players: [Player],
  role: Role,
) {
  require lineup == equal and is_lineup_of(lineup, game, players, role)
  claim is_lineup_of(equal, game, players, role)
}
