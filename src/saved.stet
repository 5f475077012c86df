// The saved game, which is JSON that gives each number's origin. Only what was printed, and the
// corrections, are read back. The rest is worked out again, so a deduction can't outlive its
// reasons.
import json { Json }
import ./game {
  Entry, Game, Innings, Number, Place, Role, Side, Stat, batting_stats, line_score_stats,
  summary_stats,
}
import ./review { Review }

type SavedFigure = printed(Printed) | corrected(Corrected) | deduced(Deduced) | blank(Blank)
data Printed { value: Number }
data Corrected { value: Number, printed: Number }
data Deduced { value: Int, forced_by: List<Text>, relies_on_correction: Bool }
data Blank { at_least: Int, at_most: Int?, relies_on_correction: Bool }

SavedFigure is Json { tag = :member("origin") }

// The keys are the names of Stat's cases, so renaming one of those changes the format.
type Figures = Map<Text, SavedFigure>

data SavedPlayer { name: Text, figures: Figures }
type Lineup = List<SavedPlayer> where not it.is_empty(), "needs at least one player"

data SavedTeam {
  name: Text,
  innings: List<SavedFigure>,
  line_score: Figures,
  batters: Lineup,
  totals: Figures,
  pitchers: Lineup,
  summary: Figures,
}

data SavedGame { title: Text, visitors: SavedTeam, home: SavedTeam }

SavedGame is Json { is_saved = true }

pub data NotAGame { reason: Text }

fn SavedFigure.of(review: Review, place: Place) -> SavedFigure {
  // Reading it back gives just what was entered, so a deduced figure never returns as printed.
  claim result.entry() == review.game.entries.get(place)
  claim match result {
    :deduced(deduced) => review.figure(place) == :deduced(deduced.value)
    :blank(blank) => review.figure(place) == :blank(blank.at_least, blank.at_most)
    :printed(_) | :corrected(_) => true
  }

  match review.figure(place) {
    :printed(value) => :printed(Printed { value })
    :corrected(printed, value) => :corrected(Corrected { value, printed })
    :deduced(value) => :deduced(Deduced {
      value,
      forced_by: review.reasons(place).map(check => check.title),
      relies_on_correction: review.relies_on_correction(place),
    })
    :blank(at_least, at_most) =>
      :blank(Blank { at_least, at_most, relies_on_correction: review.relies_on_correction(place) })
  }
}

fn SavedFigure.entry(self) -> Entry? {
  match self {
    :printed(figure) => Entry { printed: figure.value }
    :corrected(figure) => Entry { printed: figure.printed, correction: figure.value }
    :deduced(_) | :blank(_) => none
  }
}

pub fn encode(review: Review) -> Text {
  saved = SavedGame {
    title: review.game.title,
    visitors: saved_team(review, :visitors),
    home: saved_team(review, :home),
  }

  json.encode(saved)
}

fn saved_team(review: Review, side: Side) -> SavedTeam {
  game = review.game
  SavedTeam {
    name: game.team_name(side),
    innings: List.filled_by(
      game.innings_batted(side),
      inning => SavedFigure.of(review, :inning(side, inning)),
    ),
    line_score: saved_figures(review, line_score_stats, stat => :line_score(side, stat)),
    batters: saved_lineup(review, side, :batter),
    totals: saved_figures(review, batting_stats, stat => :total(side, stat)),
    pitchers: saved_lineup(review, side, :pitcher),
    summary: saved_figures(review, summary_stats, stat => :summary(side, stat)),
  }
}

fn saved_lineup(review: Review, side: Side, role: Role) -> List<SavedPlayer> {
  review.game.lineup(side, role).map(player => SavedPlayer {
    name: player.name,
    figures: saved_figures(review, role.stats(), stat => :player(player.id, stat)),
  })
}

fn saved_figures(review: Review, stats: [Stat], place_of: fn(Stat) -> Place) -> Figures {
  var figures = Figures()
  for stat in stats { figures[stat.name] = SavedFigure.of(review, place_of(stat)) }
  figures
}

pub fn decode(source: [u8]) -> Game {
  saved = json.decode_saved<SavedGame>(source) catch e { fail NotAGame { reason: "{e}" } }
  innings = Innings.of(saved.visitors.innings.size)
    else fail NotAGame { reason: "it has no innings" }
  skipped = innings - saved.home.innings.size
  if skipped is not 0 | 1 {
    fail NotAGame {
      reason: "the home team must bat in as many innings as the visitors, or one fewer",
    }
  }

  var game = Game.without_players(innings)
  game.title = saved.title
  game.set_home_skips_last_inning(skipped == 1)
  load_team(edit game, :visitors, saved.visitors)
  load_team(edit game, :home, saved.home)
  game
}

fn load_team(edit game: Game, side: Side, team: SavedTeam) {
  game.name_team(side, team.name)
  for inning, figure in team.innings { load_figure(edit game, :inning(side, inning), figure) }
  load_figures(edit game, team.line_score, line_score_stats, stat => :line_score(side, stat))
  load_lineup(edit game, side, :batter, team.batters)
  load_figures(edit game, team.totals, batting_stats, stat => :total(side, stat))
  load_lineup(edit game, side, :pitcher, team.pitchers)
  load_figures(edit game, team.summary, summary_stats, stat => :summary(side, stat))
}

fn load_lineup(edit game: Game, side: Side, role: Role, lineup: [SavedPlayer]) {
  for row, player in lineup {
    id = game.insert_player(side, role, row)
    game.name_player(id, player.name)
    load_figures(edit game, player.figures, role.stats(), stat => :player(id, stat))
  }
}

// A figure that has no place on the form is refused, since the next save would lose it.
fn load_figures(edit game: Game, figures: Figures, stats: [Stat], place_of: fn(Stat) -> Place) {
  for name, figure in figures {
    stat = stats.first_where(each => each.name == name) else fail NotAGame {
      reason: "it has a figure named {json.quote(name)} where the form has none",
    }

    load_figure(edit game, place_of(stat), figure)
  }
}

fn load_figure(edit game: Game, place: Place, figure: SavedFigure) {
  entry = figure.entry() else return
  game.enter(place, entry.printed)
  game.correct(place, entry.value())
}
