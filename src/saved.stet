// The saved game, which is JSON that gives each number's origin. Only what was printed, and the
// corrections, are read back. The rest is worked out again, so a deduction can't outlive its
// reasons.
part proofs/saved

import json { Json }
import ./game {
  Entry, Game, Innings, Number, Place, Player, PlayerId, Role, Side, Stat, batting_stats,
  line_score_stats, summary_stats,
}
import ./phrase { in_full }
import ./readings { Readings, paper_a }
import ./review { Review }

// Something for each paper that has it, under that paper's letter. A game with just one paper is
// saved without any of these.
data Lettered<T> { a: T?, b: T?, c: T?, d: T? }

Lettered<T: Json> is Json {
  a as "A"
  b as "B"
  c as "C"
  d as "D"
}

type SavedFigure =
  | printed(Printed)
  | corrected(Corrected)
  | deduced(Deduced)
  | blank(Blank)
  | disputed(Disputed)

data Printed { value: Number, readings: Lettered<Number>? }

// `printed` is left out if the papers differ.
data Corrected { value: Number, printed: Number?, readings: Lettered<Number>? }
data Disputed { readings: Lettered<Number> }
data Deduced { value: Int, forced_by: List<Text>, relies_on_correction: Bool }
data Blank { at_least: Int, at_most: Int?, relies_on_correction: Bool }

SavedFigure is Json { tag = :member("origin") }

// The keys are the names of Stat's cases, so renaming one of those changes the format.
type Figures = Map<Text, SavedFigure>

data SavedPlayer { name: Text, figures: Figures }
type Lineup = List<SavedPlayer> where not it.is_empty(), "needs at least one player"

data SavedTeam {
  name: Text,
  innings: List<SavedFigure>,
  line_score: Figures,
  batters: Lineup,
  totals: Figures,
  pitchers: Lineup,
  summary: Figures,
}

data SavedGame { title: Text?, papers: Lettered<Text>?, visitors: SavedTeam, home: SavedTeam }

SavedGame is Json { is_saved = true }

pub data NotAGame { reason: Text }

fn SavedFigure.of(review: Review, place: Place) -> SavedFigure {
  // Reading it back gives just what was entered, so a deduced figure never returns as printed.
  claim result.entry() == review.game.entries.get(place)
  claim match result {
    :deduced(deduced) => review.figure(place) == :deduced(deduced.value)
    :blank(blank) => review.figure(place) == :blank(blank.at_least, blank.at_most)
    :disputed(_) => review.game.is_disputed(place)
    :printed(_) | :corrected(_) => not review.game.is_disputed(place)
  }

  claim result.fits(review.game.paper_count())

  [a, b, c, d] = review.game.readings(place).by_paper
  lettered = Lettered<Number> { a, b, c, d }
  readings = if review.game.paper_count() > 1 { lettered } else { none }
  match review.figure(place) {
    :printed(value) => :printed(Printed { value, readings })
    :corrected(printed, value) => :corrected(Corrected { value, printed, readings })
    :disputed(_, _) => :disputed(Disputed { readings: lettered })
    :deduced(value) => :deduced(Deduced {
      value,
      forced_by: review.reasons(place).map(check => in_full(check.title)),
      relies_on_correction: review.relies_on_correction(place),
    })
    :blank(at_least, at_most) =>
      :blank(Blank { at_least, at_most, relies_on_correction: review.relies_on_correction(place) })
  }
}

fn SavedFigure.readings(self) -> Readings {
  match self {
    :printed(figure) => readings_from(figure.readings, figure.value)
    :corrected(figure) => readings_from(figure.readings, figure.printed)
    :disputed(figure) => readings_from(figure.readings, none)
    :deduced(_) | :blank(_) => Readings {}
  }
}

// With no letters, what was printed is the only paper's.
fn readings_from(lettered: Lettered<Number>?, printed: Number?) -> Readings {
  papers = lettered else return Readings.only_in_a(printed)
  Readings { by_paper: [papers.a, papers.b, papers.c, papers.d] }
}

// Each reading is from one of the game's papers, and together they bear out the figure's origin.
fn SavedFigure.fits(self, papers: Size) -> Bool {
  readings = @readings()
  readings.are_within(papers) and match self {
    :printed(figure) =>
      readings.agreed() == figure.value and (papers == 1 or figure.readings is not none)
    :corrected(figure) => not readings.is_empty()
      and readings.agreed() == figure.printed
      and (papers == 1 or figure.readings is not none)
    :disputed(_) => not readings.is_empty() and readings.agreed() is none
    :deduced(_) | :blank(_) => true
  }
}

fn SavedFigure.entry(self) -> Entry? {
  readings = @readings()
  if readings.is_empty() { return none }
  if self is :corrected(figure) and figure.value != readings.agreed() {
    Entry { readings, correction: figure.value }
  } else {
    Entry { readings }
  }
}

// Returns none unless there's one title, or else the papers are lettered from A with no gap.
fn SavedGame.titles(self) -> List<Text>? {
  papers = @papers else return [try @title]
  if @title is not none { return none }
  match (papers.a, papers.b, papers.c, papers.d) {
    (some(a), some(b), none, none) => [a, b]
    (some(a), some(b), some(c), none) => [a, b, c]
    (some(a), some(b), some(c), some(d)) => [a, b, c, d]
    else => none
  }
}

// A row of figures on the form, which is saved as one `Figures`.
type Row = line_score(Side) | total(Side) | summary(Side) | player(PlayerId)

fn Row.place(self, stat: Stat) -> Place {
  match self {
    :line_score(side) => :line_score(side, stat)
    :total(side) => :total(side, stat)
    :summary(side) => :summary(side, stat)
    :player(id) => :player(id, stat)
  }
}

pub fn file_contents(review: Review) -> List<u8> {
  // What's written can be read, and gives the same game.
  claim is_same_game(decode(result), review.game)

  saved = saved_game(review)
  contents = (json.pretty(json.encode(saved)) + "\n").into_bytes()
  prove json.means_as_saved(contents, saved)
  prove every loaded: Game {
    if saved.records(loaded) { is_same_game(loaded, review.game) }
  } by {
    copies_agree(saved, loaded, review.game)
  }

  contents
}

pub fn encode(review: Review) -> Text { json.encode(saved_game(review)) }

fn saved_game(review: Review) -> SavedGame {
  claim result.records(review.game) and result.fits_form()

  titles = review.game.titles
  lettered = Lettered<Text> {
    a: titles.get(0),
    b: titles.get(1),
    c: titles.get(2),
    d: titles.get(3),
  }

  SavedGame {
    title: if titles.size == 1 { titles[paper_a] } else { none },
    papers: if titles.size == 1 { none } else { lettered },
    visitors: saved_team(review, :visitors),
    home: saved_team(review, :home),
  }
}

fn saved_team(review: Review, side: Side) -> SavedTeam {
  claim result.records(review.game, side) and result.fits_form(review.game.paper_count())

  SavedTeam {
    name: review.game.team_name(side),
    innings: saved_innings(review, side),
    line_score: saved_figures(review, :line_score(side), line_score_stats),
    batters: saved_lineup(review, side, :batter),
    totals: saved_figures(review, :total(side), batting_stats),
    pitchers: saved_lineup(review, side, :pitcher),
    summary: saved_figures(review, :summary(side), summary_stats),
  }
}

fn saved_innings(review: Review, side: Side) -> List<SavedFigure> {
  claim result.size == review.game.innings_batted(side) and is_innings_of(result, review.game, side)
  claim innings_fit(result, review.game.paper_count())

  List.filled_by(
    review.game.innings_batted(side),
    inning => SavedFigure.of(review, :inning(side, inning)),
  )
}

fn saved_lineup(review: Review, side: Side, role: Role) -> List<SavedPlayer> {
  claim is_lineup_of(result, review.game, review.game.lineup_of(side, role), role)
  claim every player in result {
    row_fits(player.figures, role.stats(), review.game.paper_count())
  }

  review.game.lineup(side, role).map(player => SavedPlayer {
    name: player.name,
    figures: saved_figures(review, :player(player.id), role.stats()),
  })
}

fn saved_figures(review: Review, row: Row, stats: [Stat]) -> Figures {
  claim is_row_of(result, review.game, row, stats)
    and row_fits(result, stats, review.game.paper_count())

  var figures = Figures()
  for stat in stats { figures[stat.name] = SavedFigure.of(review, row.place(stat)) }
  figures
}

pub fn decode(source: [u8]) -> Game {
  claim every saved: SavedGame {
    if is_utf8(json.unmarked(source))
        and json.means_as_saved(json.unmarked(source), saved)
        and saved.fits_form() {
      succeeds and saved.records(result)
    }
  }

  read = json.decode_saved<SavedGame>(source) catch e { fail NotAGame { reason: "{e}" } }
  game = load_game(read)
  prove every saved: SavedGame {
    if json.is_copy(read, saved) { saved.records(game) }
  } by {
    equal_team_records(read.visitors, saved.visitors, game, :visitors)
    equal_team_records(read.home, saved.home, game, :home)
  }

  game
}

fn load_game(saved: SavedGame) -> Game {
  claim succeeds == saved.fits_form()
  claim if succeeds { saved.records(result) }

  innings = Innings.of(saved.visitors.innings.size)
    else fail NotAGame { reason: "it has no innings" }
  skipped = innings - saved.home.innings.size
  if skipped is not 0 | 1 {
    fail NotAGame {
      reason: "the home team must bat in as many innings as the visitors, or one fewer",
    }
  }

  titles = saved.titles()
    else fail NotAGame { reason: "it needs a title, or else papers lettered from A" }
  var game = Game.without_players(innings, titles)
  if skipped == 1 { game.overwrite_with_x() }
  load_team(edit game, :visitors, saved.visitors)
  spec with_visitors = game
  load_team(edit game, :home, saved.home)
  proof team_is_kept(saved.visitors, with_visitors, game, :visitors)
  game
}

fn load_team(edit game: Game, side: Side, team: SavedTeam) {
  proved require game.lineup_of(side, :batter).is_empty()
    and game.lineup_of(side, :pitcher).is_empty()
  proved require team.innings.size == game.innings_batted(side)
  claim succeeds == team.fits_form((old game).paper_count())
  claim if succeeds { team.records(game, side) }
  claim if succeeds {
    game.titles == old game.titles and has_team_of(game, old game, side.opponent())
  }

  game.name_team(side, team.name)
  load_team_figures(edit game, side, team)
  load_lineup(edit game, side, :batter, team.batters)
  spec with_batters = game
  load_lineup(edit game, side, :pitcher, team.pitchers)
  proof lineup_is_kept(team.batters, with_batters, game, side, :batter)
}

fn load_team_figures(edit game: Game, side: Side, team: SavedTeam) {
  claim succeeds
    == (innings_fit(team.innings, (old game).paper_count())
      and row_fits(team.line_score, line_score_stats, (old game).paper_count())
      and row_fits(team.totals, batting_stats, (old game).paper_count())
      and row_fits(team.summary, summary_stats, (old game).paper_count()))
  claim if succeeds { team.has_team_figures_of(game, side) }
  claim game.has_form_of(old game)
  claim every place: Place {
    team_at(place) == side or game.entries.get(place) == (old game).entries.get(place)
  }

  load_innings(edit game, side, team.innings)
  load_figures(edit game, team.line_score, :line_score(side), line_score_stats)
  load_figures(edit game, team.totals, :total(side), batting_stats)
  load_figures(edit game, team.summary, :summary(side), summary_stats)
}

fn load_innings(edit game: Game, side: Side, innings: [SavedFigure]) {
  claim succeeds == innings_fit(innings, (old game).paper_count())
  claim if succeeds { is_innings_of(innings, game, side) }
  claim game.has_form_of(old game)
  claim every place: Place {
    (place is :inning(team, _) and team == side)
      or game.entries.get(place) == (old game).entries.get(place)
  }

  for inning, figure in innings {
    check_fit(figure, game.paper_count())
    load_figure(edit game, :inning(side, inning), figure)
  }
}

fn load_lineup(edit game: Game, side: Side, role: Role, lineup: [SavedPlayer]) {
  proved require game.lineup_of(side, role).is_empty()
  claim succeeds == every player in lineup {
    row_fits(player.figures, role.stats(), (old game).paper_count())
  }

  claim if succeeds { is_lineup_of(lineup, game, game.lineup_of(side, role), role) }
  claim if succeeds { only_adds_to(game, old game, side, role) }

  for player in lineup {
    spec before = game
    load_player(edit game, side, role, player)
    prove every earlier in before.lineup_of(side, role) { before.has_player(earlier.id) }
  }
}

fn load_player(edit game: Game, side: Side, role: Role, player: SavedPlayer) {
  claim succeeds == row_fits(player.figures, role.stats(), (old game).paper_count())
  claim if succeeds { only_adds_to(game, old game, side, role) }
  claim if succeeds {
    game.players.last() is some(added)
      and game.lineup_of(side, role) == (old game).lineup_of(side, role) + [added]
      and added.name == player.name
      and is_row_of(player.figures, game, :player(added.id), role.stats())
  }

  id = game.add_player(side, role, player.name)
  load_figures(edit game, player.figures, :player(id), role.stats())
}

// A figure that has no place on the form is refused, since the next save would lose it.
fn load_figures(edit game: Game, figures: Figures, row: Row, stats: [Stat]) {
  claim succeeds == row_fits(figures, stats, (old game).paper_count())
  claim if succeeds { is_row_of(figures, game, row, stats) }
  claim game.has_form_of(old game)
  claim every place: Place {
    row_at(place) == row or game.entries.get(place) == (old game).entries.get(place)
  }

  for name, figure in figures {
    check_fit(figure, game.paper_count())
    if not stats.any(stat => stat.name == name) {
      fail NotAGame { reason: "it has a figure named {json.quote(name)} where the form has none" }
    }
  }

  for stat in stats {
    load_figure(edit game, row.place(stat), figures.get(stat.name))
  }
}

fn check_fit(figure: SavedFigure, papers: Size) {
  if not figure.fits(papers) {
    fail NotAGame { reason: "a figure's readings don't match its origin, or the game's papers" }
  }
}

fn load_figure(edit game: Game, place: Place, figure: SavedFigure?) {
  claim stands_for(figure, game, place)
  claim game.differs_only_at(old game, place) and game.has_form_of(old game)

  entry = figure?.entry() else return game.set_readings(place, Readings {})
  game.set_readings(place, entry.readings)
  if entry.correction is some(value) { game.correct(place, value) }
}
