// A game as it was copied from the papers: who played, and the figures that could be read. Nothing
// that was deduced is ever stored here.
part x, proofs/game

import ./phrase { Phrase }
import ./readings { Paper, Readings, max_papers }

// Three digits are more than any figure in a box score has.
pub type Number = Int where 0 <= it <= 999

// The visitors are whoever batted first.
pub type Side = visitors | home

pub table Side.opponent(self) -> Side {
  :visitors => :home
  :home     => :visitors
}

pub table Stat    | heading: Str | noun: Str {
  at_bats         | "AB"         | "at-bats"
  runs            | "R"          | "runs"
  hits            | "H"          | "hits"
  putouts         | "PO"         | "putouts"
  assists         | "A"          | "assists"
  errors          | "E"          | "errors"
  runs_batted_in  | "RBI"        | "runs batted in"
  walks           | "BB"         | "walks"
  strikeouts      | "SO"         | "strikeouts"
  outs_pitched    | "IP"         | "innings pitched"
  earned_runs     | "ER"         | "earned runs"
  outs            | "Outs"       | "outs made at bat"
  left_on_base    | "LOB"        | "runners left on base"
  hit_by_pitch    | "HBP"        | "batters hit by a pitch"
  sacrifices      | "SAC"        | "sacrifice hits and flies"
  interference    | "INT"        | "batters given first for interference"
  uncredited_outs | "NPO"        | "outs with no putout credited"
}

pub const batting_stats: List<Stat> = [
  :at_bats,
  :runs,
  :hits,
  :putouts,
  :assists,
  :errors,
  :runs_batted_in,
  :walks,
  :strikeouts,
]

pub const pitching_stats: List<Stat> = [
  :outs_pitched,
  :hits,
  :runs,
  :earned_runs,
  :walks,
  :strikeouts,
]

pub const line_score_stats: List<Stat> = [:runs, :hits, :errors]

pub const summary_stats: List<Stat> = [
  :outs,
  :left_on_base,
  :hit_by_pitch,
  :sacrifices,
  :interference,
  :uncredited_outs,
]

pub type Role = batter | pitcher

pub fn Role.stats(self) -> List<Stat> {
  match self {
    :batter => batting_stats
    :pitcher => pitching_stats
  }
}

pub type PlayerId = distinct Int

// One line of a batting or a pitching table. Someone who both batted and pitched has two.
pub data Player { id: PlayerId, side: Side, role: Role, name: Text = "" }

// Where a figure stands on the form.
pub type Place =
  | player(PlayerId, Stat)
  | total(Side, Stat)
  | inning(Side, Size)
  | line_score(Side, Stat)
  | summary(Side, Stat)

// Innings pitched are held as outs, so that they're whole numbers too.
pub fn Place.is_in_thirds(self) -> Bool { self is :player(_, :outs_pitched) }

// Writes a value as a box score would. 26 outs pitched are 8.2 innings.
pub fn Place.format(self, value: Int) -> Text {
  // It has nothing that could be taken for a mark.
  claim if value >= 0 {
    not result.is_empty() and result.bytes.all(byte => byte is '0'..='9' | '.')
  }

  if not @is_in_thirds() { return "{value}" }
  if value % 3 == 0 { "{value / 3}" } else { "{value / 3}.{value % 3}" }
}

// Reads a value as `format` writes it.
pub fn Place.parse(self, text: Str) -> Number? {
  (digits, thirds) = text.cut('.')
  whole = try Number.of(try digits.parse_digits(10))
  if not @is_in_thirds() {
    return if thirds is none { whole } else { none }
  }

  match thirds else "0" {
    "0" => Number.of(3 * whole)
    "1" => Number.of(3 * whole + 1)
    "2" => Number.of(3 * whole + 2)
    else => none
  }
}

// A figure that could be read. A correction stands beside the readings, and never replaces them.
pub data Entry { readings: Readings, correction: Number? = none }

// A disputed figure has no value until it's settled.
pub fn Entry.value(self) -> Number? { @correction else @readings.agreed() }

fn Entry.withdrawing(self, paper: Paper) -> Entry {
  Entry {
    readings: @readings.withdrawing(paper),
    correction: if @readings.by_paper[paper] is none { @correction } else { none },
  }
}

pub type Innings = Size where it >= 1

pub type Game {
  // Each paper has a title, which is its date and name.
  pub readonly titles: List<Text>,
  visitors_name: Text = "",
  home_name: Text = "",
  pub readonly innings: Innings,
  // The home team didn't bat in the last inning. See x.stet.
  pub readonly has_x: Bool = false,
  pub readonly players: List<Player> = [],
  // A place that has no entry is blank.
  pub readonly entries: Map<Place, Entry> = Map(),
  players_added: Int = 0,
}
  claim every player in @players { Int(player.id) < @players_added }
  claim 1 <= @titles.size <= max_papers
  claim every _, entry in @entries {
    not entry.readings.is_empty() and entry.readings.are_within(@titles.size)
  }

  claim every _, entry in @entries {
    entry.correction is none or entry.correction != entry.readings.agreed()
  }

  // A method that's added later can't touch a figure, unless it's listed here.
  claim every method except [
    set_readings,
    enter,
    copy_readings,
    erase,
    correct,
    withdraw_paper,
    remove_player,
    remove_inning,
    overwrite_with_x,
  ] { identical(@entries, old @entries) }

pub Game is Equal

pub fn Game.without_players(innings: Innings, take titles: List<Text> = [""]) -> Game {
  require 1 <= titles.size <= max_papers

  Game { titles, innings }
}

// A blank form for nine innings, with nine batters and a pitcher on each side.
pub fn Game.new() -> Game {
  var game = Game.without_players(9)
  for side in Side.all {
    for row in 0..9 { _ = game.insert_player(side, :batter, row) }
    _ = game.insert_player(side, :pitcher, 0)
  }

  game
}

pub fn Game.paper_count(self) -> Size { @titles.size }

// Adds an empty paper at the end.
pub fn Game.add_paper(edit self) {
  require @paper_count() < max_papers

  @titles.push("")
}

// Later papers move up a letter. A figure that loses a reading loses its correction too.
pub fn Game.withdraw_paper(edit self, paper: Paper) {
  require paper < @paper_count() and @paper_count() > 1
  claim @is_without_paper(old self, paper) and @has_no_new_correction(old self)

  _ = @titles.remove(paper)
  for _, edit entry in @entries { entry = entry.withdrawing(paper) }
  prove every place: Place {
    @entries.get(place) == (old @entries).get(place)?.withdrawing(paper)
  }

  @entries.retain((_, entry) => not entry.readings.is_empty())
  prove every place: Place {
    @readings(place) == (old self).readings(place).withdrawing(paper)
  }
}

pub fn Game.name_paper(edit self, paper: Paper, title: Str) { @titles[paper] = title }

pub fn Game.team_name(self, side: Side) -> Str {
  match side {
    :visitors => @visitors_name
    :home => @home_name
  }
}

pub fn Game.name_team(edit self, side: Side, name: Str) {
  match side {
    :visitors => @visitors_name = name
    :home => @home_name = name
  }
}

pub fn Game.lineup(self, side: Side, role: Role) -> List<Player> {
  @players.filter(player => player.side == side and player.role == role)
}

pub fn Game.player(self, id: PlayerId) -> Player {
  @players.first_where(player => player.id == id) else panic("the player is in this game")
}

pub fn Game.name_player(edit self, id: PlayerId, name: Str) {
  for edit player in @players {
    if player.id == id { player.name = name }
  }
}

// Adds a blank line, which becomes row `row` of its table.
pub fn Game.insert_player(edit self, side: Side, role: Role, row: Size) -> PlayerId {
  claim not (old self).has_player(result)

  id = PlayerId(@players_added)
  @players_added += 1
  next_id = @lineup(side, role).get(row)?.id
  at = @players.find_where(player => player.id == next_id) else @players.size
  @players.insert(at, Player { id, side, role })
  id
}

// Adds a line at the end of its table.
pub fn Game.add_player(edit self, side: Side, role: Role, name: Str) -> PlayerId {
  claim not (old self).has_player(result)
  claim @players == old @players + [Player { id: result, side, role, name }]
  claim @has_heading_of(old self)

  id = PlayerId(@players_added)
  @players_added += 1
  @players.push(Player { id, side, role, name })
  id
}

// Returns false for a table's only line, since somebody batted and somebody pitched.
pub fn Game.remove_player(edit self, id: PlayerId) -> Bool {
  claim every place: Place {
    (result and place is :player(owner, _) and owner == id)
      or @entries.get(place) == (old @entries).get(place)
  }

  claim @has_no_new_correction(old self)

  player = @player(id)
  if @lineup(player.side, player.role).size == 1 { return false }
  @players.retain(other => other.id != id)
  for stat in player.role.stats() { @set_readings(:player(id, stat), Readings {}) }
  true
}

pub fn Game.add_inning(edit self) { @innings += 1 }

// Removes the last inning, unless it's the only one. An x moves back to the inning before, unless
// that has a figure.
pub fn Game.remove_inning(edit self) -> Bool {
  claim every place: Place {
    is_removed = result and place is :inning(_, inning) and inning == @innings
    @entries.get(place) == if is_removed { none } else { (old @entries).get(place) }
  }

  claim result == (old @innings > 1) and @innings == max(old @innings - 1, 1)

  if @innings == 1 { return false }
  @innings -= 1
  @set_readings(:inning(:visitors, @innings), Readings {})
  @set_readings(:inning(:home, @innings), Readings {})
  if @entries.has(@x_place()) { @remove_x() }
  true
}

// Lists every place on the form.
pub fn Game.places(self) -> List<Place> {
  var places = List<Place>()
  for side in Side.all {
    for inning in 0..@innings_batted(side) { places.push(:inning(side, inning)) }
    for stat in line_score_stats { places.push(:line_score(side, stat)) }
    for stat in batting_stats { places.push(:total(side, stat)) }
    for stat in summary_stats { places.push(:summary(side, stat)) }
  }

  for player in @players {
    for stat in player.role.stats() { places.push(:player(player.id, stat)) }
  }

  places
}

pub fn Game.readings(self, place: Place) -> Readings {
  @entries.get(place)?.readings else Readings {}
}

pub fn Game.reading(self, place: Place, paper: Paper) -> Number? {
  @readings(place).by_paper[paper]
}

pub fn Game.correction(self, place: Place) -> Number? { (try @entries.get(place)).correction }

pub fn Game.correction_count(self) -> Int {
  @entries.count((_, entry) => entry.correction is not none)
}

pub fn Game.is_disputed(self, place: Place) -> Bool {
  @entries.get(place) is some(entry) and entry.value() is none
}

// Replaces all of a figure's readings, and drops its correction.
pub fn Game.set_readings(edit self, place: Place, readings: Readings) {
  require readings.are_within(@paper_count())
  claim @readings(place) == readings and @correction(place) is none
  claim @differs_only_at(old self, place)

  if readings.is_empty() {
    _ = @entries.swap_remove(place)
  } else {
    @entries[place] = Entry { readings }
  }
}

// Records what a paper says, in place of its earlier reading and any correction.
pub fn Game.enter(edit self, place: Place, printed: Number, paper: Paper) {
  @set_readings(place, @readings(place).replacing(paper, printed))
}

// What copying does with one figure.
pub type CopyOutcome = copied(Number) | left_corrected | nothing_to_copy

// A paper that lacks a figure gets what the others agree that it was printed as. A corrected figure
// is left, since a new reading would drop its correction.
pub fn Game.copy_outcome(self, place: Place, paper: Paper) -> CopyOutcome {
  if @reading(place, paper) is not none { return :nothing_to_copy }
  if @correction(place) is not none { return :left_corrected }
  if @readings(place).agreed() is some(printed) { :copied(printed) } else { :nothing_to_copy }
}

// Records that a paper prints these figures as the others do.
pub fn Game.copy_readings(edit self, places: [Place], paper: Paper) {
  claim @is_copied_from(old self, places, paper) and @keeps_readings_of(old self)
  claim @differs_only_on(old self, paper) and @has_no_new_correction(old self)

  for place in places {
    if @copy_outcome(place, paper) is :copied(printed) { @enter(place, printed, paper) }
  }
}

// If this paper lacks the figure then no reading changes, so a correction stays.
pub fn Game.erase(edit self, place: Place, paper: Paper) {
  if @reading(place, paper) is none { return }
  @set_readings(place, @readings(place).replacing(paper, none))
}

// Makes the checks use `value` for a figure. If that's what the papers agree on, it's no
// correction.
pub fn Game.correct(edit self, place: Place, value: Number) {
  require @entries.has(place)
  claim @entries[place].value() == value

  // Nothing that was printed is changed or lost, and no other figure is touched.
  claim @entries[place].readings == (old @entries)[place].readings
  claim every other: Place {
    if other != place { @entries.get(other) == (old @entries).get(other) }
  }

  readings = @entries[place].readings
  correction = if value == readings.agreed() { none } else { value }
  @entries[place] = Entry { readings, correction }
}

// The value of a figure that could be read, after any correction. A dispute has none.
pub fn Game.value(self, place: Place) -> Int? {
  // The checks get no number that any paper contradicts, unless it was accepted as a correction.
  claim every paper: Paper {
    if result is some(value) and @reading(place, paper) is some(reading) and reading != value {
      @correction(place) is some(accepted) and accepted == value
    }
  }

  Int(try (try @entries.get(place)).value())
}

pub fn Game.known_values(self) -> Map<Place, Int> {
  claim every place: Place { result.get(place) == @value(place) }

  var values = Map<Place, Int>()
  for place, entry in @entries {
    if entry.value() is some(value) { values[place] = value }
  }

  values
}

// A team's name, or its side until it has one.
pub fn Game.team_label(self, side: Side) -> Text {
  if not @team_name(side).is_blank() { return @team_name(side) }
  match side {
    :visitors => "Visitors"
    :home => "Home"
  }
}

// A player's name, or something like "Home batter 3" until there is one.
pub fn Game.player_label(self, player: Player) -> Phrase {
  if not player.name.is_blank() { return [:name(player.name)] }
  row = @lineup(player.side, player.role).find(player) else panic("the player is in this game")
  [:name(@team_label(player.side)), :words(" {player.role.name} {row + 1}")]
}
