import random
import ./ballpark { correct_at_random, played_game, scribbled, smudged, with_more_papers }
import ./readings { paper_a }
import ./sheet { Cursor, figure_cells }

// Players get new ids when they're read, so games are compared by what stands in each cell.
fn contents(game: Game) -> List<(Cursor, Entry?)> {
  figure_cells(game).map(((cursor, place)) => (cursor, game.entries.get(place)))
}

fn encoded(game: Game) -> Text { encode(Review.of(game)) }

test "a game comes back as it was saved" (seed: u64, title: Text, team: Text, player: Text) {
  var rng = random.new(seed), game = smudged(played_game(seed), seed, 0.3)
  game.name_paper(paper_a, title)
  game.name_team(:home, team)
  game.name_player(game.insert_player(:visitors, :batter, 0), player)
  for place in rng.sample(game.entries.keys(), 2) { game.correct(place, rng.below(9)) }

  text = encoded(game)
  loaded = decode(text)
  expect contents(loaded) == contents(game)
  expect loaded.titles == [title] and loaded.team_name(:home) == team
  expect loaded.lineup(:visitors, :batter)[0].name == player
  expect encoded(loaded) == text
}

fn short_game() -> Game {
  var game = Game.new()
  for _ in 0..6 { _ = game.remove_inning() }
  game.enter(:inning(:visitors, 0), 1, paper_a)
  game.enter(:inning(:visitors, 1), 8, paper_a)
  game.correct(:inning(:visitors, 1), 3)
  game.enter(:line_score(:visitors, :runs), 6, paper_a)
  game
}

test "each number is saved with its origin" {
  text = encoded(short_game())
  expect text.contains(
    `"innings":[{"origin":"printed","value":1},{"origin":"corrected","value":3,"printed":8},`
      + `{"origin":"deduced","value":2,"forced_by":["Visitors runs by inning = line score"],`
      + `"relies_on_correction":true}]`
  )
  expect text.contains(`"runs_batted_in":{"origin":"blank","at_least":0,"at_most":6,`)
}

test "a deduced figure in the file is worked out again, and not believed" {
  edited = encoded(short_game()).replace(`"deduced","value":2`, `"deduced","value":7`)
  expect Review.of(decode(edited)).figure(:inning(:visitors, 2)) == :deduced(2)
}

test "a file that the form can't hold is refused" {
  (before, after) = each(
    (`"value":1}`, `"value":-1}`),
    (`"value":1}`, `"value":1000}`),
    (`"origin":"printed"`, `"origin":"guessed"`),
    (`"putouts":`, `"earned_runs":`),
    (`"title":`, `"umpire":"Klem","title":`),
    (`{"origin":"printed","value":1},`, ""),
  )
  expect decode(encoded(short_game()).replace(before, after)) fails NotAGame { .. }
}

test "a game needs innings and players" {
  empty = `{"name":"","innings":[],"line_score":{},"totals":{},"summary":{},`
  player = each("", `{"name":"","figures":{}}`)
  team = "{empty}\"batters\":[{player}],\"pitchers\":[{player}]}"
  expect decode("\{\"title\":\"\",\"visitors\":{team},\"home\":{team}}") fails NotAGame { .. }
}

// Finds a figure in the file by where its cell is on the screen.
fn figure_at(saved: SavedGame, cursor: Cursor) -> SavedFigure {
  (row, at) = (cursor.row, cursor.column - 1)
  side = cursor.section.players()?.0 else Side.all[row]
  team = if side == :visitors { saved.visitors } else { saved.home }
  innings = saved.visitors.innings.size
  match cursor.section {
    :line_score if at < innings => team.innings[at]
    :line_score => team.line_score[line_score_stats[at - innings].name]
    :visitors_batting | :home_batting =>
      (team.batters.get(row)?.figures else team.totals)[batting_stats[at].name]
    :visitors_pitching | :home_pitching => team.pitchers[row].figures[game.pitching_stats[at].name]
    :summary => team.summary[summary_stats[at].name]
  }
}

// Deductions aren't read back, so the round trip can't show that they're in the right places.
test "each deduction and range is written in its own place" (seed: u64) {
  review = Review.of(scribbled(seed))
  saved = json.decode_saved<SavedGame>(file_contents(review))
  for (cursor, place) in figure_cells(review.game) {
    expect figure_at(saved, cursor) == SavedFigure.of(review, place)
  }
}

test "a figure that's left out is blank, and a correction to the printed value is none" {
  edited = encoded(short_game())
    .replace(`"corrected","value":3`, `"corrected","value":8`)
    .replace(`"runs":{"origin":"printed","value":6},`, "")
  expect decode(edited).entries.values()
    == [Entry { readings: Readings.only_in_a(1) }, Entry { readings: Readings.only_in_a(8) }]
}

test "every paper comes back, with each reading and correction" (seed: u64, title: Text) {
  var rng = random.new(seed), game = with_more_papers(scribbled(seed), seed)
  game.name_paper(rng.below(game.paper_count()), title)
  correct_at_random(edit game, edit rng, chance: 0.3, limit: 6)

  loaded = decode(file_contents(Review.of(game)))
  expect contents(loaded) == contents(game) and loaded.titles == game.titles
}

// The Globe agrees on the first inning, and differs on the second, which is settled, and the runs.
fn game_in_two_papers() -> Game {
  var game = short_game()
  game.add_paper()
  game.name_paper(1, "Globe")
  game.enter(:inning(:visitors, 0), 1, 1)
  game.enter(:inning(:visitors, 1), 3, 1)
  game.correct(:inning(:visitors, 1), 3)
  game.enter(:line_score(:visitors, :runs), 5, 1)
  game
}

test "with several papers, each title and reading is saved under its letter" {
  expect encoded(game_in_two_papers()).contains(
    each(
      `{"papers":{"A":"","B":"Globe"},`,
      `{"origin":"printed","value":1,"readings":{"A":1,"B":1}}`,
      `{"origin":"corrected","value":3,"readings":{"A":8,"B":3}}`,
      `"runs":{"origin":"disputed","readings":{"A":6,"B":5}}`,
    )
  )
}

test "a file is refused if its readings don't bear out their origin, or have no paper" {
  (before, after) = each(
    (`"A":1,"B":1`, `"A":1,"B":2`),
    (`"A":1,"B":1`, `"A":1,"C":1`),
    (`"A":1,"B":1`, `"A":1,"E":1`),
    (`,"readings":{"A":1,"B":1}`, ""),
    (`"A":8,"B":3`, ""),
    (`"value":3,`, `"value":3,"printed":7,`),
    (`"A":6,"B":5`, `"A":6,"B":6`),
    (`"A":6,"B":5`, ""),
    (`"disputed",`, `"disputed","value":5,`),
    (`"B":"Globe"`, `"C":"Globe"`),
    (`"papers":`, `"title":"Post","papers":`),
    (`"papers":{"A":"","B":"Globe"},`, ""),
  )
  expect decode(encoded(game_in_two_papers()).replace(before, after)) fails NotAGame { .. }
}

test "a file from before there were several papers opens as one" {
  team = `{"name":"","innings":[{"origin":"corrected","value":3,"printed":8}],`
    + `"line_score":{"runs":{"origin":"printed","value":3}},"totals":{},"summary":{},`
    + `"batters":[{"name":"","figures":{}}],"pitchers":[{"name":"","figures":{}}]}`
  game = decode("\{\"title\":\"Post\",\"visitors\":{team},\"home\":{team}}")
  expect game.titles == ["Post"]
    and game.readings(:line_score(:home, :runs)) == Readings.only_in_a(3)
  expect game.entries[:inning(:home, 0)] == Entry { readings: Readings.only_in_a(8), correction: 3 }
}
