// Fitting the details and the corrections to the screen.
import random
import unicode
import extra/tui
import ../ballpark { in_several_papers, marked_up }
import ../game { Game, Stat }
import ../readings { paper_a }
import ../sheet { Cursor, figure_cells }
import ./desk { Desk, down, end, left, odd_names }

// A form on which the teams and all of the players have these names.
fn named(take game: Game, visitors: Str, home_team: Str, player: Str) -> Game {
  game.name_team(:visitors, visitors)
  game.name_team(:home, home_team)
  for each in copy game.players { game.name_player(each.id, player) }
  game
}

test "long names don't push a check's numbers or a blank's range off the screen" {
  var game = each(
    named(Game.new(), "Philadelphia Athletics", "Pittsburgh Alleghenys", ""),
    named(Game.new(), "V".repeat(100), "H".repeat(100), "P".repeat(100)),
  )
  game.enter(:total(:visitors, :strikeouts), 5, paper_a)
  game.enter(:player(game.lineup(:home, :pitcher)[0].id, :strikeouts), 6, paper_a)
  var desk = Desk.new(game)
  desk.go_to(Cursor { section: :home_pitching, column: 6 })
  expect desk.shows("strikeouts by pitcher") and desk.shows("total: 6 = 5")
  desk.go_to(Cursor { section: :summary, column: 6 })
  expect desk.shows("outs with no putout credited: blank, and could be 0 to 27")
}

test "the advice for a contradiction that no single figure mends fits the screen" {
  var desk = Desk.new()
  desk.type_keys("{end}{left}1\t   3\r   3{down.repeat(8)}1 n")
  expect desk.selected().ends_with("!")
  expect desk.shows("no single figure mends. Check it against the paper.")
}

test "the checks that don't fit in the details are counted" {
  var desk = Desk.new()
  desk.type_keys("\t{"Lange\r4\r".repeat(9)}   ")
  lines = desk.pane(80).map(line => "{line.trim()}")
  expect lines[0] == "Visitors total, hits: blank, and could be 0 to 36"
  expect lines[1..5].all(line => line.starts_with("· ")) and lines[5] == "and 8 more checks"
}

// The 2 in one of `odd_names` is part of that name, and can be cut with it.
fn numbers_in(line: Str) -> Text {
  text = line.replace("[2", "")
  unicode
    .split_where(text, char => char is not '0'..='9' | '.' | '+')
    .filter(number => not number.is_empty())
    .join(" ")
}

const vital_words: List<Text> = [
  "given a correction",
  "the digits look alike",
  "as printed",
  "disputed",
  "in no paper",
  "Check it against the paper",
  " total",
  " line score",
  " batter ",
  " pitcher ",
]

// A screen that's wide enough for any line says what a narrower one has to show.
fn expect_whole_pane(edit desk: Desk, columns: Int) {
  shown = desk.pane(columns)
  for row, whole in desk.pane(400) {
    line = shown[row]
    expect numbers_in(line) == numbers_in(whole) and not line.ends_with("…")
    for words in vital_words { expect line.contains(words) == whole.contains(words) }
    stats = Stat.all.filter(stat => whole.contains(stat.noun))
    if stats.max_by(stat => stat.noun.size) is some(stat) {
      expect line.contains(stat.noun) or line.contains(", {stat.heading}")
    }
  }
}

test "from 80 columns up, no line of the details or the corrections loses a number" (seed: u64) {
  set_time_limit(120s)
  var rng = random.new(seed)
  pieces = odd_names + ["Ab", "Cd ", "\t", "\u{600}", "\u{fe0f}"]
  names = List
    .filled_by(3, _ => rng.sample(pieces, 1)[0].repeat(50))
    .map(name => tui.truncate(name, Size(rng.between(1, 100))))
  game = each(marked_up(seed), in_several_papers(seed))
  var desk = Desk.new(named(game, names[0], names[1], names[2]))
  columns = if rng.chance(0.7) { 80 } else { rng.between(81, 130) }
  for (cursor, _) in rng.sample(figure_cells(desk.app.review.game), 6) {
    desk.go_to(cursor)
    expect_whole_pane(edit desk, columns)
  }

  desk.type_keys("c")
  count = desk.app.corrections().size
  for index in rng.sample(List.filled_by(count, index => index), min(count, 3)) {
    desk.app.select_correction(index)
    expect_whole_pane(edit desk, columns)
  }
}
