// How the form is drawn. The tests of what its keys do are in form_tests/.
import random
import ./ballpark {
  in_several_papers, marked_up, played_game, printed_at, scribbled, smudged, with_more_papers,
}
import ./game { Entry, Game, Role, Side, Stat }
import ./readings { Readings, paper_a }
import ./review { Review }
import ./saved
import ./sheet { Cursor, figure_cells }
import ./form_tests/desk {
  Desk, any_keys, chicago_at_boston, down, end, home, left, odd_names, shift_tab, up,
}

test "printed, deduced, corrected, suspect and blank figures each have their own mark" {
  var game = Game.new()
  for inning in 0..8 { game.enter(:inning(:visitors, inning), 0) }
  game.enter(:line_score(:visitors, :runs), 3)
  game.correct(:line_score(:visitors, :runs), 8)
  game.enter(:line_score(:visitors, :errors), 1)
  game.enter(:total(:visitors, :errors), 2)
  game.enter(:inning(:home, 0), 2)
  game.set_home_skips_last_inning(true)
  var desk = Desk.new(game)
  expect desk.shows("Visitors 0 0 0 0 0 0 0 0 [8] 3→8 · 1!")
  expect desk.shows("Home 2 · · · · · · · x 2+ · ·")
  expect desk.shows("batter · 0-8 ·")
  expect desk.shows("1 contradiction")
}

test "the cursor stays on the screen in a game that's too long and too wide for it" {
  var game = Game.new()
  for _ in 0..17 { game.add_inning() }
  for _ in 0..20 { _ = game.insert_player(:visitors, :batter, 0) }
  game.enter(:line_score(:visitors, :errors), 7)
  var desk = Desk.new(game, each((80, 24), (40, 14)))
  expect desk.shows("›") and not desk.shows("‹")
  desk.type_keys(end)
  expect desk.selected() == "7" and desk.shows("26 R H E") and desk.shows("‹")
  desk.type_keys("\t\t{up}")
  expect desk.selected() == "Totals" and desk.shows("Visitors batting AB R")
}

test "every figure can be reached and read" {
  game = played_game(5)
  var desk = Desk.new(game)
  for _ in 0..250 {
    desk.type_keys(" ")
    if desk.app.cell() is :figure(place) {
      expect desk.selected() == place.format(printed_at(game, place))
    }
  }
}

test "a tall screen shows the whole form" {
  var desk = Desk.new(Game.new(), (80, 60))
  desk.type_keys(down.repeat(25))
  expect desk.shows("Line score") and desk.shows("Summary")
}

test "any keys can be pressed on a screen of any size, and then undone" (
  seed: u64,
  choices: List<u8>,
  columns: u8,
  rows: u8,
) {
  game = smudged(played_game(seed), seed, 0.1)
  var desk = Desk.new(game, (columns % 100, rows % 40))
  for choice in choices { desk.type_keys(any_keys[choice % any_keys.size]) }
  desk.type_keys("\x1b")
  desk.type_keys(end + "u".repeat(2 * choices.size))
  expect desk.app.review.game == game
}

test "the help fits the screen, and the key that closes it does nothing else" {
  var desk = Desk.new()
  desk.type_keys(each("?", " ?"))
  expect desk.shows("[3] deduced") and not desk.frame().text().contains("…")
  expect desk.shows("Commands, on any cell but a name or Totals")
  expect desk.shows("on Totals, add a batter") and desk.shows("+ p w add a paper")
  expect desk.shows("= on any cell, copy a line's uncorrected figures from other papers")
  for mark in ["(3)", "8?", " ? ", "3✓", " →3"] { expect desk.shows(mark) }
  expect desk.shows("NPO outs with no putout credited") and desk.shows("force wrong figures.")
  desk.type_keys("d")
  expect desk.shows("8 9 R H E") and desk.app.mode == :figures
}

test "the screen always starts with a table's headings" {
  var desk = Desk.new()
  desk.type_keys("\t".repeat(each(1..6)))
  top = desk.frame().text().lines()[1]
  expect top.contains("batting") or top.contains("pitching")
}

// What README.md's table of marks says that a figure looks like.
fn marked(review: Review, place: Place) -> Text {
  if review.game.entries.get(place) is some(entry) {
    correction = entry.correction.map(value => "→{place.format(value)}") else ""
    suspicion = if review.suspects.has(place) { "!" } else { "" }
    return "{place.format(printed_at(review.game, place))}{correction}{suspicion}"
  }

  match review.figure(place) {
    :deduced(value) => "[{place.format(value)}]"
    :blank(0, none) => "·"
    :blank(low, none) => "{place.format(low)}+"
    :blank(low, some(high)) => "{place.format(low)}-{place.format(high)}"
    :printed(_) | :corrected(_, _) | :disputed(_, _) => panic("nothing was entered there")
  }
}

// Writes the form out without the help of sheet.stet or grid.stet.
fn plain_form(game: Game) -> List<Text> {
  review = Review.of(game)
  var lines = List<Text>()
  lines.push("Line score {List.filled_by(game.innings, at => "{at + 1}").join(" ")} R H E")
  for side in Side.all {
    innings = List.filled_by(game.innings, at => {
      if at == game.innings_batted(side) { "x" } else { marked(review, :inning(side, at)) }
    })

    lines.push(
      "{game.team_label(side)} {innings.join(" ")} {under(review, "R H E", stat => :line_score(side, stat))}"
    )
  }

  for (role, title, headings) in [
    (Role.batter, "batting", "AB R H PO A E RBI BB SO"),
    (Role.pitcher, "pitching", "IP H R ER BB SO"),
  ] {
    for side in Side.all {
      lines.push("{game.team_label(side)} {title} {headings}")
      for player in game.lineup(side, role) {
        lines.push("{player.name} {under(review, headings, stat => :player(player.id, stat))}")
      }

      if role == :batter {
        lines.push("Totals {under(review, headings, stat => :total(side, stat))}")
      }
    }
  }

  summary = "Outs LOB HBP SAC INT NPO"
  lines.push("Summary, at bat {summary}")
  lines + Side.all.map(
    side => "{game.team_label(side)} {under(review, summary, stat => :summary(side, stat))}"
  )
}

fn under(review: Review, headings: Str, place_of: fn(Stat) -> Place) -> Text {
  headings.words()
    .map(heading => {
      stat = Stat.all.first_where(each => each.heading == heading) else panic("it's a heading")
      marked(review, place_of(stat))
    })
    .join(" ")
}

test "every figure is drawn with its mark, in its own row and under its own heading" (seed: u64) {
  game = marked_up(seed)
  var desk = Desk.new(game, (160, 50))
  drawn = desk.frame()
    .text()
    .lines()
    .filter(line => not line.is_blank())
    .map(line => line.words().list().join(" "))
  expected = plain_form(game)
  expect drawn[1..=expected.size] == expected
}

test "a narrow screen shows a figure with its whole mark, or not at all" (seed: u64, extra: u8) {
  var rng = random.new(seed), desk = Desk.new(marked_up(seed), (20 + extra % 60, 50))
  review = copy desk.app.review
  desk.go_to(rng.sample(figure_cells(review.game), 1)[0].0)
  whole = plain_form(review.game)
  drawn = desk.frame().text().lines().filter(line => not line.is_blank())
  for at, line in whole {
    if line.contains(" batting ")
        or line.contains(" pitching ")
        or line.starts_with("Line")
        or line.starts_with("Summary") {
      continue
    }

    figures = drawn[at + 1].words().list()[1..].join(" ")
    expect figures.is_empty() or "{line} ".contains(" {figures} ")
  }
}

test "no keys cause a panic among misprints and odd names, and the game can then be reopened" (
  seed: u64,
  name: Text,
) {
  set_time_limit(120s)
  var rng = random.new(seed), game = scribbled(seed)
  if each(false, true) { game = with_more_papers(game, seed) }
  names = odd_names + [name]
  game.name_paper(paper_a, rng.sample(names, 1)[0])
  for side in Side.all { game.name_team(side, rng.sample(names, 1)[0]) }
  for player in copy game.players { game.name_player(player.id, rng.sample(names, 1)[0]) }

  var desk = Desk.new(game, (rng.below(100), rng.below(40)))
  keys = any_keys + ["c\r", "c{down}\r", "nr", "n999 ", "n333 ", home, shift_tab, "?"]
  for _ in 0..25 { desk.type_keys(rng.sample(keys, 1)[0]) }

  contents = saved.file_contents(desk.app.review)
  expect saved.file_contents(Review.of(saved.decode(contents))) == contents
}

// A form on which the teams and all of the players have these names.
fn named(take game: Game, visitors: Str, home_team: Str, player: Str) -> Game {
  game.name_team(:visitors, visitors)
  game.name_team(:home, home_team)
  for each in copy game.players { game.name_player(each.id, player) }
  game
}

test "long names don't push a check's numbers or a blank's range off the screen" {
  var game = each(
    named(Game.new(), "Philadelphia Athletics", "Pittsburgh Alleghenys", ""),
    named(Game.new(), "V".repeat(100), "H".repeat(100), "P".repeat(100)),
  )
  game.enter(:total(:visitors, :strikeouts), 5)
  game.enter(:player(game.lineup(:home, :pitcher)[0].id, :strikeouts), 6)
  var desk = Desk.new(game)
  desk.go_to(Cursor { section: :home_pitching, column: 6 })
  expect desk.shows("strikeouts by pitcher") and desk.shows("total: 6 = 5")
  desk.go_to(Cursor { section: :summary, column: 6 })
  expect desk.shows("outs with no putout credited: blank, and could be 0 to 27")
}

test "the advice for a contradiction that no single figure mends fits the screen" {
  var desk = Desk.new()
  desk.type_keys("{end}{left}1\t   3\r   3{down.repeat(8)}1 n")
  expect desk.selected().ends_with("!")
  expect desk.shows("no single figure mends. Check it against the paper.")
}

// The 2 in one of `odd_names` is part of that name, and can be cut with it.
fn numbers_in(line: Str) -> Text {
  text = line.replace("[2", "")
  unicode
    .split_where(text, char => char is not '0'..='9' | '.' | '+')
    .filter(number => not number.is_empty())
    .join(" ")
}

const vital_words: List<Text> = [
  "given a correction",
  "the digits look alike",
  "as printed",
  "disputed",
  "in no paper",
  "Check it against the paper",
  " total",
  " line score",
  " batter ",
  " pitcher ",
]

// A screen that's wide enough for any line says what a narrower one has to show.
fn Desk.expect_whole_pane(edit self, columns: Int) {
  shown = @pane(columns)
  for row, whole in @pane(400) {
    line = shown[row]
    expect numbers_in(line) == numbers_in(whole) and not line.ends_with("…")
    for words in vital_words { expect line.contains(words) == whole.contains(words) }
    stats = Stat.all.filter(stat => whole.contains(stat.noun))
    if stats.max_by(stat => stat.noun.size) is some(stat) {
      expect line.contains(stat.noun) or line.contains(", {stat.heading}")
    }
  }
}

test "from 80 columns up, no line of the details or the corrections loses a number" (seed: u64) {
  set_time_limit(120s)
  var rng = random.new(seed)
  pieces = odd_names + ["Ab", "Cd ", "\t", "\u{600}", "\u{fe0f}"]
  names = List
    .filled_by(3, _ => rng.sample(pieces, 1)[0].repeat(50))
    .map(name => tui.truncate(name, Size(rng.between(1, 100))))
  game = each(marked_up(seed), in_several_papers(seed))
  var desk = Desk.new(named(game, names[0], names[1], names[2]))
  columns = if rng.chance(0.7) { 80 } else { rng.between(81, 130) }
  for (cursor, _) in rng.sample(figure_cells(desk.app.review.game), 6) {
    desk.go_to(cursor)
    desk.expect_whole_pane(columns)
  }

  desk.type_keys("c")
  count = desk.app.corrections().size
  for index in rng.sample(List.filled_by(count, index => index), min(count, 3)) {
    desk.app.select_correction(index)
    desk.expect_whole_pane(columns)
  }
}

test "a paste is refused in the middle of a figure, and taken in a name that's being edited" {
  var desk = Desk.new()
  desk.type_keys(" 1")
  desk.paste("2 d")
  expect desk.shows("The paste was refused.")
  desk.type_keys(" ")
  expect desk.app.review.game.entries
    == Map.of_pairs([(Place.inning(:visitors, 0), Entry { readings: Readings.only_in_a(1) })])
  expect desk.app.review.game.innings == 9

  desk.type_keys("{left}{left}\r")
  desk.paste("Chicago")
  desk.type_keys("\r")
  expect desk.app.review.game.team_name(:visitors) == "Chicago" and not desk.shows("refused")
}

test "any paste on any cell changes nothing, and says so until the next key" (
  seed: u64,
  text: Text,
) {
  var rng = random.new(seed), desk = Desk.new(scribbled(seed))
  desk.go_to(rng.sample(figure_cells(desk.app.review.game), 1)[0].0)

  // Stay on the figure, start to type it, go to its line's label, or open the corrections.
  desk.type_keys(each("", "1", home, "c"))
  before = copy desk.app
  desk.session.send_event(:paste(rng.sample(any_keys, 3).join("") + text))
  expect desk.shows("The paste was refused.") and not desk.session.has_quit()

  after = copy desk.app
  expect after.review.game == before.review.game and after.saving == :saved
  expect (after.cursor, after.mode, after.typed) == (before.cursor, before.mode, before.typed)
  desk.type_keys(rng.sample([up, down, "\x1b"], 1)[0])
  expect not desk.shows("refused")
}

// Every key with Alt, in both of the ways that terminals send it. Esc is left out, since Alt-Esc
// can't be told from two presses of Esc.
fn alt_keys() -> List<Text> {
  var keys: List<Text> = ["\x1bé", "\x1b王"]
  for byte in 0..128 {
    if byte != 0x1b { keys.push("\x1b{Char(u8(byte))}") }
  }

  for last in "ABCDFHZ".chars { keys += ["\x1b\x1b[{last}", "\x1b[1;3{last}"] }
  for code in [2, 3, 5, 6, 15] { keys += ["\x1b\x1b[{code}~", "\x1b[{code};3~"] }
  keys
}

test "in a name or the date and paper, a key with Alt edits as in a shell, or does nothing" {
  set_time_limit(120s)
  var desk = chicago_at_boston()
  desk.type_keys(each("ntC", "{home}C", "\tC", "\t{down.repeat(9)}C"))
  before = copy desk.app
  for key in alt_keys() {
    // Ctrl-E and Ctrl-U clear the text, and the | shows where the key left the caret.
    desk.type_keys("\x05\x15Chicago Tribnue{left.repeat(3)}{key}")
    desk.type_keys("|")
    expect (desk.app.mode, desk.app.cursor) == (before.mode, before.cursor)
    expect desk.app.review.game == before.review.game and not desk.session.has_quit()
    expected = match key {
      "\x1b\x7f" => "Chicago |nue"
      "\x1bd" => "Chicago Trib|"
      "\x1bb" | "\x1b\x1b[D" | "\x1b[1;3D" => "Chicago |Tribnue"
      "\x1bf" | "\x1b\x1b[C" | "\x1b[1;3C" => "Chicago Tribnue|"
      else => "Chicago Trib|nue"
    }

    expect (key, desk.app.draft) == (key, expected)
  }
}

test "anywhere else, a key with Alt does nothing, even to a message" {
  set_time_limit(120s)
  var desk = chicago_at_boston()

  // A figure, a half-typed one, the x, a name, the Totals label, the corrections and the help.
  desk.type_keys(each("n", "n3", left + left, "\t", "\t{down.repeat(9)}", "c", "?"))
  desk.paste("refused")
  before = copy desk.app
  screen = desk.frame().text()
  for key in alt_keys() {
    desk.type_keys(key)
    expect desk.frame().text() == screen and desk.app.cursor == before.cursor
    expect desk.app.review.game == before.review.game and not desk.session.has_quit()
  }
}

test "where Backspace sends Ctrl-H, 8, Backspace, 3 is a printed 3" {
  var desk = Desk.new()
  desk.type_keys("Chicaf\x08go\r8\x083 ")
  expect saved.decode(saved.file_contents(desk.app.review)).value(:inning(:visitors, 0)) == 3
  expect saved.encode(desk.app.review).contains(`{"origin":"printed","value":3}`)
  expect desk.shows("Chicago 3 ·")
  desk.type_keys("{left}\x08")
  expect desk.selected() == "·" and desk.app.review.game.entries.is_empty()
}

test "the same keys do the same, whichever byte a terminal's Backspace sends" (seed: u64) {
  set_time_limit(120s)
  game = in_several_papers(seed)
  var rng = random.new(seed), usual = Desk.new(game), with_ctrl_h = Desk.new(game)
  keys = any_keys + ["?", home, "2/3 "]
  for key in rng.sample(keys, 10) {
    usual.type_keys(key)
    with_ctrl_h.type_keys(key)
    if rng.chance(0.3) { continue }
    usual.type_keys("\x7f")
    with_ctrl_h.type_keys("\x08")
    expect with_ctrl_h.app.review.game == usual.app.review.game
    expect with_ctrl_h.frame().text() == usual.frame().text()
  }
}
