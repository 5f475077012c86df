// How the form is drawn. The tests of what its keys do are in form_tests/.
import random
import ./ballpark { marked_up, played_game, printed_at }
import ./game { Game, Place, Role, Side, Stat }
import ./readings { paper_a }
import ./sheet { figure_cells }
import ./form_tests/desk { Desk, down, end, up }

test "printed, deduced, corrected, suspect and blank figures each have their own mark" {
  var game = Game.new()
  for inning in 0..8 { game.enter(:inning(:visitors, inning), 0, paper_a) }
  game.enter(:line_score(:visitors, :runs), 3, paper_a)
  game.correct(:line_score(:visitors, :runs), 8)
  game.enter(:line_score(:visitors, :errors), 1, paper_a)
  game.enter(:total(:visitors, :errors), 2, paper_a)
  game.enter(:inning(:home, 0), 2, paper_a)
  game.overwrite_with_x()
  var desk = Desk.new(game)
  expect desk.shows("Visitors 0 0 0 0 0 0 0 0 [8] 3→8 · 1!")
  expect desk.shows("Home 2 · · · · · · · x 2+ · ·")
  expect desk.shows("batter · 0-8 ·")
  expect desk.shows("1 contradiction")
}

test "the cursor stays on the screen in a game that's too long and too wide for it" {
  var game = Game.new()
  for _ in 0..17 { game.add_inning() }
  for _ in 0..20 { _ = game.insert_player(:visitors, :batter, 0) }
  game.enter(:line_score(:visitors, :errors), 7, paper_a)
  var desk = Desk.new(game, each((80, 24), (40, 14)))
  expect desk.shows("›") and not desk.shows("‹")
  desk.type_keys(end)
  expect desk.selected() == "7" and desk.shows("26 R H E") and desk.shows("‹")
  desk.type_keys("\t\t{up}")
  expect desk.selected() == "Totals" and desk.shows("Visitors batting AB R")
}

test "every figure can be reached and read" {
  game = played_game(5)
  var desk = Desk.new(game)
  for _ in 0..250 {
    desk.type_keys(" ")
    if desk.app.cell() is :figure(place) {
      expect desk.selected() == place.format(printed_at(game, place))
    }
  }
}

test "a tall screen shows the whole form" {
  var desk = Desk.new(Game.new(), (80, 60))
  desk.type_keys(down.repeat(25))
  expect desk.shows("Line score") and desk.shows("Summary")
}

test "the help fits the screen, and the key that closes it does nothing else" {
  var desk = Desk.new()
  desk.type_keys(each("?", " ?"))
  expect desk.shows("[3] deduced") and not desk.frame().text().contains("…")
  expect desk.shows("Commands, on any cell but a name or Totals")
  expect desk.shows("on Totals, add a batter") and desk.shows("+ p w add a paper")
  expect desk.shows("= on any cell, copy a line's uncorrected figures from other papers")
  for mark in ["(3)", "8?", " ? ", "3✓", " →3"] { expect desk.shows(mark) }
  expect desk.shows("NPO outs with no putout credited") and desk.shows("force wrong figures.")
  desk.type_keys("d")
  expect desk.shows("8 9 R H E") and desk.app.mode == :figures
}

test "the screen always starts with a table's headings" {
  var desk = Desk.new()
  desk.type_keys("\t".repeat(each(1..6)))
  top = desk.frame().text().lines()[1]
  expect top.contains("batting") or top.contains("pitching")
}

// What README.md's table of marks says that a figure looks like.
fn marked(review: Review, place: Place) -> Text {
  if review.game.entries.get(place) is some(entry) {
    correction = entry.correction.map(value => "→{place.format(value)}") else ""
    suspicion = if review.suspects.has(place) { "!" } else { "" }
    return "{place.format(printed_at(review.game, place))}{correction}{suspicion}"
  }

  match review.figure(place) {
    :deduced(value) => "[{place.format(value)}]"
    :blank(0, none) => "·"
    :blank(low, none) => "{place.format(low)}+"
    :blank(low, some(high)) => "{place.format(low)}-{place.format(high)}"
    :printed(_) | :corrected(_, _) | :disputed(_, _) => panic("nothing was entered there")
  }
}

// Writes the form out without the help of sheet.stet or grid.stet.
fn plain_form(game: Game) -> List<Text> {
  review = Review.of(game)
  var lines = List<Text>()
  lines.push("Line score {List.filled_by(game.innings, at => "{at + 1}").join(" ")} R H E")
  for side in Side.all {
    innings = List.filled_by(game.innings, at => {
      if at == game.innings_batted(side) { "x" } else { marked(review, :inning(side, at)) }
    })

    lines.push(
      "{game.team_label(side)} {innings.join(" ")} {under(review, "R H E", stat => :line_score(side, stat))}"
    )
  }

  for (role, title, headings) in [
    (Role.batter, "batting", "AB R H PO A E RBI BB SO"),
    (Role.pitcher, "pitching", "IP H R ER BB SO"),
  ] {
    for side in Side.all {
      lines.push("{game.team_label(side)} {title} {headings}")
      for player in game.lineup(side, role) {
        lines.push("{player.name} {under(review, headings, stat => :player(player.id, stat))}")
      }

      if role == :batter {
        lines.push("Totals {under(review, headings, stat => :total(side, stat))}")
      }
    }
  }

  summary = "Outs LOB HBP SAC INT NPO"
  lines.push("Summary, at bat {summary}")
  lines + Side.all.map(
    side => "{game.team_label(side)} {under(review, summary, stat => :summary(side, stat))}"
  )
}

fn under(review: Review, headings: Str, place_of: fn(Stat) -> Place) -> Text {
  headings.words()
    .map(heading => {
      stat = Stat.all.first_where(each => each.heading == heading) else panic("it's a heading")
      marked(review, place_of(stat))
    })
    .join(" ")
}

test "every figure is drawn with its mark, in its own row and under its own heading" (seed: u64) {
  game = marked_up(seed)
  var desk = Desk.new(game, (160, 50))
  drawn = desk.frame()
    .text()
    .lines()
    .filter(line => not line.is_blank())
    .map(line => line.words().list().join(" "))
  expected = plain_form(game)
  expect drawn[1..=expected.size] == expected
}

test "a narrow screen shows a figure with its whole mark, or not at all" (seed: u64, extra: u8) {
  var rng = random.new(seed), desk = Desk.new(marked_up(seed), (20 + extra % 60, 50))
  review = copy desk.app.review
  desk.go_to(rng.sample(figure_cells(review.game), 1)[0].0)
  whole = plain_form(review.game)
  drawn = desk.frame().text().lines().filter(line => not line.is_blank())
  for at, line in whole {
    if line.contains(" batting ")
        or line.contains(" pitching ")
        or line.starts_with("Line")
        or line.starts_with("Summary") {
      continue
    }

    figures = drawn[at + 1].words().list()[1..].join(" ")
    expect figures.is_empty() or "{line} ".contains(" {figures} ")
  }
}
