// Naming teams and players, and adding a batter from the Totals label.
import random
import ../ballpark { in_several_papers, scribbled }
import ../game { Game, Place, Side }
import ../sheet { Cursor, figure_cells }
import ../view
import ./desk {
  Desk, any_keys, chicago_at_bats, chicago_at_boston, command_letters, down, home, totals_label, up,
}

test "a capital letter starts a name, in which commands and digits are only text" {
  var desk = Desk.new()
  desk.type_keys("Quincy 9\r\tÉd Duquette\r4 1 2\r\rde Groot\r3 tMay 1, 1912\r")
  expect desk.shows("Quincy 9 batting") and desk.shows("May 1, 1912")
  expect desk.shows("Éd Duquette 4 1 2") and desk.shows("de Groot 3")
  desk.type_keys("\rNobody\x1b")
  expect not desk.shows("Nobody") and not desk.session.has_quit()
}

test "a player's name in small letters keeps his line and its figures" {
  var desk = Desk.new()
  desk.type_keys("\tLange\r4 1 2\r{up}")
  figures = copy desk.app.review.game.entries
  desk.type_keys("dahlen\r")
  expect desk.app.review.game.lineup(:visitors, :batter).size == 9 and desk.shows("dahlen 4 1 2")
  desk.type_keys("\rde Montreville\r")
  game = desk.app.review.game
  expect game.lineup(:visitors, :batter)[..2].map(each => each.name) == ["dahlen", "de Montreville"]
  expect game.entries == figures
}

test "teams can be named in small letters, and u undoes one name after another" {
  var desk = Desk.new()
  desk.type_keys("cleveland\r1\rquincy\r2\r")
  expect not desk.session.has_quit() and desk.app.review.game.innings == 9
  expect desk.app.review.game.team_name(:visitors) == "cleveland"
  expect desk.app.review.game.team_name(:home) == "quincy"
  expect Side.all.map(side => desk.app.review.game.value(:inning(side, 0))) == [1, 2]
  desk.type_keys(" uuuu")
  expect desk.app.review.game == Game.new() and desk.app.mode == :figures
  expect desk.app.cell() == :figure(:inning(:visitors, 0))
  desk.type_keys("q")
  expect desk.session.has_quit()
}

test "on a name, + adds no paper" {
  var desk = Desk.new()
  desk.type_keys("+")
  expect desk.app.review.game == Game.new()
}

test "a name offers the way to the letter commands, and never one of them" (seed: u64) {
  var rng = random.new(seed), desk = Desk.new(scribbled(seed))
  keys = any_keys + [home, " d", " i", " u"]
  for _ in 0..15 {
    if desk.app.cell() is :label(_) {
      bottom = desk.frame().text().lines().last_items(view.pane_height + 1).join(" ")
      (hints, _) = bottom.cut_text("Name:")
      expect hints.contains("commands")
      expect hints.words().filter(word => word.size == 1 and "{command_letters}+".contains(word))
        == []
    }

    desk.type_keys(rng.sample(keys, 1)[0])
  }
}

test "names that are typed on past the ninth batter add a tenth and an eleventh" {
  var desk = Desk.new()
  desk.type_keys("\t{"Lange\r4 1 2\r".repeat(9)}Burns\r3 0 1\rSmith\r1 0 0\r")
  expect desk.visiting_batters()[8..] == ["Lange", "Burns", "Smith"]
  expect desk.shows("Lange 4 1 2") and desk.shows("Burns 3 0 1") and desk.shows("Smith 1 0 0")
  expect desk.shows("Totals [40] [9] [19]") and desk.app.cursor == totals_label(11)
}

test "Brown on the Totals label withdraws no paper, and one u takes back his line and name" {
  var desk = chicago_at_boston()
  figures = copy desk.app.review.game.entries
  desk.type_keys("+p\t{down.repeat(9)}Brown\r")
  expect desk.app.review.game.paper_count() == 2
  expect desk.app.review.game.entries == figures and figures.size == 19
  expect desk.visiting_batters()[9..] == ["Brown"] and desk.app.cursor == chicago_at_bats(9)
  desk.type_keys("u")
  expect desk.visiting_batters().size == 9 and desk.app.place() == :total(:visitors, :at_bats)
  desk.type_keys("u")
  expect desk.app.review.game.paper_count() == 1
}

test "the Totals label says what letters do, and Esc there adds nothing" {
  var desk = chicago_at_boston()
  desk.type_keys("\t{down.repeat(9)}")
  expect not desk.frame().text().lines()[23].words().any(word => word is "c" | "u" | "q")
  expect desk.shows("Any letter here begins a new batter's name.") and not desk.shows("…")
  desk.type_keys("quinn\x1b")
  expect not desk.session.has_quit() and desk.app.mode == :figures
  expect desk.visiting_batters().size == 9 and desk.app.cursor == totals_label(9)
  desk.type_keys(" i")
  expect desk.visiting_batters()[9..] == [""]
}

test "a new batter's name that's rubbed out adds his line, and Enter on the Totals label doesn't" {
  var desk = chicago_at_boston()
  desk.type_keys("\t{down.repeat(9)}B\x7f\r")
  expect desk.visiting_batters()[9..] == [""] and desk.app.cursor == chicago_at_bats(9)
  desk.type_keys("u")
  expect desk.visiting_batters().size == 9
  desk.type_keys("{home}\r")
  expect desk.visiting_batters().size == 9 and desk.app.mode == :figures
  expect desk.app.cursor == Cursor { section: :home_batting }
}

// One word is of any letters, and the other is thick with commands.
fn odd_words(edit rng: random.Rng) -> List<Text> {
  letters = "abcdefghijklmnopqrstuvwxyzDQUXéÉßж王".char_list()
  commands = "{command_letters}Bé王".char_list()
  words = [
    rng.sample(letters, 6),
    rng.sample(commands, 1) + rng.sample(commands + "+=?7.".char_list(), 5),
  ]

  words.map(chars => chars.map(char => "{char}").join(""))
}

// Names the line that has this figure. For the totals, that adds a last batter.
fn with_line_named(take game: Game, place: Place, name: Str) -> Game {
  match place {
    :player(id, _) => game.name_player(id, name)
    :inning(side, _) | :line_score(side, _) | :summary(side, _) => game.name_team(side, name)
    :total(side, _) => {
      id = game.insert_player(side, :batter, game.lineup(side, :batter).size)
      game.name_player(id, name)
    }
  }

  game
}

test "a word at the start of any line only names it, or adds a last batter, and can be undone" (
  seed: u64,
) {
  set_time_limit(120s)
  game = each(scribbled(seed), in_several_papers(seed))
  var rng = random.new(seed), desk = Desk.new(game)
  for _ in 0..2 {
    for word in odd_words(edit rng) {
      (cursor, place) = rng.sample(figure_cells(game), 1)[0]
      (label, first_figure) = (Cursor { ..cursor, column: 0 }, Cursor { ..cursor, column: 1 })
      desk.go_to(label)
      desk.type_keys(word + rng.sample(["\r", "\t"], 1)[0])
      expect desk.app.review.game == with_line_named(game, place, word)
      expect desk.app.cursor == first_figure
      desk.type_keys("u")
      expect desk.app.review.game == game and desk.app.cursor == first_figure

      desk.type_keys("{home}+{word}\x1b")
      expect desk.app.review.game == game and desk.app.cursor == label
      expect not desk.session.has_quit()
    }
  }
}
