// Typing a figure.
import random
import ../ballpark { scribbled }
import ../game { Entry }
import ../readings { Readings }
import ../sheet { figure_cells }
import ./desk { Desk, command_letters, left, right, shift_tab }

test "a line score is typed with spaces, and a figure that's skipped is filled in" {
  var desk = Desk.new()
  desk.type_keys(" 0 0 10 0  0 1 0 0 13")
  expect desk.shows("Visitors 0 0 10 0 · 0 1 0 0 13_")
  desk.type_keys("\r 0 0 0 0 0 0 0 0 x ")
  expect desk.shows("Visitors 0 0 10 0 [2] 0 1 0 0 13")
  expect desk.shows("Home 0 0 0 0 0 0 0 0 x [0]")
}

test "a deduced figure goes when what forced it does, and can be typed over" {
  var desk = Desk.new()
  desk.type_keys(" 0 0 0 0 0 0 0 0 4 ")
  expect desk.selected() == "[4]"
  desk.type_keys("{left}\x7f{right}")
  expect desk.selected() == "·"
  desk.type_keys("u{right}")
  expect desk.selected() == "[4]"
  desk.type_keys("4 {left}")
  expect desk.selected() == "4"
}

test "a figure that's refused stays to be mended, and nothing moves" {
  var desk = Desk.new()
  desk.type_keys(" 4120 q")
  expect desk.shows("4120 isn't a number from 0 to 999") and not desk.session.has_quit()
  desk.type_keys("\x7f\x7f 5\x1b")
  expect desk.shows("Visitors 41 · ·")
}

test "on a new game, each key that has nothing to do says why" {
  var desk = Desk.new()
  for (keys, message) in [
    ("7", "Figures go to the right. Press Space to get there."),
    (" p", "There's only one paper. Press + to add another."),
    ("r", "There's no correction here."),
    ("n", "Nothing contradicts."),
  ] {
    desk.type_keys(keys)
    expect desk.message() == message
  }

  desk.type_keys("{shift_tab} i")
  expect desk.message()
    == "Lines can be added to the batting and pitching, and innings to the line score."
}

test "innings pitched are only taken in thirds" {
  var desk = Desk.new()
  desk.type_keys("\t\t\t 8.3 ")
  expect desk.shows("8.3 isn't innings and thirds") and desk.app.review.game.entries.is_empty()
}

test "two thirds of an inning, typed as 2/3, isn't taken for three innings" {
  var desk = Desk.new()
  desk.type_keys("\t\t\t 2/3 ")
  expect desk.app.review.game.entries.is_empty() and desk.shows("2/3 isn't innings and thirds")
}

// Insert and F5, which stand for no character.
const idle_keys: List<Text> = ["\x1b[2~", "\x1b[15~"]

test "a figure is entered just as it was typed, or else refused, whatever strays into it" (
  seed: u64,
) {
  var rng = random.new(seed), desk = Desk.new(scribbled(seed))
  before = copy desk.app.review.game
  (cursor, place) = rng.sample(figure_cells(before), 1)[0]
  desk.go_to(cursor)

  // These are the characters that the help doesn't list, on a keyboard and in an old paper.
  strays = (List.filled_by(94, at => Char(u8(33 + at))) + "⅓⅔½–·é".char_list()).filter(
    char => not "0123456789.{command_letters}+=?".char_list().has(char)
  )
  var text = ""
  for _ in 0..rng.between(1, 4) {
    key = if rng.chance(0.25) { "{rng.sample(strays, 1)[0]}" } else { "{rng.below(10)}" }
    desk.type_keys(key)
    text += key
    if rng.chance(0.2) { desk.type_keys(rng.sample(idle_keys, 1)[0]) }
  }

  desk.type_keys(" ")
  if place.parse(text) is some(printed) {
    expect desk.app.review.game.entries[place] == Entry { readings: Readings.only_in_a(printed) }
  } else {
    expect desk.app.review.game == before and desk.shows("{text} isn't")
    desk.type_keys("\x7f".repeat(text.char_count()))
    expect desk.app.review.game == before and desk.app.typed.is_empty()
  }
}
