// Pastes, keys with Alt, and Ctrl-H.
import random
import ../ballpark { in_several_papers, scribbled }
import ../game { Entry, Place }
import ../readings { Readings }
import ../saved
import ../sheet { figure_cells }
import ./desk { Desk, any_keys, chicago_at_boston, down, home, left, up }

test "a paste is refused in the middle of a figure, and taken in a name that's being edited" {
  var desk = Desk.new()
  desk.type_keys(" 1")
  desk.paste("2 d")
  expect desk.shows("The paste was refused.")
  desk.type_keys(" ")
  expect desk.app.review.game.entries
    == Map.of_pairs([(Place.inning(:visitors, 0), Entry { readings: Readings.only_in_a(1) })])
  expect desk.app.review.game.innings == 9

  desk.type_keys("{left}{left}\r")
  desk.paste("Chicago")
  desk.type_keys("\r")
  expect desk.app.review.game.team_name(:visitors) == "Chicago" and not desk.shows("refused")
}

test "any paste on any cell changes nothing, and says so until the next key" (
  seed: u64,
  text: Text,
) {
  var rng = random.new(seed), desk = Desk.new(scribbled(seed))
  desk.go_to(rng.sample(figure_cells(desk.app.review.game), 1)[0].0)

  // Stay on the figure, start to type it, go to its line's label, or open the corrections.
  desk.type_keys(each("", "1", home, "c"))
  before = copy desk.app
  desk.session.send_event(:paste(rng.sample(any_keys, 3).join("") + text))
  expect desk.shows("The paste was refused.") and not desk.session.has_quit()

  after = copy desk.app
  expect after.review.game == before.review.game and after.saving == :saved
  expect (after.cursor, after.mode, after.typed) == (before.cursor, before.mode, before.typed)
  desk.type_keys(rng.sample([up, down, "\x1b"], 1)[0])
  expect not desk.shows("refused")
}

// Every key with Alt, in both of the ways that terminals send it. Esc is left out, since Alt-Esc
// can't be told from two presses of Esc.
fn alt_keys() -> List<Text> {
  var keys: List<Text> = ["\x1bé", "\x1b王"]
  for byte in 0..128 {
    if byte != 0x1b { keys.push("\x1b{Char(u8(byte))}") }
  }

  for last in "ABCDFHZ".chars { keys += ["\x1b\x1b[{last}", "\x1b[1;3{last}"] }
  for code in [2, 3, 5, 6, 15] { keys += ["\x1b\x1b[{code}~", "\x1b[{code};3~"] }
  keys
}

test "in a name or the date and paper, a key with Alt edits as in a shell, or does nothing" {
  set_time_limit(120s)
  var desk = chicago_at_boston()
  desk.type_keys(each("ntC", "{home}C", "\tC", "\t{down.repeat(9)}C"))
  before = copy desk.app
  for key in alt_keys() {
    // Ctrl-E and Ctrl-U clear the text, and the | shows where the key left the caret.
    desk.type_keys("\x05\x15Chicago Tribnue{left.repeat(3)}{key}")
    desk.type_keys("|")
    expect (desk.app.mode, desk.app.cursor) == (before.mode, before.cursor)
    expect desk.app.review.game == before.review.game and not desk.session.has_quit()
    expected = match key {
      "\x1b\x7f" => "Chicago |nue"
      "\x1bd" => "Chicago Trib|"
      "\x1bb" | "\x1b\x1b[D" | "\x1b[1;3D" => "Chicago |Tribnue"
      "\x1bf" | "\x1b\x1b[C" | "\x1b[1;3C" => "Chicago Tribnue|"
      else => "Chicago Trib|nue"
    }

    expect (key, desk.app.draft) == (key, expected)
  }
}

test "anywhere else, a key with Alt does nothing, even to a message" {
  set_time_limit(120s)
  var desk = chicago_at_boston()

  // A figure, a half-typed one, the x, a name, the Totals label, the corrections and the help.
  desk.type_keys(each("n", "n3", left + left, "\t", "\t{down.repeat(9)}", "c", "?"))
  desk.paste("refused")
  before = copy desk.app
  screen = desk.frame().text()
  for key in alt_keys() {
    desk.type_keys(key)
    expect desk.frame().text() == screen and desk.app.cursor == before.cursor
    expect desk.app.review.game == before.review.game and not desk.session.has_quit()
  }
}

test "where Backspace sends Ctrl-H, 8, Backspace, 3 is a printed 3" {
  var desk = Desk.new()
  desk.type_keys("Chicaf\x08go\r8\x083 ")
  expect saved.decode(saved.file_contents(desk.app.review)).value(:inning(:visitors, 0)) == 3
  expect saved.encode(desk.app.review).contains(`{"origin":"printed","value":3}`)
  expect desk.shows("Chicago 3 ·")
  desk.type_keys("{left}\x08")
  expect desk.selected() == "·" and desk.app.review.game.entries.is_empty()
}

test "the same keys do the same, whichever byte a terminal's Backspace sends" (seed: u64) {
  set_time_limit(120s)
  game = in_several_papers(seed)
  var rng = random.new(seed), usual = Desk.new(game), with_ctrl_h = Desk.new(game)
  keys = any_keys + ["?", home, "2/3 "]
  for key in rng.sample(keys, 10) {
    usual.type_keys(key)
    with_ctrl_h.type_keys(key)
    if rng.chance(0.3) { continue }
    usual.type_keys("\x7f")
    with_ctrl_h.type_keys("\x08")
    expect with_ctrl_h.app.review.game == usual.app.review.game
    expect with_ctrl_h.frame().text() == usual.frame().text()
  }
}
