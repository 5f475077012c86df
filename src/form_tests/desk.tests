// A desk at which the form's tests press keys and read the screen, and a sample game for them.
import extra/term_ui as ui
import extra/tui
import ../app { App }
import ../game { Game, Number }
import ../keys
import ../sheet { Cursor }
import ../view

pub const up = "\x1b[A"
pub const down = "\x1b[B"
pub const right = "\x1b[C"
pub const left = "\x1b[D"
pub const home = "\x1b[H"
pub const end = "\x1b[F"
pub const shift_tab = "\x1b[Z"

// These are from the help, and not from the code that reads the keys. The other commands are + = ?.
pub const command_letters = "xidtpwncruq"

pub const any_keys: List<Text> = [
  "0", "1", "7", "30", ".", " ", " ", "\r", "\t", "\x7f", "\x1b", "\x1b[A", "\x1b[B", "\x1b[C",
  "\x1b[D", "\x1b[F", "x", "i", "d", "t", "n", "c", "c\r", "r", "u", "Z", "3 ", "12 ", "+", "p",
  "w", "=",
]

// A file can hold names that no key would give.
pub const odd_names: List<Text> = [
  "",
  " ",
  "\x1b[2J",
  "a\nb\t",
  "e\u{301}\u{200d}",
  "王貞治王貞治王貞治王貞治",
]

// A Session runs the form with no terminal.
pub data Desk { app: App, session: ui.Session }

pub fn Desk.new(game: Game = Game.new(), size: (Int, Int) = (80, 24)) -> Desk {
  Desk { app: App.new(game), session: ui.Session.new(size) }
}

pub fn Desk.frame(edit self) -> tui.Frame {
  @session.render((edit provider) => with ui.View = edit provider {
    focus = view.draw(@app)
    keys.handle(edit @app, focus)
  })
}

pub fn Desk.type_keys(edit self, input: Str) {
  @session.send_keys(input, uses_alt: keys.options.uses_alt)
  _ = @frame()
}

pub fn Desk.paste(edit self, text: Str) { @type_keys("\x1b[200~{text}\x1b[201~") }

pub fn Desk.go_to(edit self, cursor: Cursor) {
  tabs = (Int(cursor.section) - Int(@app.cursor.section) - 1).floor_mod(6) + 1
  @type_keys("\t".repeat(tabs) + down.repeat(cursor.row) + right.repeat(cursor.column))
}

// Enters a figure on the paper on show, and stays on it.
pub fn Desk.give(edit self, cursor: Cursor, printed: Number) {
  @go_to(cursor)
  @type_keys("{printed} {left}")
}

// Returns whether some line has these words, however they're spaced.
pub fn Desk.shows(edit self, words: Str) -> Bool {
  @frame().text().lines().any(line => line.words().list().join(" ").contains(words))
}

pub fn Desk.selected(edit self) -> Text { ui.highlighted_text(@frame()).trim() }

// The bottom line of the screen.
pub fn Desk.message(edit self) -> Text { @frame().text().lines()[23].trim() }

// Goes to a cell, and returns its text.
pub fn Desk.look_at(edit self, cursor: Cursor) -> Text {
  @go_to(cursor)
  @selected()
}

// The rows of the details, or of the corrections, on a screen of this width.
pub fn Desk.pane(edit self, columns: Int) -> List<Text> {
  @session.resize((columns, 24))
  @frame().text().lines()[23 - view.pane_height..23].map(line => "{line}")
}

// Opens the corrections at the top, and returns those that are in view.
pub fn Desk.open_corrections(edit self) -> List<Text> {
  @type_keys("c{home}")
  @pane(80)[1..].map(line => "{line.trim()}").filter(line => not line.is_empty())
}

pub fn Desk.visiting_batters(self) -> List<Text> {
  @app.review.game.lineup(:visitors, :batter).map(player => player.name)
}

// The keys for the game in README.md, in which Boston's 8 and 5 contradict each other. If it's
// smudged, Chicago's fifth inning can't be read.
pub fn sample_game_keys(is_smudged: Bool) -> Text {
  fifth = if is_smudged { "" } else { "2" }
  "Chicago\r0 0 1 0 {fifth} 0 0 1 0 4\rBoston\r2 0 0 0 0 8 0 0 x 5 "
}

pub fn chicago_at_boston(is_smudged: Bool = false) -> Desk {
  var desk = Desk.new()
  desk.type_keys(sample_game_keys(is_smudged))
  desk
}

pub fn on_empty_paper_b(cursor: Cursor) -> Desk {
  var desk = chicago_at_boston()
  desk.type_keys("+")
  desk.go_to(cursor)
  desk
}

pub const chicago_third = Cursor { column: 3 }
pub const chicago_fifth = Cursor { column: 5 }
pub const chicago_runs = Cursor { column: 10 }
pub const boston_first = Cursor { row: 1, column: 1 }
pub const boston_sixth = Cursor { row: 1, column: 6 }
pub const boston_ninth = Cursor { row: 1, column: 9 }
pub const boston_runs = Cursor { row: 1, column: 10 }

pub fn chicago_at_bats(row: Size) -> Cursor {
  Cursor { section: :visitors_batting, row, column: 1 }
}

pub fn totals_label(batters: Size) -> Cursor { Cursor { section: :visitors_batting, row: batters } }
